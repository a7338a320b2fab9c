// Totals for a bulk notice.

part of smsplan

pub data Totals { narrow_messages: Size = 0, wide_messages: Size = 0, segments: Size = 0 }

pub fn Totals.messages(self) -> Int {
  claim never panics

  @narrow_messages + @wide_messages
}

// These totals are the `earlier` ones, with one more message.
pub spec fn Totals.adds(self, earlier: Totals, encoding: Encoding, segments: Int) -> Bool {
  @narrow_messages == earlier.narrow_messages + Int(encoding is :narrow)
    and @wide_messages == earlier.wide_messages + Int(encoding is :wide)
    and @segments == earlier.segments + segments
}

inline fn Totals.add(edit self, is_wide: Bool, segments: Size) {
  counts.add(edit @narrow_messages, Int(not is_wide))
  counts.add(edit @wide_messages, Int(is_wide))
  counts.add(edit @segments, segments)
}

pub type Culprit = culprits.Culprit

// Add each personalized message in turn. None is stored, so a load can be of any size.
pub type Load {
  planner: Planner,
  pub readonly as_written: Totals = Totals {},
  // What's sent if each message is given its `cheapest` wording, or its `cheapest_keeping` one.
  pub readonly with_substitutions: Totals = Totals {},
  // How many messages that changes.
  pub readonly rewritten_messages: Size = 0,
  // How many messages take more segments for keeping their parts.
  pub readonly priced_messages: Size = 0,
  // What would be sent if nothing were kept.
  unkept_segments: Size = 0,
  tally: Tally,
  // Space to compare wordings in.
  rewritten: Text = "",
  scratch: Text = "",
}
  // Both totals are of the same messages, and each message that's changed saves a segment.
  claim @with_substitutions.narrow_messages + @with_substitutions.wide_messages
    == @as_written.narrow_messages + @as_written.wide_messages
  claim @with_substitutions.segments + @rewritten_messages <= @as_written.segments

// The load has its own copy of the planner, so approve substitutions first.
pub fn Load.new(take planner: Planner) -> Load {
  claim identical(result.planner, planner) and result.rewritten_messages == 0
  claim result.price() == 0 and result.priced_messages == 0
  claim result.as_written == Totals {} and result.with_substitutions == Totals {}
  claim never panics

  Load { planner, tally: Tally.new() }
}

// A message that's refused isn't counted at all.
pub fn Load.add(edit self, text: Str) fails CharacterTooLong {
  claim if fails { identical(self, old self) }
  claim identical(@planner, old @planner)
  claim if @planner.cost(text) fails { fails }
  claim if @planner.cost(text) returns cost {
    succeeds and @as_written.adds(old @as_written, cost.encoding, cost.segments)
  }

  claim if @planner.cheapest(text) returns wording {
    @with_substitutions.adds(old @with_substitutions, wording.cost.encoding, wording.cost.segments)
      and @rewritten_messages == old @rewritten_messages + Int(wording.saved > 0)
  }

  claim @price() == (old self).price() and @priced_messages == old @priced_messages
  claim never panics except [counts.add]

  (as_written, sent) = @examine(text)
  @add_costs(as_written, sent, sent)
}

// Adds a message that's to be sent in its `cheapest_keeping` wording.
pub fn Load.add_keeping(edit self, text: Str, parts: [Part]) fails BadPart | CharacterTooLong {
  claim if fails { identical(self, old self) }
  claim identical(@planner, old @planner)
  claim if kept_parts.first_bad(parts, text) is some(first) { fails BadPart { place: first } }
  claim if @planner.cost(text) fails { fails }
  claim if kept_parts.first_bad(parts, text) is none and @planner.cost(text) returns cost {
    succeeds and @as_written.adds(old @as_written, cost.encoding, cost.segments)
  }

  claim if @planner.cheapest_keeping(text, parts) returns wording {
    @with_substitutions.adds(old @with_substitutions, wording.cost.encoding, wording.cost.segments)
      and @rewritten_messages == old @rewritten_messages + Int(wording.saved > 0)
      and @price() == (old self).price() + wording.price
      and @priced_messages == old @priced_messages + Int(wording.price > 0)
  }

  // The saving and the price add up to what would be saved with nothing kept.
  claim if succeeds and @planner.cheapest(text) returns unkept {
    @saved() + @price() == (old self).saved() + (old self).price() + unkept.saved
  }

  claim never panics except [counts.add]

  kept = KeptParts.of(text, parts)
  (as_written, unkept) = @examine(text)
  sent = match @planner.quick_effect_of_parts(text, kept) {
    some(:makes_no_difference) => unkept
    some(:leaves_as_written(_)) => as_written
    none => @planner.slow_cheapest(text, kept, as_written, edit @rewritten, edit @scratch).0
  }

  @add_costs(as_written, sent, unkept)
}

// These are the text's costs, as written and with nothing kept, and no total has changed yet.
spec fn Load.examines(self, earlier: Load, text: Str, costs: (Cost, Cost)) -> Bool {
  identical(@planner, earlier.planner)
    and @as_written == earlier.as_written
    and @with_substitutions == earlier.with_substitutions
    and @rewritten_messages == earlier.rewritten_messages
    and @priced_messages == earlier.priced_messages
    and @unkept_segments == earlier.unkept_segments
    and @planner.is_cost_of(text, costs.0)
    and @planner.is_cost_of(@planner.text_to_send(text, []), costs.1)
}

// Counts a message's culprits. Returns its cost as written, and that of its cheapest wording with
// nothing kept.
inline fn Load.examine(edit self, text: Str) -> (Cost, Cost) fails CharacterTooLong {
  claim if succeeds {
    @examines(old self, text, result)
  } else {
    identical(self, old self) and @planner.segment_count(text) is none
  }

  claim never panics except [counts.add]

  if @quick_examine(text) is some(costs) { return costs }

  as_written = @planner.cost(text)
  (sent, _) =
    @planner.slow_cheapest(text, KeptParts.nothing(), as_written, edit @rewritten, edit @scratch)
  if as_written.encoding is :wide {
    @tally.start_message()
    characters.each_unusual(text, @planner.alphabet.ascii_outside, (start, end) => {
      if not @planner.alphabet.has_all(text[start..end]) { @tally.add(text[start..end]) }
    })
  }

  (as_written, sent)
}

// Returns none, and changes nothing, if a survey can't settle it.
simd fn Load.quick_examine(edit self, text: Str) -> (Cost, Cost)? {
  claim if result is some(costs) {
    @examines(old self, text, costs)
  } else {
    identical(self, old self)
  }

  claim never panics except [counts.add]

  if text.size > survey.max_size { return none }

  // This is usually the first look at a message, so have its next lines fetched with the first.
  for line in 1..4 { text.bytes.prefetch(line * 64) }
  if units.is_basic_ascii(text, @planner.approved.notable) {
    cost = try @planner.quick_cost(Extent.of_basic(text.size))
    proof basic_cost_is_right(@planner, text, cost)
    return (cost, cost)
  }

  var scan = Scan.new(text)
  seen = try scan.count(@planner.approved, @tally.favorite)
  costs = if scan.has_others {
    try @examine_with_others(scan)
  } else {
    try @planner.surveyed_costs(text, scan.simple_survey(@planner.approved))
  }

  @tally.add_swaps(seen, @planner.approved.swaps)
  costs
}

// This is a function of its own, so that it takes no registers from the vector loop.
simd fn Load.examine_with_others(edit self, scan: Scan) -> (Cost, Cost)? {
  proved require scan.is_done(@planner.approved)
  claim if result is some(costs) {
    @examines(old self, scan.text, costs)
  } else {
    identical(self, old self)
  }

  claim never panics except [counts.add]

  found = try scan.survey(@planner.alphabet, @planner.approved)
  costs = try @planner.surveyed_costs(scan.text, found)
  if found.swapped.encoding is :wide {
    @tally.start_message()
    scan.each_wide_other(@planner.alphabet, @planner.approved, character => @tally.add(character))
  }

  costs
}

inline fn Load.add_costs(edit self, as_written: Cost, sent: Cost, unkept: Cost) {
  proved require sent.segments <= as_written.segments

  @as_written.add(as_written.encoding is :wide, as_written.segments)
  @with_substitutions.add(sent.encoding is :wide, sent.segments)
  counts.add(edit @rewritten_messages, Int(sent.segments < as_written.segments))
  counts.add(edit @priced_messages, Int(sent.segments > unkept.segments))
  counts.add(edit @unkept_segments, unkept.segments)
}

// How many segments the approved substitutions save.
pub fn Load.saved(self) -> Int {
  claim @with_substitutions.segments + result == @as_written.segments
  claim result >= @rewritten_messages
  claim never panics

  @as_written.segments - @with_substitutions.segments
}

// The sum of the messages' prices, which is how many more segments would be saved with nothing
// kept.
pub fn Load.price(self) -> Int {
  claim never panics

  @with_substitutions.segments - @unkept_segments
}

// Lists the characters that forced the wide encoding, with those in the most messages first. Ties
// are in code point order.
pub fn Load.culprits(self) -> List<Culprit> {
  claim never panics except [counts.add]

  @tally.culprits(@planner.approved.swaps)
}

// Works out how many segments a text message needs, and which characters force it into the wide
// encoding.

pub module

part load

import ./alphabet { Alphabet }
import ./characters
import ./culprits { Tally }
import ./rates { Rate }
import ./rules
import ./settings
import ./substitutions { Substitutions }
import ./survey { Draft, Extent, Scan, Survey }
import ./units { Length }

pub type Settings = settings.Settings
pub type Capacity = settings.Capacity
pub type Encoding = units.Encoding
pub type BadSubstitution = substitutions.BadSubstitution

pub data BadCapacity { encoding: Encoding, capacity: Capacity }

BadCapacity is Shown {
  fn text(self) -> Text {
    "the {@encoding} capacities have to be 1 <= multipart <= single, "
      + "but multipart is {@capacity.multipart} and single is {@capacity.single}"
  }
}

// The character at this byte offset doesn't fit in a segment, as with a letter under dozens of
// marks.
pub data CharacterTooLong { offset: Size, capacity: Int }

CharacterTooLong is Shown {
  fn text(self) -> Text {
    "the character at byte {@offset} doesn't fit in a segment of {@capacity} units"
  }
}

// What a message takes to send.
pub data Cost { encoding: Encoding, units: Size, segments: Size }

// A message, ready to send. The segments borrow its text.
pub data Plan { encoding: Encoding, segments: List<Str> }

// A character that forces its message into the wide encoding, and the byte offset where it starts.
pub data WideCharacter { offset: Size, character: Str }

// The text to send, what it takes, and how many segments fewer that is than the original.
pub data Wording { text: Text, cost: Cost, saved: Size }

// One carrier's settings, ready for use. Make it once, and use it for every message.
pub type Planner {
  pub readonly given: ProofOnly<Settings>,
  alphabet: Alphabet,
  narrow: Capacity,
  wide: Capacity,
  rates: [Rate; 2],
  approved: Substitutions,
} where is_usable(narrow) and is_usable(wide)
  claim @alphabet.is_made_of(@given.alphabet, @given.double_cost)

// A header can only take room away, so a larger `multipart` means that the two were swapped.
fn is_usable(capacity: Capacity) -> Bool { 1 <= capacity.multipart <= capacity.single }

pub fn Planner.new(given: Settings) -> Planner fails BadCapacity {
  claim succeeds
    == (1 <= given.narrow.multipart <= given.narrow.single
      and 1 <= given.wide.multipart <= given.wide.single)
  claim if succeeds { result.approved.is_empty() }
  claim if succeeds { result.given == given }

  if not is_usable(given.narrow) {
    fail BadCapacity { encoding: :narrow, capacity: given.narrow }
  }

  if not is_usable(given.wide) { fail BadCapacity { encoding: :wide, capacity: given.wide } }

  alphabet = Alphabet.new(given.alphabet, given.double_cost)
  Planner {
    given: proof_only(given),
    alphabet,
    narrow: given.narrow,
    wide: given.wide,
    rates: [Rate.of(given.narrow), Rate.of(given.wide)],
    approved: Substitutions.new(alphabet),
  }
}

// Lets `cheapest` replace one character, exactly as it's spelled here, with any text. So approving
// "ā" doesn't cover "Ā", an "a" with a combining macron, or an "ā" that has a further mark.
pub fn Planner.approve(edit self, character: Str, replacement: Str) fails BadSubstitution {
  claim @given == old @given

  @approved.approve(character, replacement, @alphabet)
}

// Returns :narrow if every character of `text` is in the narrow alphabet.
pub fn Planner.encoding(self, text: Str) -> Encoding {
  claim result == rules.encoding(@given, text)

  proof rules.same_encoding(@given, @alphabet, text)
  units.measure(text, @alphabet).encoding
}

// Lists each place where `text` has a character that doesn't fit the narrow alphabet. A letter with
// a combining mark is listed whole.
pub fn Planner.wide_characters(self, text: Str) -> List<WideCharacter> {
  from text

  var found = List<WideCharacter>()
  @each_wide_character(text, (start, end) => {
    found.push(WideCharacter { offset: start, character: text[start..end] })
  })

  found
}

// Calls `visit` with the offsets at which each wide character starts and ends.
fn Planner.each_wide_character(self, text: Str, visit: fn(Size, Size)) {
  characters.each_unusual(text, @alphabet.ascii_outside, (start, end) => {
    if not @alphabet.has_all(text[start..end]) { visit(start, end) }
  })
}

// Splits `text`, just as it's written, into as few segments as will hold it.
pub fn Planner.plan(self, text: Str) -> Plan fails CharacterTooLong {
  from text

  claim if succeeds {
    result.segments.flat_map(segment => segment.bytes) == text.bytes
  }

  claim if succeeds and not text.is_empty() {
    every segment in result.segments { not segment.is_empty() }
  }

  var segments = List<Str>()
  found = @each_segment(text, (start, end) => segments.push(text[start..end]))
  Plan { encoding: found.encoding, segments }
}

// Counts the segments that `plan` would return, without allocating.
pub fn Planner.cost(self, text: Str) -> Cost fails CharacterTooLong {
  @each_segment(text, (_, _) => {})
}

// Returns `text` with all of the approved substitutions made, if that saves a segment, and
// otherwise just as it's written.
pub fn Planner.cheapest(self, text: Str) -> Wording fails CharacterTooLong {
  claim if succeeds and result.saved == 0 { result.text == text }
  claim if succeeds and @approved.is_empty() { result.text == text }

  if @approved.is_empty() { return Wording { text, cost: @cost(text), saved: 0 } }
  if @quick_cheapest(text) is some(wording) { return wording }

  as_written = @cost(text)
  var rewritten = ""
  match @rewrite(text, as_written, edit rewritten) {
    some(cost) => Wording { text: rewritten, cost, saved: as_written.segments - cost.segments }
    none => Wording { text, cost: as_written, saved: 0 }
  }
}

// Returns none if a survey can't settle it.
simd fn Planner.quick_cheapest(self, text: Str) -> Wording? {
  claim if result is some(wording) and wording.saved == 0 { wording.text == text }

  if text.size > survey.max_size { return none }
  if units.is_plain(text, @approved.notable) {
    cost = try @quick_cost(Extent.of_plain(text.size))
    return Wording { text, cost, saved: 0 }
  }

  var scan = Scan.new(text), draft = Draft.new()
  scan.draft(@approved, edit draft)
  if scan.has_others { return @wording_with_others(text, scan, draft) }
  @choose(text, scan.simple_survey(), draft)
}

// This is a function of its own, so that it takes no registers from the vector loop.
simd fn Planner.wording_with_others(self, text: Str, scan: Scan, draft: Draft) -> Wording? {
  claim if result is some(wording) and wording.saved == 0 { wording.text == text }

  @choose(text, try scan.survey(@alphabet, @approved), draft)
}

inline fn Planner.choose(self, text: Str, found: Survey, draft: Draft) -> Wording? {
  as_written = try @quick_cost(found.as_written)
  swapped = try @quick_cost(found.swapped)
  if swapped.segments < as_written.segments {
    Wording { text: draft.text(), cost: swapped, saved: as_written.segments - swapped.segments }
  } else {
    Wording { text, cost: as_written, saved: 0 }
  }
}

inline fn Planner.quick_cost(self, extent: Extent) -> Cost? {
  segments = try @rates[Int(extent.encoding is :wide)].segments(extent)
  Cost { encoding: extent.encoding, units: extent.units, segments }
}

// If the approved substitutions save a segment, leaves the new text in `out` and returns its cost.
fn Planner.rewrite(self, text: Str, as_written: Cost, edit out: Text) -> Cost? {
  if as_written.segments == 1 or not @approved.apply(text, edit out) { return none }

  // A replacement that fits in no segment saves nothing, and the original can still be sent.
  cost = @cost(out) catch CharacterTooLong(_) { return none }
  if cost.segments < as_written.segments { cost } else { none }
}

// Calls `visit` with the offsets at which each segment starts and ends.
simd fn Planner.each_segment(self, text: Str, visit: fn(Size, Size)) -> Cost
    fails CharacterTooLong {
  // Each byte of a plain text is a character of one unit.
  is_plain = units.is_plain(text, @alphabet.notable)
  length = if is_plain {
    Length { encoding: :narrow, units: text.size }
  } else {
    units.measure(text, @alphabet)
  }

  capacity = match length.encoding {
    :narrow => @narrow
    :wide => @wide
  }

  if length.units <= capacity.single {
    visit(0, text.size)
    return Cost { encoding: length.encoding, units: length.units, segments: 1 }
  }

  var start: Size = 0, segments: Size = 0
  while start < text.size {
    end = if is_plain {
      start + min(capacity.multipart, text.size - start)
    } else {
      limit = units.furthest_end(text, start, capacity.multipart, length.encoding, @alphabet)
      characters.start_at(text, start, limit)
    }

    if end <= start {
      fail CharacterTooLong { offset: start, capacity: capacity.multipart }
    }

    visit(start, end)
    segments += 1
    start = end
  }

  Cost { encoding: length.encoding, units: length.units, segments }
}

// The one model of a message's cost, which both the quick path and the slow one are proved to give.

part of smsplan

spec fn Planner.segment_count(self, text: [u8]) -> Int? {
  opaque

  claim if result is some(count) { count >= 1 }

  cuts.segment_count(text, rules.capacity(@given, units.encoding_of(text, @alphabet)), @alphabet)
}

spec fn Planner.is_cost_of(self, text: [u8], cost: Cost) -> Bool {
  cost.encoding == units.encoding_of(text, @alphabet)
    and cost.units == units.total(text, @alphabet)
    and @segment_count(text) is some(count)
    and cost.segments == count
}

// The text with just a rewording's substitutions made.
spec fn Planner.reworded(self, rewording: Rewording, text: Str) -> [u8] {
  rules.substituted(@approved.used_by(rewording), text, 0)
}

// The text, or what the rewording makes of it, has the encoding that the rewording is for.
spec fn Planner.suits(self, rewording: Rewording, text: Str) -> Bool {
  match rewording {
    :made_narrow | :made_narrow_and_short =>
      units.encoding_of(@reworded(rewording, text), @alphabet) is :narrow
    :made_short => units.encoding_of(text, @alphabet) is :wide
  }
}

// The rewording suits the text, and joins no two characters.
spec fn Planner.counts(self, rewording: Rewording, text: Str) -> Bool {
  @suits(rewording, text) and rules.stays_apart(@approved.used_by(rewording), text, 0, 0, 0)
}

// How many segments a rewording saves, or else 0.
spec fn Planner.saving_by(self, rewording: Rewording, text: Str) -> Int {
  opaque

  claim result >= 0

  if not @counts(rewording, text) { return 0 }

  as_written = @segment_count(text) else return 0
  reworded = @segment_count(@reworded(rewording, text)) else return 0
  max(as_written - reworded, 0)
}

// The first of the rewordings that save the most.
spec fn Planner.choice(self, text: Str) -> Rewording {
  a = @saving_by(:made_narrow, text)
  b = @saving_by(:made_narrow_and_short, text)
  c = @saving_by(:made_short, text)
  if a >= b and a >= c {
    :made_narrow
  } else if b >= c {
    :made_narrow_and_short
  } else {
    :made_short
  }
}

spec fn Planner.saving(self, text: Str) -> Int { @saving_by(@choice(text), text) }

spec fn Planner.text_to_send(self, text: Str) -> [u8] {
  if @saving(text) > 0 { @reworded(@choice(text), text) } else { text.bytes }
}

spec fn Planner.is_cheapest(self, text: Str, wording: Wording) -> Bool {
  wording.saved == @saving(text)
    and wording.text == @text_to_send(text)
    and @is_cost_of(@text_to_send(text), wording.cost)
}

// This load's totals are the `earlier` one's, with the text added.
spec fn Load.adds(self, earlier: Load, text: Str) -> Bool {
  planner = earlier.planner
  segments = planner.segment_count(text) else return false
  sent_encoding = units.encoding_of(planner.text_to_send(text), planner.alphabet)
  identical(@planner, planner)
    and @as_written.adds(earlier.as_written, units.encoding_of(text, planner.alphabet), segments)
    and @with_substitutions.adds(
      earlier.with_substitutions,
      sent_encoding,
      segments - planner.saving(text),
    )
    and @rewritten_messages == earlier.rewritten_messages + Int(planner.saving(text) > 0)
}

spec fn Planner.is_sure_cost(self, extent: Extent, cost: Cost) -> Bool {
  capacity = rules.capacity(@given, extent.encoding)
  cost.encoding == extent.encoding
    and cost.units == extent.units
    and cuts.is_sure_count(cost.segments, extent.units, extent.overhang, capacity)
}

proof fn sure_cost_is_right(planner: Planner, text: [u8], extent: Extent, cost: Cost) {
  require extent.is_of(text, planner.alphabet), planner.is_sure_cost(extent, cost)
  claim planner.is_cost_of(text, cost)

  capacity = rules.capacity(planner.given, extent.encoding)
  cuts.sure_count_is_right(text, cost.segments, extent.overhang, capacity, planner.alphabet)
}

proof fn plain_cost_is_right(planner: Planner, text: Str, cost: Cost) {
  require text.size <= survey.max_size, units.is_all_plain(text, planner.approved.notable)
  require planner.is_sure_cost(Extent.of_plain(text.size), cost)
  claim planner.is_cost_of(text, cost) and planner.saving(text) == 0

  units.plain_units(text, planner.alphabet)
  substitutions.plain_text_is_kept(planner.approved, text)
  sure_cost_is_right(planner, text, Extent.of_plain(text.size), cost)
}

proof fn one_more_cut(text: Str, segments: [Str], next: Str) {
  spec start = segments.sum(segment => segment.size)

  require are_cut_at_edges(text, segments), characters.is_edge(text, start, start + next.size)

  claim are_cut_at_edges(text, segments + [next])

  prove (segments + [next])[..segments.size] == segments
}

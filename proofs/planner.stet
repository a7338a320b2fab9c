part of smsplan

// These are the text's costs, as written and with nothing kept, and no total has changed yet.
spec fn Load.examines(self, earlier: Load, text: Str, costs: (Cost, Cost)) -> Bool {
  identical(@planner, earlier.planner)
    and @as_written == earlier.as_written
    and @with_substitutions == earlier.with_substitutions
    and @rewritten_messages == earlier.rewritten_messages
    and @priced_messages == earlier.priced_messages
    and @unkept_segments == earlier.unkept_segments
    and @planner.is_cost_of(text, costs.0)
    and @planner.is_cost_of(@planner.text_to_send(text, []), costs.1)
}

spec fn Planner.is_sure_cost(self, extent: Extent, cost: Cost) -> Bool {
  capacity = rules.capacity(@given, extent.encoding)
  cost.encoding == extent.encoding
    and cost.units == extent.units
    and cuts.is_sure_count(cost.segments, extent.units, extent.overhang, capacity)
}

// The text with every approved substitution made, as in a survey's draft.
spec fn Planner.fully_substituted(self, text: Str) -> [u8] {
  rules.substituted(@approved.all(), text, 0)
}

proof fn sure_cost_is_right(planner: Planner, text: [u8], extent: Extent, cost: Cost) {
  require extent.is_of(text, planner.alphabet), planner.is_sure_cost(extent, cost)
  claim planner.is_cost_of(text, cost)

  capacity = rules.capacity(planner.given, extent.encoding)
  cuts.sure_count_is_right(text, cost.segments, extent.overhang, capacity, planner.alphabet)
}

proof fn plain_cost_is_right(planner: Planner, text: Str, cost: Cost) {
  require text.size <= survey.max_size, units.is_all_plain(text, planner.approved.notable)
  require planner.is_sure_cost(Extent.of_plain(text.size), cost)
  claim planner.is_cost_of(text, cost) and planner.saving(text, []) == 0

  units.plain_units(text, planner.alphabet)
  substitutions.plain_text_is_kept(planner.approved, planner.choice(text, []), text, [])
  sure_cost_is_right(planner, text, Extent.of_plain(text.size), cost)
}

// What each rewording saves, given what a surveyed text costs as it's written and with its swaps
// made.
proof fn survey_gives_savings(
  planner: Planner,
  text: Str,
  found: Survey,
  as_written: Cost,
  swapped: Cost,
) {
  require found.is_of(text, planner.approved)
  require planner.is_cost_of(text, as_written),
    planner.is_cost_of(planner.fully_substituted(text), swapped)

  spec saving = if swapped.encoding is :narrow
      and not rules.is_blank(planner.fully_substituted(text)) {
    max(as_written.segments - swapped.segments, 0)
  } else {
    0
  }

  spec short = planner.reworded(:made_short, text, [])
  claim planner.saving_by(:made_narrow, text, []) == saving
  claim planner.saving_by(:made_narrow_and_short, text, []) == saving
  claim planner.reworded(:made_narrow, text, []) == planner.fully_substituted(text)
  claim planner.saving_by(:made_short, text, []) <= saving
    or (found.wide_saving > 0
      and units.encoding_of(short, planner.alphabet) is :wide
      and units.total(short, planner.alphabet) >= as_written.units - found.wide_saving)
}

// A rewording with at least the extent's units costs at least what the extent does.
proof fn saving_is_limited(
  planner: Planner,
  rewording: Rewording,
  text: Str,
  parts: [Part],
  extent: Extent,
  cost: Cost,
) {
  require planner.is_sure_cost(extent, cost), extent.overhang == 0

  spec reworded = planner.reworded(rewording, text, parts)
  claim if units.encoding_of(reworded, planner.alphabet) == extent.encoding
      and units.total(reworded, planner.alphabet) >= extent.units
      and planner.segment_count(text) is some(as_written) {
    planner.saving_by(rewording, text, parts) <= max(as_written - cost.segments, 0)
  }

  if units.total(reworded, planner.alphabet) >= extent.units {
    capacity = rules.capacity(planner.given, extent.encoding)
    cuts.sure_count_is_least(reworded, cost.segments, extent.units, capacity, planner.alphabet)
  }
}

// The rewordings that the slow path skips have nothing to add.
proof fn skips_lose_nothing(planner: Planner, text: Str, parts: [Part]) {
  spec is_narrow = units.encoding_of(text, planner.alphabet) is :narrow
  claim if is_narrow { planner.saving_by(:made_narrow, text, parts) == 0 }
  claim planner.approved.saves_narrow_units
    or planner.saving_by(:made_narrow_and_short, text, parts)
      == planner.saving_by(:made_narrow, text, parts)
  claim if is_narrow or not planner.approved.saves_wide_units {
    planner.saving_by(:made_short, text, parts) == 0
  }

  utf8.starts_on_a_boundary(text)  // So the first character starts at 0.
  if is_narrow {
    substitutions.narrow_text_is_kept(planner.approved, text, parts, 0)
  }

  if not planner.approved.saves_narrow_units {
    substitutions.narrow_rewordings_are_alike(planner.approved, text, parts)
  }

  if not planner.approved.saves_wide_units {
    substitutions.nothing_is_shortened(planner.approved, text, parts)
  }
}

proof fn narrow_approval_keeps_saving(before: Planner, after: Planner, character: Str, text: Str) {
  require after.given == before.given, identical(after.alphabet, before.alphabet)
  require rules.encoding(after.given, character) is :narrow
  require every other: Text {
    other == character or after.approvals().get(other) == before.approvals().get(other)
  }

  claim after.saving(text, []) >= before.saving_by(:made_narrow, text, [])

  (a, b) = (before.approved.used_by(:made_narrow, []), after.approved.used_by(:made_narrow, []))
  rules.equal_approvals_agree(a, b, text, 0)
  rules.agreement_rewords_alike(a, b, text)
}

// Why a survey is enough to choose a wording.

part of smsplan

spec fn Planner.is_sure_cost(self, extent: Extent, cost: Cost) -> Bool {
  capacity = rules.capacity(@given, extent.encoding)
  cost.encoding == extent.encoding
    and cost.units == extent.units
    and cuts.is_sure_count(cost.segments, extent.units, extent.overhang, capacity)
}

// The text with every approved substitution made, as in a survey's draft.
spec fn Planner.fully_substituted(self, text: Str) -> [u8] {
  rules.substituted(@approved.all(), text, 0)
}

proof fn sure_cost_is_right(planner: Planner, text: [u8], extent: Extent, cost: Cost) {
  require extent.is_of(text, planner.alphabet), planner.is_sure_cost(extent, cost)
  claim planner.is_cost_of(text, cost)

  capacity = rules.capacity(planner.given, extent.encoding)
  cuts.sure_count_is_right(text, cost.segments, extent.overhang, capacity, planner.alphabet)
}

proof fn basic_cost_is_right(planner: Planner, text: Str, cost: Cost) {
  require text.size <= survey.max_size, units.is_all_basic(text, planner.approved.notable)
  require planner.is_sure_cost(Extent.of_basic(text.size), cost)
  claim planner.is_cost_of(text, cost) and planner.saving(text, []) == 0

  units.basic_units(text, planner.alphabet)
  substitutions.basic_text_is_unchanged(planner.approved, planner.choice(text, []), text, [])
  sure_cost_is_right(planner, text, Extent.of_basic(text.size), cost)
}

// What each rewording saves, given what a surveyed text costs as it's written and with its swaps
// made.
proof fn survey_gives_savings(
  planner: Planner,
  text: Str,
  found: Survey,
  as_written: Cost,
  swapped: Cost,
) {
  require found.is_of(text, planner.approved)
  require planner.is_cost_of(text, as_written),
    planner.is_cost_of(planner.fully_substituted(text), swapped)

  spec saving = if swapped.encoding is :narrow
      and not rules.is_blank(planner.fully_substituted(text)) {
    max(as_written.segments - swapped.segments, 0)
  } else {
    0
  }

  spec short = planner.reworded(:made_short, text, [])
  claim planner.saving_by(:made_narrow, text, []) == saving
  claim planner.saving_by(:made_narrow_and_short, text, []) == saving
  claim planner.reworded(:made_narrow, text, []) == planner.fully_substituted(text)
  claim planner.saving_by(:made_short, text, []) <= saving
    or (found.wide_saving > 0
      and units.encoding_of(short, planner.alphabet) is :wide
      and units.total(short, planner.alphabet) >= as_written.units - found.wide_saving)
}

// A rewording with at least the extent's units costs at least what the extent does.
proof fn saving_is_limited(
  planner: Planner,
  rewording: Rewording,
  text: Str,
  parts: [Part],
  extent: Extent,
  cost: Cost,
) {
  require planner.is_sure_cost(extent, cost), extent.overhang == 0

  spec reworded = planner.reworded(rewording, text, parts)
  claim if units.encoding_of(reworded, planner.alphabet) == extent.encoding
      and units.total(reworded, planner.alphabet) >= extent.units
      and planner.segment_count(text) is some(as_written) {
    planner.saving_by(rewording, text, parts) <= max(as_written - cost.segments, 0)
  }

  if units.total(reworded, planner.alphabet) >= extent.units {
    capacity = rules.capacity(planner.given, extent.encoding)
    cuts.sure_count_is_least(reworded, cost.segments, extent.units, capacity, planner.alphabet)
  }
}

proof fn nothing_approved_saves_nothing(planner: Planner, text: Str, parts: [Part]) {
  require planner.approvals().is_empty() or units.is_all_basic(text, planner.approved.notable)
  claim planner.saving(text, parts) == 0

  utf8.starts_on_a_boundary(text)
  rewording = planner.choice(text, parts)
  if planner.approvals().is_empty() {
    substitutions.nothing_is_substituted(planner.approved.used_by(rewording, parts), text, 0)
  } else {
    substitutions.basic_text_is_unchanged(planner.approved, rewording, text, parts)
  }
}

proof fn narrow_parts_change_nothing(
  planner: Planner,
  rewording: Rewording,
  text: Str,
  parts: [Part],
) {
  require survey.is_surveyable(planner.approved, text), kept_parts.are_cut_cleanly(parts, text)
  require not kept_parts.keeps_wide(parts, text, planner.alphabet)
  claim planner.reworded(rewording, text, parts) == planner.reworded(rewording, text, [])
  claim planner.saving_by(rewording, text, parts) == planner.saving_by(rewording, text, [])

  utf8.starts_on_a_boundary(text)
  survey.no_swap_is_kept(planner.approved, rewording, text, parts, 0)
  rules.agreement_rewords_alike(
    planner.approved.used_by(rewording, parts),
    planner.approved.used_by(rewording, []),
    text,
  )
}

proof fn wide_part_limits_saving(
  planner: Planner,
  text: Str,
  parts: [Part],
  found: Survey,
  as_written: Cost,
  at_best: Cost,
) {
  require found.is_of(text, planner.approved), kept_parts.keeps_wide(parts, text, planner.alphabet)
  require planner.is_cost_of(text, as_written), planner.is_sure_cost(found.shortest(), at_best)
  claim planner.saving(text, parts) <= max(as_written.segments - at_best.segments, 0)

  // A and B are ruled out, and C is wide and no shorter than with nothing kept.
  kept_wide_stays_wide(planner, :made_narrow, text, parts)
  kept_wide_stays_wide(planner, :made_narrow_and_short, text, parts)
  kept_wide_stays_wide(planner, :made_short, text, parts)
  survey.keeping_is_no_shorter(planner.approved, text, parts, found)
  saving_is_limited(planner, :made_short, text, parts, found.shortest(), at_best)
}

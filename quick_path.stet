// The quick way to choose a wording, from a survey of the message. It settles most notices, and
// returns none for the rest, which go to slow_path.stet.

part of smsplan

// Returns none if a survey can't settle it.
simd fn Planner.quick_cheapest(self, text: Str) -> Wording? {
  claim if result is some(wording) { @is_cheapest(text, wording) }
  claim never panics
  claim terminates

  if text.size > survey.max_size { return none }
  if units.is_basic_ascii(text, @approved.notable) {
    cost = try @quick_cost(Extent.of_basic(text.size))
    proof basic_cost_is_right(self, text, cost)
    return Wording { text, cost, saved: 0 }
  }

  var scan = Scan.new(text), draft = Draft.new()
  scan.draft(@approved, edit draft)
  if scan.has_others { return @quick_wording_with_others(text, scan, draft) }
  @quick_wording(text, scan.simple_survey(@approved), draft)
}

// This is a function of its own, so that it takes no registers from the vector loop.
simd fn Planner.quick_wording_with_others(self, text: Str, scan: Scan, draft: Draft) -> Wording? {
  proved require scan.text == text and scan.is_done(@approved)
  proved require draft.holds(survey.drafted(@approved, text, text.size))
  claim if result is some(wording) { @is_cheapest(text, wording) }
  claim never panics
  claim terminates

  @quick_wording(text, try scan.survey(@alphabet, @approved), draft)
}

inline fn Planner.quick_wording(self, text: Str, found: Survey, draft: Draft) -> Wording? {
  proved require draft.holds(survey.drafted(@approved, text, text.size))
  proved require found.is_of(text, @approved)
  claim if result is some(wording) { @is_cheapest(text, wording) }
  claim never panics
  claim terminates

  (as_written, cost) = try @surveyed_costs(text, found)
  saved = as_written.segments - cost.segments
  if saved > 0 {
    Wording { text: draft.text(), cost, saved }
  } else {
    Wording { text, cost, saved }
  }
}

// Returns the cost as written and that of the cheapest wording, or none if a survey can't settle
// them.
inline fn Planner.surveyed_costs(self, text: Str, found: Survey) -> (Cost, Cost)? {
  proved require found.is_of(text, @approved)
  claim if result is some((as_written, sent)) {
    @is_cost_of(text, as_written)
      and @is_cost_of(@text_to_send(text, []), sent)
      and (@saving(text, []) == 0 or @text_to_send(text, []) == @fully_substituted(text))
  }

  claim never panics
  claim terminates

  as_written = try @quick_cost(found.as_written)
  swapped = try @quick_cost(found.swapped)
  proof sure_cost_is_right(self, text, found.as_written, as_written)
  proof sure_cost_is_right(self, @fully_substituted(text), found.swapped, swapped)
  proof survey_gives_savings(self, text, found, as_written, swapped)

  // Each approved character here is a swap, and so is wide. Both narrow rewordings make them all.
  saves = (swapped.encoding is :narrow)
    & (swapped.segments < as_written.segments)
    & (not @approved.leave_blank(text))
  sent = if saves { swapped } else { as_written }

  // Making just the shorter ones gives that text too, or else one that's still wide.
  if found.wide_saving > 0 {
    at_best = try @quick_cost(found.shortest())
    proof saving_is_limited(self, :made_short, text, [], found.shortest(), at_best)
    if at_best.segments < sent.segments { return none }
  }

  (as_written, sent)
}

inline fn Planner.quick_cost(self, extent: Extent) -> Cost? {
  claim if result is some(cost) { @is_sure_cost(extent, cost) }
  claim never panics

  segments = try @rates[Int(extent.encoding is :wide)].segments(extent)
  Cost { encoding: extent.encoding, units: extent.units, segments }
}

// What keeping some parts does to a message's cheapest wording.
type EffectOfParts = makes_no_difference | leaves_as_written(Cost)

// In a message that a survey accepts, each approved character is wide. So either none of them is
// kept, or the message has to stay wide. Returns none if a survey can't settle it.
simd fn Planner.quick_effect_of_parts(self, text: Str, kept: KeptParts) -> EffectOfParts? {
  proved require kept.lies_in(text)
  claim match result {
    some(:makes_no_difference) => @saving(text, kept.parts) == @saving(text, [])
      and @text_to_send(text, kept.parts) == @text_to_send(text, [])
    some(:leaves_as_written(cost)) => @saving(text, kept.parts) == 0 and @is_cost_of(text, cost)
    none => true
  }

  claim never panics
  claim terminates

  if @approved.is_empty() or units.is_basic_ascii(text, @approved.notable) {
    // Nothing is saved, with the parts or without them.
    proof nothing_approved_saves_nothing(self, text, kept.parts)
    proof nothing_approved_saves_nothing(self, text, [])
    return :makes_no_difference
  }

  found = try survey.of(text, @alphabet, @approved)
  if not kept.has_wide(text, @alphabet) {
    if not kept.has_clean_edges(text) { return none }
    proof {
      narrow_parts_change_nothing(self, :made_narrow, text, kept.parts)
      narrow_parts_change_nothing(self, :made_narrow_and_short, text, kept.parts)
      narrow_parts_change_nothing(self, :made_short, text, kept.parts)
    }

    return :makes_no_difference
  }

  // That leaves only making it short.
  as_written = try @quick_cost(found.as_written)
  at_best = try @quick_cost(found.shortest())
  proof sure_cost_is_right(self, text, found.as_written, as_written)
  proof wide_part_limits_saving(self, text, kept.parts, found, as_written, at_best)
  if at_best.segments < as_written.segments { none } else { :leaves_as_written(as_written) }
}

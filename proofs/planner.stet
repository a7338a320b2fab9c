part of smsplan

// These are the text's costs, as written and with nothing kept, and no total has changed yet.
spec fn Load.examines(self, earlier: Load, text: Str, costs: (Cost, Cost)) -> Bool {
  identical(@planner, earlier.planner)
    and @as_written == earlier.as_written
    and @with_substitutions == earlier.with_substitutions
    and @rewritten_messages == earlier.rewritten_messages
    and @priced_messages == earlier.priced_messages
    and @unkept_segments == earlier.unkept_segments
    and @planner.is_cost_of(text, costs.0)
    and @planner.is_cost_of(@planner.text_to_send(text, []), costs.1)
}

// The rewordings that the slow path skips have nothing to add.
proof fn skips_lose_nothing(planner: Planner, text: Str, parts: [Part]) {
  spec is_narrow = units.encoding_of(text, planner.alphabet) is :narrow
  claim if is_narrow { planner.saving_by(:made_narrow, text, parts) == 0 }
  claim planner.approved.saves_narrow_units
    or planner.saving_by(:made_narrow_and_short, text, parts)
      == planner.saving_by(:made_narrow, text, parts)
  claim if is_narrow or not planner.approved.saves_wide_units {
    planner.saving_by(:made_short, text, parts) == 0
  }

  utf8.starts_on_a_boundary(text)  // So the first character starts at 0.
  if is_narrow {
    substitutions.narrow_text_is_kept(planner.approved, text, parts, 0)
  }

  if not planner.approved.saves_narrow_units {
    substitutions.narrow_rewordings_are_alike(planner.approved, text, parts)
  }

  if not planner.approved.saves_wide_units {
    substitutions.nothing_is_shortened(planner.approved, text, parts)
  }
}

proof fn narrow_approval_keeps_saving(before: Planner, after: Planner, character: Str, text: Str) {
  require after.given == before.given, identical(after.alphabet, before.alphabet)
  require rules.encoding(after.given, character) is :narrow
  require every other: Text {
    other == character or after.approvals().get(other) == before.approvals().get(other)
  }

  claim after.saving(text, []) >= before.saving_by(:made_narrow, text, [])

  (a, b) = (before.approved.used_by(:made_narrow, []), after.approved.used_by(:made_narrow, []))
  rules.equal_approvals_agree(a, b, text, 0)
  rules.agreement_rewords_alike(a, b, text)
}

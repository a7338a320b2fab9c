part of smsplan

// The rewordings that the slow path skips have nothing to add.
proof fn skips_lose_nothing(planner: Planner, text: Str, parts: [Part]) {
  spec is_narrow = units.encoding_of(text, planner.alphabet) is :narrow
  claim if is_narrow { planner.saving_by(:made_narrow, text, parts) == 0 }
  claim planner.approved.saves_narrow_units
    or planner.saving_by(:made_narrow_and_short, text, parts)
      == planner.saving_by(:made_narrow, text, parts)
  claim if is_narrow or not planner.approved.saves_wide_units {
    planner.saving_by(:made_short, text, parts) == 0
  }

  utf8.starts_on_a_boundary(text)  // So the first character starts at 0.
  if is_narrow {
    substitutions.narrow_text_is_unchanged(planner.approved, text, parts, 0)
  }

  if not planner.approved.saves_narrow_units {
    substitutions.narrow_rewordings_are_alike(planner.approved, text, parts)
  }

  if not planner.approved.saves_wide_units {
    substitutions.nothing_is_shortened(planner.approved, text, parts)
  }
}

// What keeping some parts does to a rewording.

part of smsplan

// A kept wide character rules out both narrow rewordings.
proof fn kept_wide_stays_wide(planner: Planner, rewording: Rewording, text: Str, parts: [Part]) {
  require keeping.keeps_wide(parts, text, planner.alphabet)
  claim units.encoding_of(planner.reworded(rewording, text, parts), planner.alphabet) is :wide
  claim rewording is :made_short or planner.saving_by(rewording, text, parts) == 0

  utf8.starts_on_a_boundary(text)
  prove every at in 0..text.size {
    if keeping.covers(parts, at) and units.is_wide_at(text, at, planner.alphabet) {
      units.encoding_of(planner.reworded(rewording, text, parts), planner.alphabet) is :wide
    }
  } by {
    rules.kept_code_point_is_sent(
      planner.approved.used_by(rewording, parts),
      text,
      planner.alphabet,
      0,
      at,
    )
  }
}

proof fn nothing_approved_saves_nothing(planner: Planner, text: Str, parts: [Part]) {
  require planner.approvals().is_empty() or units.is_all_plain(text, planner.approved.notable)
  claim planner.saving(text, parts) == 0

  utf8.starts_on_a_boundary(text)
  rewording = planner.choice(text, parts)
  if planner.approvals().is_empty() {
    substitutions.nothing_is_substituted(planner.approved.used_by(rewording, parts), text, 0)
  } else {
    substitutions.plain_text_is_kept(planner.approved, rewording, text, parts)
  }
}

proof fn narrow_parts_change_nothing(
  planner: Planner,
  rewording: Rewording,
  text: Str,
  parts: [Part],
) {
  require survey.is_surveyable(planner.approved, text), keeping.are_cut_cleanly(parts, text)
  require not keeping.keeps_wide(parts, text, planner.alphabet)
  claim planner.reworded(rewording, text, parts) == planner.reworded(rewording, text, [])
  claim planner.saving_by(rewording, text, parts) == planner.saving_by(rewording, text, [])

  utf8.starts_on_a_boundary(text)
  survey.no_swap_is_kept(planner.approved, rewording, text, parts, 0)
  rules.agreement_rewords_alike(
    planner.approved.used_by(rewording, parts),
    planner.approved.used_by(rewording, []),
    text,
  )
}

proof fn wide_part_limits_saving(
  planner: Planner,
  text: Str,
  parts: [Part],
  found: Survey,
  as_written: Cost,
  at_best: Cost,
) {
  require found.is_of(text, planner.approved), keeping.keeps_wide(parts, text, planner.alphabet)
  require planner.is_cost_of(text, as_written), planner.is_sure_cost(found.shortest(), at_best)
  claim planner.saving(text, parts) <= max(as_written.segments - at_best.segments, 0)

  // A and B are ruled out, and C is wide and no shorter than with nothing kept.
  kept_wide_stays_wide(planner, :made_narrow, text, parts)
  kept_wide_stays_wide(planner, :made_narrow_and_short, text, parts)
  kept_wide_stays_wide(planner, :made_short, text, parts)
  survey.keeping_is_no_shorter(planner.approved, text, parts, found)
  saving_is_limited(planner, :made_short, text, parts, found.shortest(), at_best)
}

proof fn part_is_sent(planner: Planner, text: Str, parts: [Part], part: Part) {
  require parts.has(part), 0 <= part.start <= part.end <= text.size

  spec sent = planner.text_to_send(text, parts)
  claim any at in 0..sent.size + 1 { appears_at(sent, text.bytes[part.start..part.end], at) }

  if part.start == part.end {
    prove appears_at(sent, text.bytes[part.start..part.end], 0)
  } else if planner.saving(text, parts) == 0 {
    prove appears_at(sent, text.bytes[part.start..part.end], part.start)
  } else {
    utf8.starts_on_a_boundary(text)
    allowed = planner.approved.used_by(planner.choice(text, parts), parts)
    rules.kept_bytes_are_sent(allowed, text, 0, part.start, part.end)
  }
}

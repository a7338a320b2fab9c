// What a further approval, or keeping some parts, does to the choice of a wording.

part of smsplan

proof fn narrow_approval_loses_no_saving(
  before: Planner,
  after: Planner,
  character: Str,
  text: Str,
) {
  require after.given == before.given, identical(after.alphabet, before.alphabet)
  require rules.encoding(after.given, character) is :narrow
  require every other: Text {
    other == character or after.approvals().get(other) == before.approvals().get(other)
  }

  claim after.saving(text, []) >= before.saving_by(:made_narrow, text, [])

  (a, b) = (before.approved.used_by(:made_narrow, []), after.approved.used_by(:made_narrow, []))
  rules.equal_approvals_agree(a, b, text, 0)
  rules.agreement_rewords_alike(a, b, text)
}

// A kept wide character rules out both narrow rewordings.
proof fn kept_wide_stays_wide(planner: Planner, rewording: Rewording, text: Str, parts: [Part]) {
  require kept_parts.keeps_wide(parts, text, planner.alphabet)
  claim units.encoding_of(planner.reworded(rewording, text, parts), planner.alphabet) is :wide
  claim rewording is :made_short or planner.saving_by(rewording, text, parts) == 0

  utf8.starts_on_a_boundary(text)
  prove every at in 0..text.size {
    if kept_parts.covers(parts, at) and units.is_wide_at(text, at, planner.alphabet) {
      units.encoding_of(planner.reworded(rewording, text, parts), planner.alphabet) is :wide
    }
  } by {
    rules.kept_code_point_is_sent(
      planner.approved.used_by(rewording, parts),
      text,
      planner.alphabet,
      0,
      at,
    )
  }
}

proof fn part_is_sent(planner: Planner, text: Str, parts: [Part], part: Part) {
  require parts.has(part), 0 <= part.start <= part.end <= text.size

  spec sent = planner.text_to_send(text, parts)
  claim any at in 0..sent.size + 1 { appears_at(sent, text.bytes[part.start..part.end], at) }

  if part.start == part.end {
    prove appears_at(sent, text.bytes[part.start..part.end], 0)
  } else if planner.saving(text, parts) == 0 {
    prove appears_at(sent, text.bytes[part.start..part.end], part.start)
  } else {
    utf8.starts_on_a_boundary(text)
    allowed = planner.approved.used_by(planner.choice(text, parts), parts)
    rules.kept_bytes_are_sent(allowed, text, 0, part.start, part.end)
  }
}

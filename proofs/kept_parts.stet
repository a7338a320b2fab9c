// What keeping some parts does to a rewording.

part of smsplan

// A kept wide character rules out both narrow rewordings.
proof fn kept_wide_stays_wide(planner: Planner, rewording: Rewording, text: Str, parts: [Part]) {
  require keeping.keeps_wide(parts, text, planner.alphabet)
  claim units.encoding_of(planner.reworded(rewording, text, parts), planner.alphabet) is :wide
  claim rewording is :made_short or planner.saving_by(rewording, text, parts) == 0

  utf8.starts_on_a_boundary(text)
  prove every at in 0..text.size {
    if keeping.covers(parts, at) and units.is_wide_at(text, at, planner.alphabet) {
      units.encoding_of(planner.reworded(rewording, text, parts), planner.alphabet) is :wide
    }
  } by {
    rules.kept_code_point_is_sent(
      planner.approved.used_by(rewording, parts),
      text,
      planner.alphabet,
      0,
      at,
    )
  }
}

proof fn part_is_sent(planner: Planner, text: Str, parts: [Part], part: Part) {
  require parts.has(part), 0 <= part.start <= part.end <= text.size

  spec sent = planner.text_to_send(text, parts)
  claim any at in 0..sent.size + 1 { appears_at(sent, text.bytes[part.start..part.end], at) }

  if part.start == part.end {
    prove appears_at(sent, text.bytes[part.start..part.end], 0)
  } else if planner.saving(text, parts) == 0 {
    prove appears_at(sent, text.bytes[part.start..part.end], part.start)
  } else {
    utf8.starts_on_a_boundary(text)
    allowed = planner.approved.used_by(planner.choice(text, parts), parts)
    rules.kept_bytes_are_sent(allowed, text, 0, part.start, part.end)
  }
}

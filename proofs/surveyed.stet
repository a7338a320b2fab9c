// If a survey accepts a text, then making its swaps is the same as making its substitutions.

part of survey

pub spec fn is_surveyable(approved: Substitutions, text: Str) -> Bool {
  every at in 0..text.size { is_accepted(approved, text, at) }
}

// A character of a text that a survey accepts starts at `at`.
spec fn is_character_at(approved: Substitutions, text: Str, at: Int) -> Bool {
  is_surveyable(approved, text) and at < text.size and characters.is_simple_edge(text, at)
}

proof fn code_point_is_simple(approved: Substitutions, text: Str, at: Int) {
  require is_accepted(approved, text, at)
  claim characters.is_simple_at(text, at)

  swaps.found_swap_has_bytes(approved.swaps, text, at - 1)
  if approved.swaps.swap_at(text, at) is some(swap) {
    swaps.found_swap_is_there(approved.swaps, text, at)
    unfold substitutions.is_swappable(swap.character, swap.replacement, approved.alphabet)
  }
}

proof fn text_is_simple(approved: Substitutions, text: Str) {
  require is_surveyable(approved, text)
  claim characters.is_simple(text)

  prove every at in 0..text.size { characters.is_simple_at(text, at) } by {
    code_point_is_simple(approved, text, at)
  }
}

// A swap that touches a character is the whole of it.
proof fn swap_is_a_character(approved: Substitutions, text: Str, start: Int) {
  require is_character_at(approved, text, start)

  spec end = characters.character_end(text, start)
  spec size = approved.swaps.size_at(text, start)
  claim characters.is_simple_edge(text, end) and carried_at(approved, text, start) == 0
  claim size == 0 or end == start + size
  claim every i in start + 1..end { approved.swaps.size_at(text, i) == 0 }

  text_is_simple(approved, text)
  characters.simple_character_ends(text, start)
  swaps.found_swap_has_bytes(approved.swaps, text, start)
  swaps.found_swap_has_bytes(approved.swaps, text, start - 1)
  swaps.found_swap_has_bytes(approved.swaps, text, start - 2)
  prove every i in start + 1..end { approved.swaps.size_at(text, i) == 0 } by {
    swaps.found_swap_has_bytes(approved.swaps, text, i)
  }
}

proof fn only_swaps_are_approved(approved: Substitutions, text: Str, start: Int) {
  require is_character_at(approved, text, start), approved.swaps.size_at(text, start) == 0

  spec end = characters.character_end(text, start)
  claim not approved.approvals.has(text[start..end])

  text_is_simple(approved, text)
  characters.simple_character_ends(text, start)
  swap_is_a_character(approved, text, start)
  prove is_accepted(approved, text, start) and is_accepted(approved, text, start + 1)
}

// What the character that starts at `start` becomes.
spec fn written_for(approved: Substitutions, text: Str, start: Int) -> [u8] {
  require starts_at(text, start)

  if approved.swaps.swap_at(text, start) is some(swap) { return swap.replacement.bytes }
  text.bytes[start..characters.character_end(text, start)]
}

proof fn byte_is_drafted(approved: Substitutions, text: Str, start: Int, i: Int) {
  require is_character_at(approved, text, start),
    0 <= i < characters.character_end(text, start) - start

  spec written = written_for(approved, text, start)
  spec byte = written_at(approved, text, start + i)
  claim if i < written.size { byte == written[i] and byte != swaps.gap } else { byte == swaps.gap }

  swap_is_a_character(approved, text, start)
  prove approved.swaps.flip_at(text, start + i, 0) == 0 or i == 0
  prove approved.swaps.flip_at(text, start + i - 1, 1) == 0 or i == 1
  prove approved.swaps.flip_at(text, start + i - 2, 2) == 0 or i == 2
  prove byte == text[start + i] ^ approved.swaps.flip_at(text, start, i)
  if approved.swaps.swap_at(text, start) is some(swap) {
    swaps.found_swap_is_there(approved.swaps, text, start)
    prove text[start + i] == swap.character[i]
    utf8.has_no_overlong_lead(swap.replacement, i)
  }
}

proof fn character_is_drafted(approved: Substitutions, text: Str, start: Int, count: Int) {
  require is_character_at(approved, text, start),
    0 <= count <= characters.character_end(text, start) - start
  decreases count

  spec written = written_for(approved, text, start)
  claim drafted(approved, text, start + count)
    == drafted(approved, text, start) + written[..min(count, written.size)]

  if count > 0 {
    character_is_drafted(approved, text, start, count - 1)
    byte_is_drafted(approved, text, start, count - 1)
  }
}

proof fn character_is_substituted(approved: Substitutions, text: Str, start: Int) {
  require is_character_at(approved, text, start)

  spec end = characters.character_end(text, start)
  spec written = written_for(approved, text, start)
  claim is_utf8(written) and characters.is_simple_edge(text, end)
  claim substituted(approved.all(), text, start) == written + substituted(approved.all(), text, end)
  claim drafted(approved, text, end) == drafted(approved, text, start) + written

  swap_is_a_character(approved, text, start)
  character_is_drafted(approved, text, start, end - start)
  substitutions.found_swap_is_approved(approved, text, start)
  if approved.swaps.size_at(text, start) == 0 { only_swaps_are_approved(approved, text, start) }
}

proof fn draft_is_substituted(approved: Substitutions, text: Str, start: Int) {
  require is_surveyable(approved, text), characters.is_simple_edge(text, start)
  decreases text.size - start

  spec rest = substituted(approved.all(), text, start)
  claim is_utf8(rest)
    and drafted(approved, text, text.size) == drafted(approved, text, start) + rest

  if start < text.size {
    end = characters.character_end(text, start)
    character_is_substituted(approved, text, start)
    draft_is_substituted(approved, text, end)
    utf8_join(written_for(approved, text, start), substituted(approved.all(), text, end))
  }
}

// Only a mark could join what's before it, and no character or replacement starts with one.
proof fn no_piece_starts_with_a_mark(approved: Substitutions, text: Str, start: Int) {
  require is_surveyable(approved, text), characters.is_simple_edge(text, start)
  decreases text.size - start
  claim byte_at(substituted(approved.all(), text, start), 0) != first_mark_byte

  if start < text.size {
    character_is_substituted(approved, text, start)
    no_piece_starts_with_a_mark(approved, text, characters.character_end(text, start))
    code_point_is_simple(approved, text, start)
    substitutions.found_swap_is_approved(approved, text, start)
    if approved.swaps.swap_at(text, start) is some(swap) and not swap.replacement.is_empty() {
      utf8.point_is_decoded(swap.replacement, 0)
    }
  }
}

proof fn draft_is_parted(approved: Substitutions, text: Str, start: Int, edge: Int) {
  spec whole = substituted(approved.all(), text, 0)
  spec at = drafted(approved, text, start).size

  require is_surveyable(approved, text), characters.is_simple_edge(text, start)
  require characters.is_simple(whole), 0 <= edge <= at

  claim characters.is_parted(whole, edge, at)

  utf8.starts_on_a_boundary(text)
  draft_is_substituted(approved, text, 0)
  draft_is_substituted(approved, text, start)
  no_piece_starts_with_a_mark(approved, text, start)
  characters.simple_text_is_parted(whole, edge, at)
}

proof fn swaps_stay_apart(approved: Substitutions, text: Str, start: Int, edge: Int) {
  spec at = drafted(approved, text, start).size

  require is_surveyable(approved, text), characters.is_simple_edge(text, start)
  require characters.is_simple(substituted(approved.all(), text, 0)), 0 <= edge <= at
  decreases text.size - start

  claim rules.stays_apart(approved.all(), text, start, edge, at)

  if start < text.size {
    end = characters.character_end(text, start)
    character_is_substituted(approved, text, start)
    if approved.approvals.has(text[start..end]) {
      // Neither end of the replacement joins its neighbor.
      draft_is_parted(approved, text, start, edge)
      draft_is_parted(approved, text, end, at)
      swaps_stay_apart(approved, text, end, drafted(approved, text, end).size)
    } else {
      swaps_stay_apart(approved, text, end, edge)
    }
  }
}

proof fn no_others_add_up(scan: Scan, approved: Substitutions) {
  require scan.is_done(approved), not scan.has_others
  claim Others {}.are_those_before(approved, scan.text, scan.text.size)

  none_are_skipped(scan, Others {}, approved, 0, scan.text.size)
}

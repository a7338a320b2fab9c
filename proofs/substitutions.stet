part of substitutions

// The characters before `visited` are dealt with, and those from `copied` on have yet to be copied.
spec fn is_partly_applied(
  allowed: Permission,
  text: Str,
  out: [u8],
  copied: Int,
  visited: Int,
) -> Bool {
  0 <= copied <= visited <= text.size
    and text.is_boundary(copied)
    and (copied > 0 or out.size == 0)
    and substituted(allowed, text, 0)
      == out + text[copied..visited] + substituted(allowed, text, visited)
}

proof fn character_is_applied(allowed: Permission, text: Str, out: [u8], copied: Int, start: Int) {
  require is_partly_applied(allowed, text, out, copied, start),
    start < text.size,
    text.is_boundary(start)

  spec end = characters.character_end(text, start)
  claim match allowed.replacement_at(text, start) {
    some(replacement) =>
      is_partly_applied(allowed, text, out + text[copied..start] + replacement, end, end)
    none => is_partly_applied(allowed, text, out, copied, end)
  }
}

proof fn usual_run_is_unchanged(
  allowed: Permission,
  ascii: ByteSet,
  text: Str,
  out: [u8],
  copied: Int,
  first: Int,
  end: Int,
) {
  require stops_at_all(ascii, allowed.approvals), characters.is_usual_run(text, ascii, first, end)
  require is_partly_applied(allowed, text, out, copied, first)
  decreases end - first
  claim is_partly_applied(allowed, text, out, copied, end)

  if first < end {
    next = characters.character_end(text, first)
    usual_run_is_unchanged(allowed, ascii, text, out, copied, next, end)
  }
}

proof fn usual_run_joins_nothing(
  allowed: Permission,
  ascii: ByteSet,
  text: Str,
  edge: Int,
  passed: Int,
  first: Int,
  end: Int,
) {
  require stops_at_all(ascii, allowed.approvals), characters.is_usual_run(text, ascii, first, end)
  decreases end - first
  claim rules.stays_apart(allowed, text, first, edge, edge + first - passed)
    == rules.stays_apart(allowed, text, end, edge, edge + end - passed)

  if first < end {
    next = characters.character_end(text, first)
    usual_run_joins_nothing(allowed, ascii, text, edge, passed, next, end)
  }
}

pub proof fn substituted_is_utf8(allowed: Permission, text: Str, start: Int) {
  decreases text.size - start
  claim is_utf8(substituted(allowed, text, start))

  if utf8.starts_at(text, start) {
    end = characters.character_end(text, start)
    substituted_is_utf8(allowed, text, end)

    // The first piece is the character or its replacement.
    utf8_join(text[start..end], substituted(allowed, text, end))
    if allowed.replacement_at(text, start) is some(replacement) {
      utf8_join(replacement, substituted(allowed, text, end))
    }
  }
}

proof fn piece_starts_on_a_boundary(
  allowed: Permission,
  text: Str,
  out: [u8],
  copied: Int,
  start: Int,
) {
  require is_partly_applied(allowed, text, out, copied, start)
  claim substituted(allowed, text, 0).is_boundary(out.size + start - copied)

  substituted_is_utf8(allowed, text, start)
}

pub proof fn nothing_is_substituted(allowed: Permission, text: Str, start: Int) {
  require text.is_boundary(start), every character: Text { not allowed.approvals.has(character) }
  decreases text.size - start
  claim substituted(allowed, text, start) == text[start..]

  if start < text.size {
    nothing_is_substituted(allowed, text, characters.character_end(text, start))
  }
}

pub proof fn approved_swap_is_found(approved: Substitutions, text: Str, start: Int, end: Int) {
  require start <= end, text.is_boundary(start), text.is_boundary(end)
  claim if approved.has_only_swaps() and approved.approvals.has(text[start..end]) {
    approved.swaps.size_at(text, start) > 0
  }

  approved_character_is_found(approved, text, start, text[start..end])
}

proof fn approved_character_is_found(approved: Substitutions, text: Str, at: Int, character: Text) {
  require appears_at(text, character, at)
  claim if approved.has_only_swaps() and approved.approvals.has(character) {
    approved.swaps.size_at(text, at) > 0
  }

  if approved.has_only_swaps()
      and approved.candidates.first_where(each => each.character == character) is some(swap) {
    swaps.swap_is_found(approved.swaps, text, at, swap)
  }
}

pub proof fn found_swap_is_approved(approved: Substitutions, text: Str, at: Int) {
  claim if approved.swaps.swap_at(text, at) is some(swap) {
    appears_at(text, swap.character, at)
      and is_swappable(swap.character, swap.replacement, approved.alphabet)
      and approved.approvals.get(text[at..at + swap.character.size]) == swap.replacement
  }

  swaps.found_swap_is_there(approved.swaps, text, at)
  if approved.swaps.swap_at(text, at) is some(swap) {
    prove approved.candidates.has(swap)
    prove text[at..at + swap.character.size] == swap.character
  }
}

pub proof fn basic_text_is_unchanged(
  approved: Substitutions,
  rewording: Rewording,
  text: Str,
  parts: [Part],
) {
  require units.is_all_basic(text, approved.notable)
  claim substituted(approved.used_by(rewording, parts), text, 0) == text.bytes

  usual_run_is_unchanged(
    approved.used_by(rewording, parts),
    approved.ascii,
    text,
    [],
    0,
    0,
    text.size,
  )
}

proof fn search_stops_at_all(approved: Substitutions, rewording: Rewording, parts: [Part]) {
  claim stops_at_all(approved.ascii, approved.used_by(rewording, parts).approvals)
}

pub proof fn narrow_text_is_unchanged(
  approved: Substitutions,
  text: Str,
  parts: [Part],
  start: Int,
) {
  require units.encoding_of(text, approved.alphabet) is :narrow, text.is_boundary(start)
  decreases text.size - start
  claim substituted(approved.used_by(:made_narrow, parts), text, start) == text[start..]

  if start < text.size {
    end = characters.character_end(text, start)
    narrow_text_is_unchanged(approved, text, parts, end)
    units.wide_part_makes_wide(text, text[start..end], start, approved.alphabet)
    rules.same_encoding(approved.given, approved.alphabet, text[start..end])
    prove approved.used_by(:made_narrow, parts).approvals.get(text[start..end]) is none
  }
}

pub proof fn narrow_rewordings_are_alike(approved: Substitutions, text: Str, parts: [Part]) {
  require not approved.saves_narrow_units

  spec a = approved.used_by(:made_narrow, parts)
  spec b = approved.used_by(:made_narrow_and_short, parts)
  claim rules.reword_alike(a, b, text)

  rules.equal_approvals_agree(a, b, text, 0)
  rules.agreement_rewords_alike(a, b, text)
}

pub proof fn nothing_is_shortened(approved: Substitutions, text: Str, parts: [Part]) {
  require not approved.saves_wide_units
  claim substituted(approved.used_by(:made_short, parts), text, 0) == text.bytes

  utf8.starts_on_a_boundary(text)  // So the first character starts at 0.
  nothing_is_substituted(approved.used_by(:made_short, parts), text, 0)
}

pub proof fn found_swap_is_flagged(approved: Substitutions, text: Str, at: Int) {
  claim if approved.swaps.swap_at(text, at) is some(swap) {
    (approved.has_empty_swap or not swap.replacement.is_empty())
      and (approved.has_shorter_swap
        or not rules.makes(approved.given, :made_short, swap.character, swap.replacement))
  }
}

proof fn change_is_made(text: [u8], changes: [Change], copied: Int, change: Change) {
  require 0 <= copied <= change.offset, change.end() <= text.size
  require every earlier in changes { earlier.end() <= copied }
  claim with_changes(text[..change.end()], changes + [change])
    == with_changes(text[..copied], changes) + text[copied..change.offset] + change.replacement
}

proof fn rest_is_unchanged(text: [u8], changes: [Change], copied: Int) {
  require 0 <= copied <= text.size, every change in changes { change.end() <= copied }
  claim with_changes(text, changes) == with_changes(text[..copied], changes) + text[copied..]
}

proof fn usual_run_has_no_change(
  allowed: Permission,
  ascii: ByteSet,
  text: Str,
  first: Int,
  end: Int,
) {
  require stops_at_all(ascii, allowed.approvals), characters.is_usual_run(text, ascii, first, end)
  decreases end - first
  claim rules.replaced_offsets(allowed, text, first) == rules.replaced_offsets(allowed, text, end)

  if first < end {
    usual_run_has_no_change(allowed, ascii, text, characters.character_end(text, first), end)
  }
}

// The code's own measures, which go by byte offsets and tables, agree with those in rules.stet.

part of rules

pub proof fn same_encoding(given: Settings, alphabet: Alphabet, text: [u8]) {
  require is_utf8(text), alphabet.is_made_of(given.alphabet, given.double_cost)
  claim units.encoding_of(text, alphabet) == encoding(given, text)

  unicode.utf8_decodes_to_scalars(text)
  units.fits_as_decoded(text, 0, alphabet)
}

pub proof fn same_length(
  given: Settings,
  alphabet: Alphabet,
  chosen: Encoding,
  text: [u8],
  start: Int,
  end: Int,
) {
  require is_utf8(text), alphabet.is_made_of(given.alphabet, given.double_cost)
  require start <= end, text.is_boundary(start), text.is_boundary(end)
  decreases end - start
  claim length(given, chosen, text[start..end])
    == units.units_before(text, end, chosen, alphabet)
      - units.units_before(text, start, chosen, alphabet)

  if start < end {
    utf8.is_whole(text, start)
    units.counts_next(text, start, chosen, alphabet)
    same_length(given, alphabet, chosen, text, start + utf8_width(text[start]), end)
  }
}

pub proof fn same_fit(given: Settings, alphabet: Alphabet, text: [u8]) {
  require is_utf8(text), alphabet.is_made_of(given.alphabet, given.double_cost)
  claim (encoding(given, text) is :narrow) == every c in utf8_chars(text) { alphabet.units(c) > 0 }
}

pub proof fn usual_run_is_narrow(
  given: Settings,
  alphabet: Alphabet,
  text: Str,
  first: Int,
  end: Int,
) {
  require alphabet.is_made_of(given.alphabet, given.double_cost)
  require characters.is_usual_run(text, alphabet.ascii_outside, first, end)
  decreases end - first
  claim wide_offsets(given, text, first) == wide_offsets(given, text, end)

  if first < end {
    next = character_end(text, first)
    same_encoding(given, alphabet, text[first..next])
    usual_run_is_narrow(given, alphabet, text, next, end)
  }
}

// Both permissions do the same to each character from `start` on.
pub spec fn agree_on(a: Permission, b: Permission, text: Str, start: Int) -> Bool {
  decreases text.size - start

  if not utf8.starts_at(text, start) { return true }

  end = character_end(text, start)
  a.replacement_at(text, start) == b.replacement_at(text, start) and agree_on(a, b, text, end)
}

pub spec fn reword_alike(a: Permission, b: Permission, text: Str) -> Bool {
  substituted(a, text, 0) == substituted(b, text, 0)
    and stays_apart(a, text, 0, 0, 0) == stays_apart(b, text, 0, 0, 0)
}

pub proof fn equal_approvals_agree(a: Permission, b: Permission, text: Str, start: Int) {
  require every character: Text { a.approvals.get(character) == b.approvals.get(character) }
  require a.parts == b.parts
  decreases text.size - start
  claim agree_on(a, b, text, start)

  if utf8.starts_at(text, start) {
    equal_approvals_agree(a, b, text, character_end(text, start))
  }
}

pub proof fn agreement_rewords_alike(a: Permission, b: Permission, text: Str) {
  require agree_on(a, b, text, 0)
  claim reword_alike(a, b, text)

  agreement_substitutes_alike(a, b, text, 0)
  agreement_joins_alike(a, b, text, 0, 0, 0)
}

proof fn agreement_substitutes_alike(a: Permission, b: Permission, text: Str, start: Int) {
  require agree_on(a, b, text, start)
  decreases text.size - start
  claim substituted(a, text, start) == substituted(b, text, start)

  if utf8.starts_at(text, start) {
    agreement_substitutes_alike(a, b, text, character_end(text, start))
  }
}

proof fn agreement_joins_alike(
  a: Permission,
  b: Permission,
  text: Str,
  start: Int,
  edge: Int,
  at: Int,
) {
  require agree_on(a, b, text, start), substituted(a, text, 0) == substituted(b, text, 0)
  decreases text.size - start
  claim stays_apart(a, text, start, edge, at) == stays_apart(b, text, start, edge, at)

  if utf8.starts_at(text, start) {
    end = character_end(text, start)
    if a.replacement_at(text, start) is some(replacement) {
      agreement_joins_alike(a, b, text, end, at + replacement.size, at + replacement.size)
    } else {
      agreement_joins_alike(a, b, text, end, edge, at + end - start)
    }
  }
}

// What the character that starts at `start` becomes.
pub spec fn piece_at(allowed: Permission, text: Str, start: Int) -> [u8] {
  require utf8.starts_at(text, start)

  if allowed.replacement_at(text, start) is some(replacement) { return replacement.bytes }
  text.bytes[start..character_end(text, start)]
}

pub proof fn first_piece_is_text(allowed: Permission, text: Str, start: Int) {
  require utf8.starts_at(text, start)

  spec rest = substituted(allowed, text, character_end(text, start))
  claim substituted(allowed, text, start) == piece_at(allowed, text, start) + rest
  claim is_utf8(piece_at(allowed, text, start)) and is_utf8(rest)

  substitutions.substituted_is_utf8(allowed, text, character_end(text, start))
}

pub proof fn kept_code_point_is_sent(
  allowed: Permission,
  text: Str,
  alphabet: Alphabet,
  start: Int,
  at: Int,
) {
  require text.is_boundary(start), start <= at
  require kept_parts.covers(allowed.parts, at), units.is_wide_at(text, at, alphabet)
  decreases text.size - start
  claim units.encoding_of(substituted(allowed, text, start), alphabet) is :wide

  end = character_end(text, start)
  first_piece_is_text(allowed, text, start)
  if at < end {
    utf8.part_has_same_point(text, text.bytes[start..end], start, at - start)
  } else {
    kept_code_point_is_sent(allowed, text, alphabet, end, at)
  }

  units.parts_add_up(
    piece_at(allowed, text, start),
    substituted(allowed, text, end),
    :wide,
    alphabet,
  )
}

// Where the byte at `at` goes in the text that's substituted from `start` on, if it's kept.
pub spec fn new_offset(allowed: Permission, text: Str, start: Int, at: Int) -> Int {
  decreases text.size - start

  if not utf8.starts_at(text, start) or at < character_end(text, start) {
    return max(at - start, 0)
  }

  piece_at(allowed, text, start).size + new_offset(allowed, text, character_end(text, start), at)
}

// The bytes from `first` up to `end` are all kept, so they stay together.
pub proof fn kept_bytes_are_sent(allowed: Permission, text: Str, start: Int, first: Int, end: Int) {
  require text.is_boundary(start), start <= first < end <= text.size
  require every at in first..end { kept_parts.covers(allowed.parts, at) }
  decreases text.size - start
  claim appears_at(
    substituted(allowed, text, start),
    text.bytes[first..end],
    new_offset(allowed, text, start, first),
  )

  next = character_end(text, start)
  if first >= next {
    kept_bytes_are_sent(allowed, text, next, first, end)
  } else {
    if next < end { kept_bytes_are_sent(allowed, text, next, next, end) }
  }
}

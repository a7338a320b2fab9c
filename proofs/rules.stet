// The code's own measures, which go by byte offsets and tables, agree with the plain ones.

part of rules

pub proof fn same_encoding(given: Settings, alphabet: Alphabet, text: [u8]) {
  require is_utf8(text), alphabet.is_made_of(given.alphabet, given.double_cost)
  claim units.encoding_of(text, alphabet) == encoding(given, text)

  unicode.utf8_decodes_to_scalars(text)
  units.fits_as_decoded(text, 0, alphabet)
}

pub proof fn same_length(
  given: Settings,
  alphabet: Alphabet,
  chosen: Encoding,
  text: [u8],
  start: Int,
  end: Int,
) {
  require is_utf8(text), alphabet.is_made_of(given.alphabet, given.double_cost)
  require start <= end, text.is_boundary(start), text.is_boundary(end)
  decreases end - start
  claim length(given, chosen, text[start..end])
    == units.units_before(text, end, chosen, alphabet)
      - units.units_before(text, start, chosen, alphabet)

  if start < end {
    utf8.is_whole(text, start)
    units.counts_next(text, start, chosen, alphabet)
    same_length(given, alphabet, chosen, text, start + utf8_width(text[start]), end)
  }
}

pub proof fn same_fit(given: Settings, alphabet: Alphabet, text: [u8]) {
  require is_utf8(text), alphabet.is_made_of(given.alphabet, given.double_cost)
  claim (encoding(given, text) is :narrow) == every c in utf8_chars(text) { alphabet.units(c) > 0 }
}

pub proof fn usual_run_is_narrow(
  given: Settings,
  alphabet: Alphabet,
  text: Str,
  first: Int,
  end: Int,
) {
  require alphabet.is_made_of(given.alphabet, given.double_cost)
  require characters.is_usual_run(text, alphabet.ascii_outside, first, end)
  decreases end - first
  claim wide_offsets(given, text, first) == wide_offsets(given, text, end)

  if first < end {
    next = character_end(text, first)
    same_encoding(given, alphabet, text[first..next])
    usual_run_is_narrow(given, alphabet, text, next, end)
  }
}

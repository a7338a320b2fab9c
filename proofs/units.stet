part of units

// Testing the code point at each offset is the same as testing the decoded text.
pub proof fn fits_as_decoded(text: [u8], at: Int, alphabet: Alphabet) {
  require is_utf8(text), text.is_boundary(at)
  decreases text.size - at
  claim (every i in at..text.size { not is_wide_at(text, i, alphabet) })
    == every c in utf8_chars(text[at..]) { alphabet.units(c) > 0 }

  if at < text.size {
    utf8.is_whole(text, at)
    utf8.decodes_next(text, at, text.size)
    fits_as_decoded(text, at + utf8_width(text[at]), alphabet)
  }
}

// The code's own measures, which go by byte offsets and tables, agree with the plain ones.

part of rules

pub proof fn same_encoding(given: Settings, alphabet: Alphabet, text: [u8]) {
  require is_utf8(text), alphabet.is_made_of(given.alphabet, given.double_cost)
  claim units.encoding_of(text, alphabet) == encoding(given, text)

  unicode.utf8_decodes_to_scalars(text)
  units.fits_as_decoded(text, 0, alphabet)
  prove text[0..] == text
}

// Decodes the code point that starts at `at`. A Str is known to be valid, so this skips the checks
// that `decode_char` makes.
pub inline fn code_point_at(text: Str, at: Size) -> Size {
  lead = Int(text[at])
  if lead < 0x80 { return lead }

  second = Int(text[at + 1] & 0x3f)
  if lead < 0xe0 { return ((lead & 0x1f) << 6) | second }

  third = Int(text[at + 2] & 0x3f)
  if lead < 0xf0 { return ((lead & 0x0f) << 12) | (second << 6) | third }

  ((lead & 0x07) << 18) | (second << 12) | (third << 6) | Int(text[at + 3] & 0x3f)
}

// Returns how many bytes the code point that starts at `at` has.
pub inline fn size_at(text: Str, at: Size) -> Size {
  lead = text[at]
  1 + Int(lead >= 0xc0) + Int(lead >= 0xe0) + Int(lead >= 0xf0)
}

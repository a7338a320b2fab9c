part proofs/utf8

// The byte at any offset, as if the text had zeros around it.
pub spec fn byte_at(text: [u8], at: Int) -> u8 {
  if 0 <= at < text.size { text[at] } else { 0 }
}

pub spec fn starts_at(text: [u8], at: Int) -> Bool {
  0 <= at < text.size and not is_continuation_byte(text, at)
}

// Where the last code point that starts before `at` does.
pub spec fn start_before(text: [u8], at: Int) -> Int {
  decreases at
  claim if at > 0 {
    0 <= result < at and (result == 0 or starts_at(text, result))
  }

  if at <= 1 or starts_at(text, at - 1) { at - 1 } else { start_before(text, at - 1) }
}

// The code point that starts at any offset, or 0 if none does.
pub spec fn point_at(text: [u8], at: Int) -> Int {
  opaque

  claim 0 <= result < 0x11_0000
  claim if 0 <= at < text.size and text[at] < 0x80 { result == text[at] }

  if 0 <= at < text.size and utf8_whole(text, at) { utf8_point(text, at) } else { 0 }
}

// Decodes the code point that starts at `at`. A Str is known to be valid, so this skips the checks
// that `decode_char` makes.
pub inline fn code_point_at(text: Str, at: Size) -> Size {
  lead = Int(text[at])
  if lead < 0x80 { return lead }

  second = Int(text[at + 1] & 0x3f)
  if lead < 0xe0 { return ((lead & 0x1f) << 6) | second }

  third = Int(text[at + 2] & 0x3f)
  if lead < 0xf0 { return ((lead & 0x0f) << 12) | (second << 6) | third }

  ((lead & 0x07) << 18) | (second << 12) | (third << 6) | Int(text[at + 3] & 0x3f)
}

// Returns how many bytes the code point that starts at `at` has.
pub inline fn size_at(text: Str, at: Size) -> Size {
  lead = text[at]
  1 + Int(lead >= 0xc0) + Int(lead >= 0xe0) + Int(lead >= 0xf0)
}

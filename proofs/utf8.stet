part of utf8

// A code point's other bytes are continuations, and the next one starts straight after them.
pub proof fn is_whole(text: [u8], at: Int) {
  require is_utf8(text), starts_at(text, at)
  claim utf8_whole(text, at) and text.is_boundary(at + utf8_width(text[at]))

  utf8_chars_cut(text, at)
  utf8_rest(text[at..])
}

pub proof fn decodes_next(text: [u8], at: Int, end: Int) {
  require is_utf8(text), starts_at(text, at), at < end, text.is_boundary(end)

  spec next = at + utf8_width(text[at])
  claim next <= end
    and text.is_boundary(next)
    and utf8_chars(text[at..end]) == [point_at(text, at)] + utf8_chars(text[next..end])

  is_whole(text, at)
  prove next <= end
  prove text[at..end][next - at..] == text[next..end]
}

pub proof fn has_no_overlong_lead(text: [u8], at: Int) {
  require is_utf8(text)
  claim byte_at(text, at) != 0xc0

  if starts_at(text, at) { is_whole(text, at) }
}

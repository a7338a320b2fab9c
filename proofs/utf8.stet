part of utf8

pub proof fn starts_on_a_boundary(text: [u8]) {
  require is_utf8(text)
  claim text.is_boundary(0)
}

// A code point's other bytes are continuations, and the next one starts straight after them.
pub proof fn is_whole(text: [u8], at: Int) {
  require is_utf8(text), starts_at(text, at)
  claim utf8_whole(text, at) and text.is_boundary(at + utf8_width(text[at]))
}

pub proof fn has_no_overlong_lead(text: [u8], at: Int) {
  require is_utf8(text)
  claim byte_at(text, at) != 0xc0
}

pub proof fn part_has_same_point(text: [u8], part: [u8], offset: Int, at: Int) {
  require is_utf8(part), appears_at(text, part, offset), 0 <= at < part.size
  claim text[offset + at] == part[at]
  claim if starts_at(part, at) { point_at(text, offset + at) == point_at(part, at) }
}

pub proof fn point_is_decoded(text: [u8], at: Int) {
  require is_utf8(text), starts_at(text, at)
  claim utf8_chars(text).has(point_at(text, at))

  utf8_chars_cut(text, at)
}

// This is a lemma so that `code_point_at` needs no `require`, which would be tested on each call.
pub proof fn is_decoded(text: Str, at: Size) {
  require starts_at(text, at), text.size <= Size.max_items()
  claim utf8_whole(text, at)
  claim code_point_at(text, at) returns _ and code_point_at(text, at) == point_at(text, at)

  is_whole(text, at)
}

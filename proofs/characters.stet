part of characters

spec fn is_unusual_at(text: [u8], ascii: ByteSet, at: Int) -> Bool {
  starts_at(text, at) and (text[at] >= 0x80 or ascii.has(text[at]))
}

pub proof fn usual_is_ascii(text: Str, ascii: ByteSet, first: Int, end: Int) {
  require text.is_boundary(first), end <= text.size
  require every i in first..end { not is_unusual_at(text, ascii, i) }
  decreases text.size - first
  claim every i in first..end { text[i] < 0x80 and not ascii.has(text[i]) }

  if first < end { usual_is_ascii(text, ascii, first + 1, end) }
}

pub proof fn simple_character_starts(text: [u8], earliest: Int, at: Int) {
  require is_utf8(text),
    is_simple(text),
    is_simple_edge(text, earliest),
    earliest <= at,
    text.is_boundary(at)
  claim character_start(text, earliest, at) == at - Int(is_sure_join(text, at))
  claim is_simple_edge(text, at - Int(is_sure_join(text, at)))
}

pub proof fn simple_character_ends(text: Str, start: Int) {
  require is_simple(text), is_simple_edge(text, start), start < text.size

  spec last = start + Int(is_sure_join(text, start + 1))
  spec end = last + utf8_width(text[last])
  claim character_end(text, start) == end and is_simple_edge(text, end)
  claim every i in last + 1..end { is_continuation_byte(text, i) }

  utf8.is_whole(text, start)
}

pub proof fn simple_text_is_parted(text: [u8], earliest: Int, at: Int) {
  require is_utf8(text), is_simple(text), 0 <= earliest <= at, text.is_boundary(at)
  require byte_at(text, at) != first_mark_byte
  claim is_parted(text, earliest, at)
}

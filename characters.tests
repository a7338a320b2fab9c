test "an edge that's settled without Unicode's tables is one that they give too" {
  // What comes before a pair can matter too, as a joiner does between two emoji.
  context = each("", "©\u{200d}", "\u{600}", "क\u{94d}")
  for code in 0..0x2_0000 {
    if code >= 0x2100 and not is_solitary(code) { continue }

    c = try Char.of(u32(code))
    for (left, right) in [(c, c), (c, 'a'), ('a', c), ('\r', c), (c, '\n'), (c, '©'), ('©', c)] {
      text = "{context}{left}{right}"
      at = text.size - right.utf8_size()
      if has_sure_edge(text, at) { expect unicode.graphemes(text).last() == "{right}" }
    }
  }
}

test "Tongan letters and curly quotes don't need Unicode's tables" {
  expect has_sure_edge("aʻ", 1) and has_sure_edge("ʻā", 2) and has_sure_edge("’a", 3)
  expect has_sure_edge("€5", 3) and has_sure_edge(" 😀", 1)
}

test "a sure edge after a line feed or a mark is one that Unicode's tables give too" {
  before = each("\n", "a\u{304}", "©\u{200d}\u{300}", "क\u{94d}\u{33f}")
  for code in 0..0x2_0000 {
    if code >= 0x2100 and not is_solitary(code) { continue }

    c = try Char.of(u32(code))
    text = "{before}{c}"
    expect has_sure_edge(text, before.size) == (before == "\n" or is_solitary(code))
    if has_sure_edge(text, before.size) { expect unicode.graphemes(text).last() == "{c}" }
  }
}

test "ASCII is joined to ASCII or to a mark just when Unicode's tables join them" {
  for left in 0..0x80 {
    for right in 0..0x340 {
      if 0x80 <= right < 0x300 { continue }

      text = "{Char(u8(left))}{try Char.of(u32(right))}a"
      expect unicode.grapheme_count(text) == (if has_sure_join(text, 1) { 2 } else { 3 })
    }
  }
}

// The tests above stop there.
test "no code point from U+20000 on is taken to stand alone" {
  for code in 0x2_0000..0x11_0000 { expect not is_solitary(code) }
}

test "an edge that's settled without Unicode's tables is one that they give too" {
  // What comes before a pair can matter too, as a joiner does between two emoji.
  context = each("", "©\u{200d}", "\u{600}", "क\u{94d}")
  for code in 0..0x2_0000 {
    if code >= 0x2100 and not is_solitary(code) { continue }

    c = try Char.of(u32(code))
    for (left, right) in [(c, c), (c, 'a'), ('a', c), ('\r', c), (c, '\n'), (c, '©'), ('©', c)] {
      text = "{context}{left}{right}"
      at = text.size - right.utf8_size()
      if is_plain_edge(text, at) { expect unicode.graphemes(text).last() == "{right}" }
    }
  }
}

test "Tongan letters and curly quotes don't need Unicode's tables" {
  expect is_plain_edge("aʻ", 1) and is_plain_edge("ʻā", 2) and is_plain_edge("’a", 3)
  expect is_plain_edge("€5", 3) and is_plain_edge(" 😀", 1)
}

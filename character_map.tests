test "characters that begin alike are different keys" {
  keys = ["\u{0}", "\r", "\r\n", "a", "a\u{304}", "ā", "ā\u{301}", "\u{7ff}", "\u{800}", "😀"]
  var map = CharacterMap<Int>.new()
  for i, key in keys {
    expect map.get(key) is none
    map.add(key, i)
  }

  for i, key in keys { expect map.get(key) == i }
}

test "characters are found when there are more of them than slots" {
  keys = List.filled_by(2000, i => "{Char.of(u32(i * 7)) else panic("it's below the surrogates")}")
  var map = CharacterMap<Int>.new()
  for i, key in keys {
    expect map.get(key) is none
    map.add(key, i)
  }

  for i, key in keys { expect map.get(key) == i }
}

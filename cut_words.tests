// Each slash is a cut.
fn measured(split: Str) -> Int {
  alphabet = Alphabet.new("aé \r\n", "~")
  text = split.replace("/", "")
  measure(text, split.split('/').list(), units.measure(text, alphabet).encoding, alphabet)
}

test "a cut at a word break cuts no word" {
  expect measured(each("", "aa", "aa/ aa /aa", "a / a", "a\r\n/a")) == 0
}

test "a word counts once, however often it's cut" {
  expect measured("a/a/a") == 3 and measured("a/a/a aa a/a") == 5
}

test "a word is measured in the units of its message's encoding" {
  expect measured("é/~ a") == 3 and measured("é/~ ā") == 2 and measured("a/😀") == 3
}

test "a word runs on through a word break that's inside a character" {
  expect measured("a/a\r\naa") == 4
  expect measured("aa \u{304}/a") == 3 and measured("a/\u{600} \u{304}a") == 5
}

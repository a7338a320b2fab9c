test "a word break is on either side of a space or a line feed" {
  text = "ab" + each(" ", "\n") + "cd"
  expect [1, 2, 3, 4].map(end => last_break(text, 0, end)) == [none, 2, 3, 3]
  expect last_break(text, 2, 4) == 3 and last_break(text, 3, 4) is none
}

test "a hyphen, a full stop, a CR or another kind of space makes no word break" {
  text = "ab" + each("-", ".", "\t", "\r", "\u{a0}", "\u{200b}", "\u{2003}", "\u{2028}") + "cd"
  expect last_break(text, 0, text.size - 1) is none
}

test "a word break that's inside a character doesn't count" {
  expect last_break("a b\r\nc", 0, 4) == 2 and last_break("a b\r\nc", 0, 5) == 5
  expect last_break("ab \u{304}cd", 0, 6) == 2

  // An Arabic number sign joins what follows it.
  expect last_break("a \u{600} \u{304}cd", 0, 8) == 2
}

test "the last word break is found in any lane, but not before the start" {
  for before in [0, 1, 63, 64, 130] {
    for after in 1..=200 {
      text = "x".repeat(before) + " " + "x".repeat(after) + "x x"
      expect last_break(text, 0, before + after + 1) == before + 1
      expect last_break(text, before + 1, before + after + 1) is none
    }
  }
}

test "the next word break is found in any lane, or else the end of the text" {
  for size in 1..=200 {
    word = "x".repeat(size)
    expect next_break(" {word} x", 1) == size + 1 and next_break(" {word} x", size + 1) == size + 2
    expect next_break(word, 0) == size
  }
}

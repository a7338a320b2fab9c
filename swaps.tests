fn swapped_text(swaps: Swaps, text: Str) -> Text {
  lanes = swaps.swapped(swaps.window(text, 0))
  lanes[..text.size].filter(byte => byte != gap).utf8_lossy()
}

test "every Tongan long vowel and every quote finds a slot" {
  vowels = "aeiouAEIOU".char_list().map(vowel => "{vowel}\u{304}")
  characters = "āēīōūĀĒĪŌŪʻ‘’“”".char_list().map(c => "{c}") + vowels
  swaps = Swaps.new(characters.map(character => Swap { character, replacement: "x" }))
  for character in characters { expect swapped_text(swaps, "-{character}-") == "-x-" }
}

test "a replacement can have any size up to its character's" {
  replacement = each("", "1", "12", "123")
  swaps = Swaps.new([Swap { character: "…", replacement }])
  expect swapped_text(swaps, "…a……") == "{replacement}a{replacement}{replacement}"
}

test "no other code point is taken for a swap" {
  characters: List<Text> = ["ā", "’", "a\u{304}"]
  swaps = Swaps.new(characters.map(character => Swap { character, replacement: "" }))
  for code in 0..0x2400 {
    c = try Char.of(u32(code))
    expect (swaps.window("{c}", 0).heads != 0) == (c is 'ā' | '’')
    expect ((swaps.window("a{c}", 0).heads & 1) != 0) == (c == '\u{304}')
  }
}

test "a swap that starts in the last two lanes is left to the next window" {
  swaps = Swaps.new([Swap { character: "ā", replacement: "" }])
  for lane in 0..block_size {
    heads = swaps.window("a".repeat(lane) + "ā", 0).heads
    expect heads == (if lane < stride { u64(1) << lane } else { 0 })
  }
}

import ./settings { Capacity, Settings }

fn surveyed(text: Str) -> Survey? {
  capacity = Capacity { single: 70, multipart: 67 }
  given = Settings { alphabet: "Malo \r\né", double_cost: "[€", narrow: capacity, wide: capacity }
  alphabet = Alphabet.new(given.alphabet, given.double_cost)
  var approved = Substitutions.new(given, alphabet), scan = Scan.new(text), draft = Draft.new()
  approvals = [("ā", "aa"), ("o\u{304}", "o"), ("ʻ", ""), ("ē", "é"), ("ī", "aaa")]
  for (character, replacement) in approvals { approved.approve(character, replacement, alphabet) }

  scan.draft(approved, edit draft)
  scan.survey(alphabet, approved)
}

test "a survey measures a message with and without its swaps" {
  expect surveyed("ʻMālo\u{304} é€[") == Survey {
    as_written: Extent { encoding: :wide, units: 10, overhang: 1 },
    swapped: Extent { encoding: :narrow, units: 11, overhang: 1 },
    wide_saving: 2,
  }
}

test "a swap can write a narrow letter that isn't ASCII" {
  expect surveyed("Mēlē")?.swapped == Extent { encoding: :narrow, units: 4, overhang: 0 }
}

test "a survey deals with the characters that notices usually have" {
  expect surveyed("Mālo {each("ū", "a\u{304}", "’", "😀", "\r\n")}") is not none
}

test "a survey gives up on what may join, and on a substitution that isn't a swap" {
  expect surveyed(each("ā\u{301}", "\n\u{304}", "\u{304}", "\u{600}ā", "👍🏽", "🇹🇴", "ī", "`"))
    is none
}

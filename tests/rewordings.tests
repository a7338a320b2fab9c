// Which wording is chosen: the message as written, A (made narrow), B (made narrow and short) or C
// (made short).

import smsplan { Cost, Culprit, Load, Planner, Settings, Wording }
import ../demo/carrier
import ./shorthand { approving, one_segment, planner_with, x }

fn approving_symbols() -> Planner {
  approving([("ʻ", "'"), ("€", "EUR"), ("é", "e"), ("[", "("), ("]", ")")])
}

fn approving_wide() -> Planner { approving([("\u{200b}", ""), ("ā", "aa"), ("ʻ", "'")]) }

test "A keeps a narrow symbol whose replacement is longer" {
  expect approving_symbols().cheapest("ʻ€{x(157)}")
    == Wording { text: "'€{x(157)}", cost: one_segment(:narrow, 160), saved: 2 }
}

test "A wins a tie with B" {
  expect approving_symbols().cheapest("René ʻ[1]{x(70)}")
    == Wording { text: "René '[1]{x(70)}", cost: one_segment(:narrow, 81), saved: 1 }
}

test "B wins if it saves more than A, and makes only the shorter narrow replacements" {
  expect approving_symbols().cheapest("René ʻ[1]{x(150)}")
    == Wording { text: "René '(1){x(150)}", cost: one_segment(:narrow, 159), saved: 2 }
}

test "B can shorten a message that's already narrow" {
  expect approving_symbols().cheapest("[€]{x(156)}")
    == Wording { text: "(€){x(156)}", cost: one_segment(:narrow, 160), saved: 1 }
}

test "C shortens a message that has to stay wide, and makes only the shorter replacements" {
  expect approving_wide().cheapest("😀ʻā\u{200b}{x(66)}")
    == Wording { text: "😀ʻā{x(66)}", cost: one_segment(:wide, 70), saved: 1 }
}

test "A wins a tie with C" {
  expect approving_wide().cheapest("ʻā\u{200b}{x(68)}")
    == Wording { text: "'aa{x(68)}", cost: one_segment(:narrow, 71), saved: 1 }
}

test "C wins if it saves more than A" {
  planner = approving([("…", "..."), ("ʻ", "")])
  expect planner.cheapest("…ʻ".repeat(70))
    == Wording { text: "…".repeat(70), cost: one_segment(:wide, 70), saved: 2 }
}

test "C can replace a letter and its mark with one wide code point" {
  planner = approving([("a\u{304}", "\u{101}")])
  text = "Ma\u{304}lo{x(66)}"
  expect planner.cheapest(text)
    == Wording { text: "M\u{101}lo{x(66)}", cost: one_segment(:wide, 70), saved: 1 }

  var load = Load.new(planner)
  load.add(text)
  expect load.culprits() == [Culprit { character: "a\u{304}", messages: 1, occurrences: 1 }]
}

test "C is found when it only just saves a segment, for each kind of swap that's shorter" {
  (character, replacement) = each(("ʻ", ""), ("’", ""), ("a\u{304}", "a"), ("a\u{304}", ""))
  count = each(1, 2, 20)
  rest = "ū" + x(69 - count * replacement.size)
  planner = approving([(character, replacement)])
  expect planner.cheapest(character.repeat(count) + rest)
    == Wording { text: replacement.repeat(count) + rest, cost: one_segment(:wide, 70), saved: 1 }
  expect planner.cheapest(character.repeat(count) + rest + "x").saved == 0
}

test "a replacement that would only move a cut isn't made" {
  text = "{x(152)}€{x(152)}"
  cost = Cost { encoding: :narrow, units: 306, segments: 3 }
  expect approving([("€", "EU")]).cheapest(text) == Wording { text, cost, saved: 0 }
}

test "C still counts if A and B join two characters or can't be split" {
  settings = Settings { ..carrier.gsm(), alphabet: "Malox!" + each("", "\u{304}") }
  replacement = each("\u{304}", "a" + "\u{304}".repeat(160))
  planner = planner_with(settings, Map.of_pairs([("¯", replacement), ("!", "")]))
  expect planner.cheapest("Ma¯lo{x(65)}!")
    == Wording { text: "Ma¯lo{x(65)}", cost: one_segment(:wide, 70), saved: 1 }
}

test "C is passed over as a whole if a further approval makes it join two characters" {
  text = "a\u{200b}\u{304}!{x(67)}"
  expect approving([("!", "")]).cheapest(text).saved == 1
  expect approving([("!", ""), ("\u{200b}", "")]).cheapest(text).saved == 0
}

test "A still counts if B would save more but joins two characters" {
  settings = Settings { ..carrier.gsm(), alphabet: "ax'\n\u{304}" }
  planner = planner_with(settings, Map.of_pairs([("ʻ", "'"), ("\n", "")]))
  wording = planner.cheapest("ʻa\n\u{304}{x(157)}")
  expect wording.text == "'a\n\u{304}{x(157)}" and wording.saved == 1
}

// A wording is passed over if it's blank, can't be split or joins two characters.

import smsplan { Cost, Load, Planner, Settings, Wording }
import ../demo/carrier
import ./shorthand { approving, filler, one_segment, planner_with, x }

fn removing(characters: [Text]) -> Planner {
  planner_with(carrier.gsm(), Map.of(characters, character => (character, "")))
}

const smiles: Text = "😀".repeat(36)

test "a message whose wordings are all blank goes as written" {
  planner = removing(["😀"])
  text = each(smiles, "😀 ".repeat(24))
  cost = Cost { encoding: :wide, units: 72, segments: 2 }
  expect planner.cheapest(text) == Wording { text, cost, saved: 0 }
  expect planner.changes(text).is_empty()
}

test "a wording with just one visible character isn't blank" {
  cost = Cost { encoding: :narrow, units: 1, segments: 1 }
  expect removing(["😀"]).cheapest(smiles + "!") == Wording { text: "!", cost, saved: 1 }
}

test "A still qualifies if B and C are blank" {
  text = "~".repeat(81)
  cost = Cost { encoding: :narrow, units: 162, segments: 2 }
  expect removing(["😀", "~"]).cheapest(smiles + text) == Wording { text, cost, saved: 1 }
}

test "replacements that are made in place don't leave a message blank" {
  planner = approving([("ʻ", each("", " ", "\n"))])
  text = "ʻ".repeat(71) + each("", " ", "\r\n")
  expect planner.cheapest(text).text == text

  var load = Load.new(planner)
  load.add(text)
  expect load.saved() == 0
}

test "only spaces, line feeds and carriage returns are blank" {
  rest = each("\t", "\u{a0}", "\u{200b}", "\u{c}", " \u{304}")
  expect removing(["😀", "ʻ"]).cheapest(each(smiles, "ʻ".repeat(71)) + rest).text == rest
}

test "a message that's blank as written is accepted, and isn't made a shorter blank one" {
  planner = removing([" ", "\r\n"])
  text = each("", " ".repeat(200), "\r\n\n".repeat(60))
  expect planner.cheapest(text) == Wording { text, cost: planner.cost(text), saved: 0 }
}

test "a replacement that fits in no segment leaves the message as it was" {
  planner = approving([("ā", "a" + "\u{304}".repeat(80))])
  expect planner.cheapest("ā{filler}").text == "ā{filler}"
}

test "a substitution isn't made if it would change a character beside it" {
  (character, replacement, start) = each(
    ("\u{200b}", "", "Ma\u{200b}\u{304}lo"),  // The stray macron would make the a long.
    ("😀", "\u{304}", "Ma😀lo"),
    ("ʻ", "", "🇦ʻ🇹🇴"),  // Tonga's flag would become Austria's.
  )

  // The message is one unit too long for a segment, so dropping its "!" is enough to save one.
  planner = approving([(character, replacement), ("!", "")])
  text = start + ".".repeat(70 - start.to_utf16().size) + "!"
  expect planner.cheapest(text) == Wording { text, cost: planner.cost(text), saved: 0 }

  var load = Load.new(planner)
  load.add(text)
  expect load.with_substitutions == load.as_written and load.rewritten_messages == 0
}

test "C still qualifies if A and B join two characters or can't be split" {
  settings = Settings { ..carrier.gsm(), alphabet: "Malox!" + each("", "\u{304}") }
  replacement = each("\u{304}", "a" + "\u{304}".repeat(160))
  planner = planner_with(settings, Map.of_pairs([("¯", replacement), ("!", "")]))
  expect planner.cheapest("Ma¯lo{x(65)}!")
    == Wording { text: "Ma¯lo{x(65)}", cost: one_segment(:wide, 70), saved: 1 }
}

test "C is passed over as a whole if a further approval makes it join two characters" {
  text = "a\u{200b}\u{304}!{x(67)}"
  expect approving([("!", "")]).cheapest(text).saved == 1
  expect approving([("!", ""), ("\u{200b}", "")]).cheapest(text).saved == 0
}

test "A still qualifies if B would save more but joins two characters" {
  settings = Settings { ..carrier.gsm(), alphabet: "ax'\n\u{304}" }
  planner = planner_with(settings, Map.of_pairs([("ʻ", "'"), ("\n", "")]))
  wording = planner.cheapest("ʻa\n\u{304}{x(157)}")
  expect wording.text == "'a\n\u{304}{x(157)}" and wording.saved == 1
}

// A wording that's empty, or holds only spaces, line feeds and carriage returns, is passed over.

import smsplan { Cost, Load, Planner, Wording }
import ../demo/carrier
import ./shorthand { approving, planner_with }

fn removing(characters: [Text]) -> Planner {
  planner_with(carrier.gsm(), Map.of(characters, character => (character, "")))
}

const smiles: Text = "😀".repeat(36)

test "a message whose wordings are all blank goes as written" {
  planner = removing(["😀"])
  text = each(smiles, "😀 ".repeat(24))
  cost = Cost { encoding: :wide, units: 72, segments: 2 }
  expect planner.cheapest(text) == Wording { text, cost, saved: 0 }
  expect planner.changes(text).is_empty()
}

test "a wording with just one visible character isn't blank" {
  cost = Cost { encoding: :narrow, units: 1, segments: 1 }
  expect removing(["😀"]).cheapest(smiles + "!") == Wording { text: "!", cost, saved: 1 }
}

test "A still counts if B and C are blank" {
  text = "~".repeat(81)
  cost = Cost { encoding: :narrow, units: 162, segments: 2 }
  expect removing(["😀", "~"]).cheapest(smiles + text) == Wording { text, cost, saved: 1 }
}

test "replacements that are made in place don't leave a message blank" {
  planner = approving([("ʻ", each("", " ", "\n"))])
  text = "ʻ".repeat(71) + each("", " ", "\r\n")
  expect planner.cheapest(text).text == text

  var load = Load.new(planner)
  load.add(text)
  expect load.saved() == 0
}

test "only spaces, line feeds and carriage returns are blank" {
  rest = each("\t", "\u{a0}", "\u{200b}", "\u{c}", " \u{304}")
  expect removing(["😀", "ʻ"]).cheapest(each(smiles, "ʻ".repeat(71)) + rest).text == rest
}

test "a message that's blank as written is accepted, and isn't made a shorter blank one" {
  planner = removing([" ", "\r\n"])
  text = each("", " ".repeat(200), "\r\n\n".repeat(60))
  expect planner.cheapest(text) == Wording { text, cost: planner.cost(text), saved: 0 }
}

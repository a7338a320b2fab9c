// Which approvals are accepted, and what one covers.

import smsplan { BadSubstitution, CharacterTooLong, Cost, Culprit, Load, Totals, Wording }
import ./shorthand { approving, filler, x }

test "an approval has to name one character, and can't contradict another" {
  var planner = approving([("ā", "a")])
  planner.approve("ā", "a")
  expect planner.approve("ā", "aa") fails :has_another_replacement("ā")
  expect planner.approve("", "a") fails :not_one_character("")
  expect planner.approve("ʻa", "a") fails :not_one_character("ʻa")
  expect planner.cheapest("ā{filler}").text == "a{filler}"
}

test "a refused approval says why" {
  expect "{BadSubstitution.not_one_character("ng")}"
    == `a substitution replaces one character, and "ng" isn't one`
  expect "{BadSubstitution.has_another_replacement("ā")}" == `"ā" already has another replacement`
}

test "an approval covers only the character that it spells" {
  planner = approving([("ā", ""), ("a", ""), (".", "")])
  other = each("Ā", "a\u{304}", "ā\u{301}")
  expect planner.cheapest("ā{other}a{filler}").text == other
}

test "a letter with a combining mark can be approved" {
  expect approving([("a\u{304}", "aa")]).cheapest("Ma\u{304}lo{filler}").text == "Maalo{filler}"
}

test "two spellings of a letter are approved separately, and are separate culprits" {
  planner = approving([("\u{101}", "aa")])
  text = "M\u{101}lo Ma\u{304}lo {x(70)}"
  cost = Cost { encoding: :wide, units: 81, segments: 2 }
  expect planner.cheapest(text) == Wording { text, cost, saved: 0 }

  var load = Load.new(planner)
  load.add(text)
  expect load.culprits() == [
    Culprit { character: "a\u{304}", messages: 1, occurrences: 1 },
    Culprit { character: "\u{101}", messages: 1, occurrences: 1 },
  ]
}

test "a replacement isn't replaced in its turn" {
  rest = ".".repeat(158)  // So it takes both substitutions to fit one segment.
  expect approving([("ʻ", "'"), ("'", "")]).cheapest("ʻa'{rest}").text == "'a{rest}"
}

test "planning a message never substitutes" {
  expect approving([("ā", "a")]).plan("Mālo{filler}").segments.join("") == "Mālo{filler}"
}

test "a character that's too long is refused even if it has a replacement" {
  character = "a" + "\u{304}".repeat(70)
  planner = approving([(character, "aa")])
  text = "Malo {character}"
  expect planner.cheapest(text) fails CharacterTooLong { offset: 5, capacity: 67 }
  expect planner.changes(text) fails CharacterTooLong { offset: 5, capacity: 67 }

  var load = Load.new(planner)
  expect load.add(text) fails CharacterTooLong { offset: 5, capacity: 67 }
  expect load.as_written == Totals {} and load.with_substitutions == Totals {}
  expect load.rewritten_messages == 0 and load.culprits().is_empty()
}

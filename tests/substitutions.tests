import smsplan { BadSubstitution, Cost, Planner, Wording }
import ../demo/carrier
import ./plain
import ./samples

fn approving(pairs: [(Text, Text)]) -> Planner {
  samples.planner_with(carrier.gsm(), Map.of_pairs(pairs))
}

// Enough to take a wide message past one segment.
const filler: Text = ".".repeat(80)

test "approved substitutions are made when they save a segment" {
  planner = approving([("ā", "aa"), ("ō", "oo"), ("ʻ", "'")])
  cost = Cost { encoding: :narrow, units: 98, segments: 1 }
  expect planner.cheapest("Mālō, Nukuʻalofa{filler}")
    == Wording { text: "Maaloo, Nuku'alofa{filler}", cost, saved: 1 }
}

test "a message keeps its marks if nothing would be saved" {
  planner = approving([("ā", "a")])
  text = each("Mālo", "Mālō{filler}")
  expect planner.cheapest(text) == Wording { text, cost: planner.cost(text), saved: 0 }
}

test "planning a message never substitutes" {
  expect approving([("ā", "a")]).plan("Mālo{filler}").segments.join("") == "Mālo{filler}"
}

test "an approval covers only the character that it spells" {
  planner = approving([("ā", "a"), ("a", ""), (".", "")])
  other = each("Ā", "a\u{304}", "ā\u{301}")
  expect planner.cheapest("ā{other}a{filler}").text == "a{other}"
}

test "a letter with a combining mark can be approved" {
  expect approving([("a\u{304}", "aa")]).cheapest("Ma\u{304}lo{filler}").text == "Maalo{filler}"
}

test "a replacement isn't replaced in its turn" {
  expect approving([("ʻ", "'"), ("'", "")]).cheapest("ʻa'{filler}").text == "'a{filler}"
}

test "replacing a double-cost symbol can save a narrow segment" {
  expect approving([("[", "(")]).cheapest("[".repeat(81)).saved == 1
}

test "a replacement that fits in no segment leaves the message as it was" {
  planner = approving([("ā", "a" + "\u{304}".repeat(80))])
  expect planner.cheapest("ā{filler}").text == "ā{filler}"
}

test "an approval has to name one character, and can't contradict another" {
  var planner = approving([("ā", "a")])
  planner.approve("ā", "a")
  expect planner.approve("ā", "aa") fails :has_another_replacement("ā")
  expect planner.approve("", "a") fails :not_one_character("")
  expect planner.approve("ʻa", "a") fails :not_one_character("ʻa")
  expect planner.cheapest("ā{filler}").text == "a{filler}"
}

test "a refused approval says why" {
  expect "{BadSubstitution.not_one_character("ng")}"
    == `a substitution replaces one character, and "ng" isn't one`
  expect "{BadSubstitution.has_another_replacement("ā")}" == `"ā" already has another replacement`
}

test "the cheapest wording is the plain version's" (_run: u64) {
  settings = samples.any_settings()
  text = samples.any_message()
  approved = samples.any_approvals(text)
  planner = samples.planner_with(settings, approved)
  expected = plain.cheapest(settings, approved, text) else {
    expect planner.cheapest(text) fails _
    return
  }

  saved = (try plain.segments(settings, text)).size - (try plain.segments(settings, expected)).size
  expect planner.cheapest(text) == Wording { text: expected, cost: planner.cost(expected), saved }
}

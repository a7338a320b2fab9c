// Which wording is chosen: the message as written, A (made narrow), B (made narrow and short) or C
// (made short).

import smsplan { Cost, Culprit, Encoding, Load, Planner, Wording }
import ./plain
import ./samples { Batch }
import ./shorthand { approving, filler, one_segment, planner_with, x }

fn approving_symbols() -> Planner {
  approving([("ʻ", "'"), ("€", "EUR"), ("é", "e"), ("[", "("), ("]", ")")])
}

fn approving_wide() -> Planner { approving([("\u{200b}", ""), ("ā", "aa"), ("ʻ", "'")]) }

test "approved substitutions are made when they save a segment" {
  planner = approving([("ā", "aa"), ("ō", "oo"), ("ʻ", "'")])
  cost = Cost { encoding: :narrow, units: 98, segments: 1 }
  expect planner.cheapest("Mālō, Nukuʻalofa{filler}")
    == Wording { text: "Maaloo, Nuku'alofa{filler}", cost, saved: 1 }
}

test "a message goes as written if nothing would be saved" {
  planner = approving([("ā", "a")])
  text = each("Mālo", "Mālō{filler}")
  expect planner.cheapest(text) == Wording { text, cost: planner.cost(text), saved: 0 }
}

test "a longer replacement for a narrow symbol doesn't lose a saving" {
  text = "ʻ€" + "a".repeat(157)
  expect approving([("ʻ", "'")]).cheapest(text).cost.segments == 1
  expect approving([("ʻ", "'"), ("€", "EUR")]).cheapest(text).cost.segments == 1
}

test "a narrow letter is left alone if its replacement costs the same" {
  expect approving([("ʻ", "'"), ("é", "e")]).cheapest("ʻRené{filler}").text == "'René{filler}"
}

test "replacing a double-cost symbol can save a narrow segment" {
  expect approving([("[", "(")]).cheapest("[".repeat(81)).saved == 1
}

test "A doesn't change a narrow symbol whose replacement is longer" {
  expect approving_symbols().cheapest("ʻ€{x(157)}")
    == Wording { text: "'€{x(157)}", cost: one_segment(:narrow, 160), saved: 2 }
}

test "A wins a tie with B" {
  expect approving_symbols().cheapest("René ʻ[1]{x(70)}")
    == Wording { text: "René '[1]{x(70)}", cost: one_segment(:narrow, 81), saved: 1 }
}

test "B wins if it saves more than A, and makes only the shorter narrow replacements" {
  expect approving_symbols().cheapest("René ʻ[1]{x(150)}")
    == Wording { text: "René '(1){x(150)}", cost: one_segment(:narrow, 159), saved: 2 }
}

test "B can shorten a message that's already narrow" {
  expect approving_symbols().cheapest("[€]{x(156)}")
    == Wording { text: "(€){x(156)}", cost: one_segment(:narrow, 160), saved: 1 }
}

test "C shortens a message that has to stay wide, and makes only the shorter replacements" {
  expect approving_wide().cheapest("😀ʻā\u{200b}{x(66)}")
    == Wording { text: "😀ʻā{x(66)}", cost: one_segment(:wide, 70), saved: 1 }
}

test "A wins a tie with C" {
  expect approving_wide().cheapest("ʻā\u{200b}{x(68)}")
    == Wording { text: "'aa{x(68)}", cost: one_segment(:narrow, 71), saved: 1 }
}

test "C wins if it saves more than A" {
  planner = approving([("…", "..."), ("ʻ", "")])
  expect planner.cheapest("…ʻ".repeat(70))
    == Wording { text: "…".repeat(70), cost: one_segment(:wide, 70), saved: 2 }
}

test "C can replace a letter and its mark with one wide code point" {
  planner = approving([("a\u{304}", "\u{101}")])
  text = "Ma\u{304}lo{x(66)}"
  expect planner.cheapest(text)
    == Wording { text: "M\u{101}lo{x(66)}", cost: one_segment(:wide, 70), saved: 1 }

  var load = Load.new(planner)
  load.add(text)
  expect load.culprits() == [Culprit { character: "a\u{304}", messages: 1, occurrences: 1 }]
}

test "C is found when it only just saves a segment, for each kind of swap that's shorter" {
  (character, replacement) = each(("ʻ", ""), ("’", ""), ("a\u{304}", "a"), ("a\u{304}", ""))
  count = each(1, 2, 20)
  rest = "ū" + x(69 - count * replacement.size)
  planner = approving([(character, replacement)])
  expect planner.cheapest(character.repeat(count) + rest)
    == Wording { text: replacement.repeat(count) + rest, cost: one_segment(:wide, 70), saved: 1 }
  expect planner.cheapest(character.repeat(count) + rest + "x").saved == 0
}

test "a replacement that would only move a cut isn't made" {
  text = "{x(152)}€{x(152)}"
  cost = Cost { encoding: :narrow, units: 306, segments: 3 }
  expect approving([("€", "EU")]).cheapest(text) == Wording { text, cost, saved: 0 }
}

test "approving a narrow character's replacement does nothing unless it's shorter" (_run: u64) {
  Batch { settings, approved, texts } = samples.any_close_batch()
  var useful = copy approved
  useful.retain((character, replacement) => {
    not plain.fits_narrow(settings, character) or Encoding.all.any(chosen => {
      plain.units(settings, chosen, replacement) < plain.units(settings, chosen, character)
    })
  })

  (fewer, all) = (planner_with(settings, useful), planner_with(settings, approved))
  for text in texts {
    expected = fewer.cheapest(text) catch _ { continue }
    expect all.cheapest(text) == expected
  }
}

test "approvals of narrow characters never lose what making a message narrow saved" (_run: u64) {
  Batch { settings, approved, texts } = samples.any_close_batch()
  var wide = copy approved
  wide.retain((character, _) => not plain.fits_narrow(settings, character))

  (fewer, all) = (planner_with(settings, wide), planner_with(settings, approved))
  for text in texts {
    before = fewer.cheapest(text).cost catch _ { continue }
    if before.encoding is :narrow { expect all.cheapest(text).cost.segments <= before.segments }
  }
}

// `cheapest` gives the right text whichever path a message takes. Most of these compare it with the
// plain version.

import smsplan { Capacity, Cost, Settings, Wording }
import unicode
import ../bench/workload
import ../demo/carrier
import ./plain
import ./samples { Batch, Kind }
import ./shorthand { approving, filler, planner_with }

fn expect_plain_cheapest(settings: Settings, approved: Map<Text, Text>, texts: [Text]) {
  planner = planner_with(settings, approved)
  for text in texts {
    expected = plain.cheapest(settings, approved, text) else {
      expect planner.cheapest(text) fails _
      continue
    }

    saved = plain.segment_count(settings, text) - plain.segment_count(settings, expected)
    wording = planner.cheapest(text)
    expect wording == Wording { text: expected, cost: planner.cost(expected), saved }
    expect wording.saved == planner.cost(text).segments - wording.cost.segments
  }
}

test "the cheapest wording is the plain version's" (_run: u64) {
  kind = each(Kind.all)
  Batch { settings, approved, texts } = samples.any_batch(kind, long_messages: 1)
  expect_plain_cheapest(settings, approved, texts)
}

test "the cheapest wording is the plain version's when some approvals find no slot" (_run: u64) {
  approved = samples.any_crowded_approvals()
  expect_plain_cheapest(carrier.gsm(), approved, [approved.keys().join("") + filler])
}

test "the benchmark's notices have the plain version's cheapest wordings" {
  expect_plain_cheapest(carrier.gsm(), Map.of_pairs(workload.approvals()), workload.notices(200, 2))
}

test "a character is replaced or left alone wherever it is, in a message of any size" {
  approved = Map<Text, Text>.of_pairs([("ā", "aa"), ("ʻ", ""), ("’", "'"), ("o\u{304}", "oo")])
  piece = each("ā", "ʻ’", "o\u{304}o\u{304}", "u\u{304}ʻ", "😀ʻ", "€ā", "ʻ\u{301}", "’\u{301}")
  texts = [0, 55, 117, 735].flat_map(least => {
    List.filled_by(12, more => ".".repeat(least + more) + piece + ".".repeat(80 * (more % 2)))
  })

  expect_plain_cheapest(carrier.gsm(), approved, texts + texts.map(text => text + "."))
}

test "hundreds of substitutions can be approved" {
  letters = List.filled_by(300, i => "{Char.of(u32(0x100 + i)) else panic("it's a Latin letter")}")
  approved = Map.of(letters, letter => (letter, "{letter[1] % 10}"))
  expect_plain_cheapest(carrier.gsm(), approved, letters.map(letter => letter + filler))
}

test "approved characters that want the same slot are all replaced" {
  planner = approving([("→", ">"), ("−", "-"), ("‒", "--")])
  (text, expected) = each(("→", ">"), ("−", "-"), ("‒", "--"), ("‒−→", "--->"))
  wording = planner.cheapest(text + filler)
  expect wording.text == expected + filler and wording.saved == 1
}

test "a replacement that makes a CR LF is counted as part of that character" {
  settings = Settings {
    ..carrier.gsm(),
    narrow: Capacity { single: 3, multipart: 3 },
    wide: Capacity { single: 2, multipart: 2 },
  }

  planner = planner_with(settings, Map.of_pairs([("ā", "\r")]))
  cost = Cost { encoding: :narrow, units: 18, segments: 7 }
  expect planner.cheapest("aaā\naa".repeat(3))
    == Wording { text: "aa\r\naa".repeat(3), cost, saved: 2 }
}

test "every short message, repeated, has the plain version's wording in tiny segments" {
  approved = Map<Text, Text>.of_pairs([("ā", each("", "\r", "\n"))])
  settings = samples.tiny_settings(each(3..=5), each("", "\r\n"))
  texts = samples.every_message(["aa", "ā", "\r", "\n"], 4).map(text => text.repeat(3))
  expect_plain_cheapest(settings, approved, texts)
}

// A CR and an LF may meet, so line ends are left out.
fn characters_shown(text: Str) -> List<Text> {
  unicode.graphemes(text).map(each => copy each).filter(each => not "\r\n".contains(each))
}

fn expect_unapproved_characters_shown(approved: Map<Text, Text>, text: Str, sent: Str) {
  unapproved = characters_shown(text).filter(each => not approved.has(each))
  var found = 0
  for character in characters_shown(sent) {
    if unapproved.get(found) == character { found += 1 }
  }

  expect unapproved[found..].is_empty()
}

test "a phone still shows each character that wasn't approved, in order" (_run: u64) {
  text = samples.any_message()
  approved = samples.any_approvals(text)
  wording = planner_with(samples.any_settings(), approved).cheapest(text) catch _ { return }
  expect_unapproved_characters_shown(approved, text, wording.text)
}

test "a replacement between any two kinds of character is made just when it joins neither" {
  replacement = each("", "a", "\n", "\u{304}", "\u{600}", "🇹", "😀", "\u{1161}")
  approved = Map<Text, Text>.of_pairs([("\u{200b}", replacement), (".", "")])
  sides: List<Text> = [
    "",
    "a",
    "\r",
    "\n",
    "\u{200b}",
    "\u{304}",
    "\u{600}",
    "🇹",
    "🇹🇴",
    "😀\u{200d}",
    "\u{1100}",
    "क\u{94d}",
  ]
  texts = sides.flat_map(left => sides.map(right => "{left}\u{200b}{right}{filler}"))

  planner = planner_with(carrier.gsm(), approved)
  for text in texts {
    expect_unapproved_characters_shown(approved, text, planner.cheapest(text).text)
  }

  expect_plain_cheapest(carrier.gsm(), approved, texts)
}

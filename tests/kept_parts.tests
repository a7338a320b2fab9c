// Wordings that keep parts of a message, and the lists of their changes.

import smsplan {
  BadPart, Capacity, Change, CharacterTooLong, Cost, Culprit, KeptWording, Load, Part, Planner,
  Settings, Totals,
}
import unicode
import ../bench/workload
import ../demo/carrier
import ./plain
import ./samples { Batch, Kind }
import ./shorthand { approving, one_segment, planner_with, x }

fn planner() -> Planner {
  approving([
    ("ʻ", "'"),
    ("ā", "aa"),
    ("a\u{304}", "aa"),
    ("~", "-"),
    ("[", "("),
    ("]", ")"),
    ("\u{200b}", ""),
  ])
}

fn part(start: Int, end: Int) -> Part { Part { start, end } }

fn still_wide(text: Str, units: Size, segments: Size, price: Int) -> KeptWording {
  KeptWording { text, cost: Cost { encoding: :wide, units, segments }, saved: 0, price }
}

test "a kept wide name leaves its message as written, at a price" {
  text = "Sālote ʻoku {x(130)}"
  expect planner().cheapest_keeping(text, [part(0, 7)]) == still_wide(text, 142, 3, 2)
  expect planner().cheapest_keeping(text, []) == KeptWording {
    text: "Saalote 'oku {x(130)}",
    cost: one_segment(:narrow, 143),
    saved: 2,
    price: 0,
  }
}

test "a kept narrow name costs nothing" {
  expect planner().cheapest_keeping("Sione ʻoku mālie {x(130)}", [part(0, 5)]) == KeptWording {
    text: "Sione 'oku maalie {x(130)}",
    cost: one_segment(:narrow, 148),
    saved: 2,
    price: 0,
  }
}

test "a kept link keeps its double-cost symbol" {
  text = "ʻ[1] t.to/~a {x(146)}"
  expect planner().cheapest_keeping(text, [part(6, 13)]) == KeptWording {
    text: "'(1) t.to/~a {x(146)}",
    cost: one_segment(:narrow, 160),
    saved: 2,
    price: 0,
  }

  expect planner().cheapest_keeping(text, []).text == "'(1) t.to/-a {x(146)}"
}

test "C may still save a segment when a wide character is kept" {
  expect planner().cheapest_keeping("Sālote\u{200b}ʻ{x(63)}", [part(0, 7)])
    == KeptWording { text: "Sāloteʻ{x(63)}", cost: one_segment(:wide, 70), saved: 1, price: 0 }
}

test "a load totals the wordings that would be sent, and their prices" {
  var load = Load.new(planner())
  load.add_keeping("Sālote ʻoku {x(130)}", [part(0, 7)])
  load.add_keeping("Sione ʻoku mālie {x(130)}", [part(0, 5)])
  load.add_keeping("ʻ[1] t.to/~a {x(146)}", [part(6, 13)])
  load.add_keeping("Sālote\u{200b}ʻ{x(63)}", [part(0, 7)])

  expect load.as_written == Totals { narrow_messages: 0, wide_messages: 4, segments: 11 }
  expect load.with_substitutions == Totals { narrow_messages: 2, wide_messages: 2, segments: 6 }
  expect load.rewritten_messages == 3 and load.saved() == 5
  expect load.price() == 2 and load.priced_messages == 1
  expect load.culprits().map(culprit => (culprit.character, culprit.messages))
    == [("ʻ", 4), ("ā", 3), ("\u{200b}", 1)]
}

test "a character is kept whole if any of its bytes is in a part" {
  text = "Sa\u{304}lote {x(70)}"
  expect planner().cheapest_keeping(text, [each(part(0, 2), part(3, 4))])
    == still_wide(text, 78, 2, 1)
  expect planner().cheapest_keeping(text, [part(2, 2), part(4, 8), part(5, 9), part(0, 1)])
    == KeptWording { text: "Saalote {x(70)}", cost: one_segment(:narrow, 78), saved: 1, price: 0 }
}

test "a part has to lie in its message" {
  text = "Sa\u{304}lote {x(70)}"
  expect planner().cheapest_keeping(text, [part(0, 79)]).text == text
  expect planner().cheapest_keeping(text, [part(0, 1), part(5, 80), part(3, 2)]) fails BadPart {
    place: 1,
  }
}

test "a load that refuses a part is left as it was" {
  text = "Sa\u{304}lote {x(70)}"
  var load = Load.new(planner())
  load.add_keeping(text, [part(0, 79)])
  expect load.add_keeping(text, [part(0, 1), part(5, 80), part(3, 2)]) fails BadPart { place: 1 }

  totals = Totals { narrow_messages: 0, wide_messages: 1, segments: 2 }
  expect load.as_written == totals and load.with_substitutions == totals
  expect load.rewritten_messages == 0 and load.price() == 1 and load.priced_messages == 1
  expect load.culprits() == [Culprit { character: "a\u{304}", messages: 1, occurrences: 1 }]
}

test "the price is negative where keeping helps" {
  text = "a\u{200b}\u{304}\u{200b}{x(67)}"
  expect planner().cheapest_keeping(text, [part(1, 4)]) == KeptWording {
    text: "a\u{200b}\u{304}{x(67)}",
    cost: one_segment(:wide, 70),
    saved: 1,
    price: -1,
  }

  expect planner().cheapest_keeping(text, []) == still_wide(text, 71, 2, 0)

  var load = Load.new(planner())
  load.add_keeping(text, [part(1, 4)])
  expect load.saved() == 1 and load.price() == -1 and load.priced_messages == 0
}

test "a kept part that stops a wording from being blank has a negative price" {
  cost = Cost { encoding: :wide, units: 2, segments: 1 }
  expect approving([("😀", "")]).cheapest_keeping("😀".repeat(36), [part(0, 4)])
    == KeptWording { text: "😀", cost, saved: 1, price: -1 }
}

test "a bad part is refused before a character that's too long" {
  text = "a" + "\u{304}".repeat(80)
  expect planner().cheapest_keeping(text, [part(-1, 0)]) fails BadPart { place: 0 }
  var load = Load.new(planner())
  expect load.add_keeping(text, [part(-1, 0)]) fails BadPart { place: 0 }
  expect planner().cheapest_keeping(text, [part(0, 1)]) fails CharacterTooLong {
    offset: 0,
    capacity: 67,
  }
}

test "a kept character is still replaced elsewhere in the message" {
  expect planner().cheapest_keeping("~~~{x(156)}", [part(1, 2)]).text == "-~-{x(156)}"
}

fn change(offset: Size, character: Str, replacement: Str) -> Change {
  Change { offset, character, replacement }
}

test "a wording's changes are listed in order, at their offsets in the message as written" {
  planner = planner()
  expect planner.changes("Sālote ʻoku {x(130)}") == [change(1, "ā", "aa"), change(8, "ʻ", "'")]
  expect planner.changes("Sione ʻoku mālie {x(130)}", [part(0, 5)])
    == [change(6, "ʻ", "'"), change(13, "ā", "aa")]
  expect planner.changes("ʻ[1] t.to/~a {x(146)}", [part(6, 13)])
    == [change(0, "ʻ", "'"), change(2, "[", "("), change(4, "]", ")")]
  expect planner.changes("Sālote\u{200b}ʻ{x(63)}", [part(0, 7)]) == [change(7, "\u{200b}", "")]
  expect planner.changes("Sa\u{304}lote {x(70)}", [part(2, 2), part(4, 8), part(5, 9), part(0, 1)])
    == [change(1, "a\u{304}", "aa")]
  expect planner.changes("a\u{200b}\u{304}\u{200b}{x(67)}", [part(1, 4)])
    == [change(6, "\u{200b}", "")]
}

test "a message that goes as written has no changes" {
  expect planner().changes("Sālote ʻoku {x(130)}", [part(0, 7)]).is_empty()
  expect planner().changes(each("", "Sālote ʻoku", "a\u{200b}\u{304}\u{200b}{x(67)}")).is_empty()
}

test "a message that's refused has no list of changes" {
  text = "a" + "\u{304}".repeat(80)
  expect planner().changes(text, [part(0, 0), part(1, 0)]) fails BadPart { place: 1 }
  expect planner().changes(text) fails CharacterTooLong { offset: 0, capacity: 67 }
}

test "a kept CR and a kept LF may meet" {
  planner = approving([("\u{200b}", "")])
  text = "ā\r\u{200b}\n{x(67)}"
  parts = [part(2, 3), part(6, 7)]
  expect planner.cheapest_keeping(text, parts)
    == KeptWording { text: "ā\r\n{x(67)}", cost: one_segment(:wide, 70), saved: 1, price: 0 }
  expect planner.changes(text, parts) == [change(3, "\u{200b}", "")]
}

test "a kept link goes out unchanged, and whole if its wording is split between words" {
  planner = approving([("ʻ", "'"), ("~", "-")])
  text = "ʻ{x(147)} t.to/~a {x(20)}"
  link = part(150, 157)
  wording = planner.cheapest_keeping(text, [link])
  cost = Cost { encoding: :narrow, units: 178, segments: 2 }
  expect wording == KeptWording { text: "'{x(147)} t.to/~a {x(20)}", cost, saved: 1, price: 0 }
  expect planner.changes(text, [link]) == [change(0, "ʻ", "'")]
  expect planner.plan_between_words(wording.text).segments == ["'{x(147)} ", "t.to/~a {x(20)}"]
}

// Returns what the changes make of the text. Each has to be of a whole character that's approved
// and isn't kept, and they have to be in order.
fn changed(approved: Map<Text, Text>, text: Str, parts: [Part], changes: [Change]) -> Text {
  var out = "", offset = 0, made = 0
  for character in unicode.graphemes(text) {
    if changes.get(made) is some(change) and change.offset == offset {
      expect change.character == character and approved.get(character) == change.replacement
      for at in offset..offset + character.size {
        expect not parts.any(part => part.start <= at < part.end)
      }

      out.add(change.replacement)
      made += 1
    } else {
      out.add(character)
    }

    offset += character.size
  }

  expect made == changes.size
  out
}

fn expect_plain_keeping(
  settings: Settings,
  approved: Map<Text, Text>,
  planner: Planner,
  text: Str,
  parts: [Part],
) {
  unkept = plain.cheapest(settings, approved, text) else {
    expect planner.cheapest_keeping(text, parts) fails CharacterTooLong { .. }
    return
  }

  expected = plain.cheapest(settings, approved, text, parts) else panic("it was accepted")
  segments = plain.segment_count(settings, expected)
  wording = planner.cheapest_keeping(text, parts)
  expect wording == KeptWording {
    text: expected,
    cost: planner.cost(expected),
    saved: plain.segment_count(settings, text) - segments,
    price: segments - plain.segment_count(settings, unkept),
  }

  expect changed(approved, text, parts, planner.changes(text, parts)) == expected
  expect changed(approved, text, [], planner.changes(text)) == unkept
  expect planner.changes(text, parts).is_empty() == (expected == text)
  for kept in parts {
    expect wording.text.bytes.contains(text.bytes[kept.start..kept.end])
  }
}

test "the wording that keeps some parts is the plain version's, and its changes give it" (
  _run: u64,
) {
  kind = each(Kind.all)
  Batch { settings, approved, texts } = samples.any_batch(kind, long_messages: 1)
  planner = planner_with(settings, approved)
  for text in texts {
    expect_plain_keeping(settings, approved, planner, text, samples.any_parts(text))
  }
}

test "the benchmark's notices have the plain version's wordings when their names are kept" {
  approved = Map<Text, Text>.of_pairs(workload.approvals() + [(each("\u{200b}", "ū"), "")])
  planner = planner_with(carrier.gsm(), approved)
  for text in workload.notices(60, 5) {
    expect_plain_keeping(carrier.gsm(), approved, planner, text, [workload.name_in(text)])
  }
}

test "the wording that keeps one part is the plain version's, wherever the part starts and ends" {
  approved =
    Map<Text, Text>.of_pairs([("ā", "aa"), ("’", each("'", "")), ("o\u{304}", each("oo", "o"))])
  settings = Settings { ..carrier.gsm(), wide: Capacity { single: each(8, 9), multipart: 8 } }
  planner = planner_with(settings, approved)
  text = "aā’é€o\u{304}\r\no"
  for start in 0..=text.size {
    for end in start..=text.size {
      expect_plain_keeping(settings, approved, planner, text, [part(start, end)])
    }
  }
}

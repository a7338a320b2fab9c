// Wordings that keep parts of a message. The numbered cases are the ticket's.

import sim
import smsplan { BadPart, CharacterTooLong, Cost, Encoding, KeptWording, Part, Planner, Settings }
import ../demo/carrier
import ./plain
import ./samples

fn planner() -> Planner {
  samples.planner_with(
    carrier.gsm(),
    Map.of_pairs([
      ("ʻ", "'"),
      ("ā", "aa"),
      ("a\u{304}", "aa"),
      ("~", "-"),
      ("[", "("),
      ("]", ")"),
      ("\u{200b}", ""),
    ]),
  )
}

fn x(count: Size) -> Text { "x".repeat(count) }

fn part(start: Int, end: Int) -> Part { Part { start, end } }

fn one_segment(text: Str, encoding: Encoding, units: Size, saved: Size, price: Int) -> KeptWording {
  KeptWording { text, cost: Cost { encoding, units, segments: 1 }, saved, price }
}

fn still_wide(text: Str, units: Size, segments: Size, price: Int) -> KeptWording {
  KeptWording { text, cost: Cost { encoding: :wide, units, segments }, saved: 0, price }
}

test "1: a kept wide name leaves its message as written, at a price" {
  text = "Sālote ʻoku {x(130)}"
  expect planner().cheapest_keeping(text, [part(0, 7)]) == still_wide(text, 142, 3, 2)
  expect planner().cheapest_keeping(text, [])
    == one_segment("Saalote 'oku {x(130)}", :narrow, 143, 2, 0)
}

test "2: a kept narrow name costs nothing" {
  expect planner().cheapest_keeping("Sione ʻoku mālie {x(130)}", [part(0, 5)])
    == one_segment("Sione 'oku maalie {x(130)}", :narrow, 148, 2, 0)
}

test "3: a kept link keeps its double-cost symbol" {
  text = "ʻ[1] t.to/~a {x(146)}"
  expect planner().cheapest_keeping(text, [part(6, 13)])
    == one_segment("'(1) t.to/~a {x(146)}", :narrow, 160, 2, 0)
  expect planner().cheapest_keeping(text, []).text == "'(1) t.to/-a {x(146)}"
}

test "4: C may still save a segment when a wide character is kept" {
  expect planner().cheapest_keeping("Sālote\u{200b}ʻ{x(63)}", [part(0, 7)])
    == one_segment("Sāloteʻ{x(63)}", :wide, 70, 1, 0)
}

test "6: a character is kept whole if any of its bytes is in a part" {
  text = "Sa\u{304}lote {x(70)}"
  expect planner().cheapest_keeping(text, [each(part(0, 2), part(3, 4))])
    == still_wide(text, 78, 2, 1)
  expect planner().cheapest_keeping(text, [part(2, 2), part(4, 8), part(5, 9), part(0, 1)])
    == one_segment("Saalote {x(70)}", :narrow, 78, 1, 0)
}

test "7: a part has to lie in its message" {
  text = "Sa\u{304}lote {x(70)}"
  expect planner().cheapest_keeping(text, [part(0, 79)]).text == text
  expect planner().cheapest_keeping(text, [part(0, 1), part(5, 80), part(3, 2)]) fails BadPart {
    place: 1,
  }
}

test "8: the price is negative where keeping helps" {
  text = "a\u{200b}\u{304}\u{200b}{x(67)}"
  expect planner().cheapest_keeping(text, [part(1, 4)])
    == one_segment("a\u{200b}\u{304}{x(67)}", :wide, 70, 1, -1)
  expect planner().cheapest_keeping(text, []) == still_wide(text, 71, 2, 0)
}

test "a bad part is refused before a character that's too long" {
  text = "a" + "\u{304}".repeat(80)
  expect planner().cheapest_keeping(text, [part(-1, 0)]) fails BadPart { place: 0 }
  expect planner().cheapest_keeping(text, [part(0, 1)]) fails CharacterTooLong {
    offset: 0,
    capacity: 67,
  }
}

test "a kept character is still replaced elsewhere in the message" {
  expect planner().cheapest_keeping("~~~{x(156)}", [part(1, 2)]).text == "-~-{x(156)}"
}

fn plain_count(settings: Settings, text: Str) -> Size {
  (plain.segments(settings, text) else panic("it was accepted")).size
}

fn expect_plain_wording(
  settings: Settings,
  approved: Map<Text, Text>,
  planner: Planner,
  text: Str,
  parts: [Part],
) {
  unkept = plain.cheapest(settings, approved, text) else {
    expect planner.cheapest_keeping(text, parts) fails CharacterTooLong { .. }
    return
  }

  expected = plain.cheapest(settings, approved, text, parts) else panic("it was accepted")
  segments = plain_count(settings, expected)
  wording = planner.cheapest_keeping(text, parts)
  expect wording == KeptWording {
    text: expected,
    cost: planner.cost(expected),
    saved: plain_count(settings, text) - segments,
    price: segments - plain_count(settings, unkept),
  }

  for kept in parts {
    expect wording.text.bytes.contains(text.bytes[kept.start..kept.end])
  }
}

fn expect_plain_wordings(settings: Settings, approved: Map<Text, Text>, texts: [Text]) {
  planner = samples.planner_with(settings, approved)
  for text in texts {
    expect_plain_wording(settings, approved, planner, text, samples.any_parts(text))
  }
}

test "the wording that keeps some parts is the plain version's" (_run: u64) {
  text = samples.any_message()
  expect_plain_wordings(samples.any_settings(), samples.any_approvals(text), [text])
}

test "so is that of an everyday notice" (_run: u64) {
  expect_plain_wordings(samples.any_settings(), samples.any_notice_approvals(), [
    samples.any_notice(),
  ])
}

test "so is that of a message whose wordings come close" (_run: u64) {
  contest = samples.any_contest()
  expect_plain_wordings(contest.settings, contest.approved, contest.texts)
}

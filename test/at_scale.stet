// Runs a built program on a notice to everyone in Tonga, and on very long messages.

import random
import smsplan { Culprit, Load, Part, Planner }
import unicode
import ../bench/workload
import ../demo/carrier
import ../demo/notices
import ../tests/plain
import ../tests/shorthand { approving, planner_with, x }

const subscribers = 100_000

fn main() {
  check_bulk_notice()
  check_send(Map.of_pairs(workload.approvals()), workload.notices(20_000, 4))
  check_jumbles()
  check_names_kept()
  check_many_parts()
  check_long_splits()
  check_long_cut_lengths()
  check_long_blanks()

  // Finding where one of these starts can mean reading back over all those before it.
  for (character, per_segment) in [("🇹🇴", 16), ("a\u{304}", 33), ("क\u{94d}षि", 16)] {
    var load = Load.new(Planner.new(carrier.gsm()))
    load.add(character.repeat(1_000_000))
    if load.as_written.segments != 1_000_000.ceil_div(per_segment) { panic("wrong segments") }
    if load.culprits().map(culprit => culprit.occurrences) != [1_000_000] {
      panic("wrong culprits")
    }
  }
}

fn check_bulk_notice() {
  approved = Map<Text, Text>.of_pairs([("ʻ", "'"), ("ā", "aa"), ("ō", "oo"), ("o\u{304}", "oo")])
  texts = List.filled_by(subscribers, subscriber => match subscriber % 3 {
    0 => notices.english(subscriber).repeat(1 + subscriber % 2)
    1 => notices.tongan(subscriber)
    else => unicode.nfd(notices.tongan(subscriber))
  })

  check_send(approved, texts)
}

// The other tests run vector code a lane at a time. This puts each kind of character in every lane
// of the real instructions.
fn check_jumbles() {
  approved = Map<Text, Text>.of_pairs([("ʻ", ""), ("ā", "à"), ("…", "..."), ("o\u{304}", "o")])
  pieces: List<Text> = ["ʻ", "ā", "…", "o\u{304}", "ū", "u\u{304}", "€", "[", "😀", "\r\n", "🏽"]
  var rng = random.new(5)
  texts = List.filled_by(10_000, _ => {
    palette = List.filled_by(3, _ => pieces[rng.below(pieces.size)])
    rarity = 2 + rng.below(30)
    var text = ""
    for _ in 0..rng.below(500) {
      text.add(if rng.below(rarity) == 0 { palette[rng.below(3)][..] } else { "o" })
    }

    text
  })

  check_send(approved, texts)
  check_send(approved, texts[..5_000].map(text => text.replace("oooo", "oo o")))

  // With these too, wording B differs from A.
  var more = copy approved
  for (character, replacement) in [("[", "("), ("€", "EUR"), ("\r\n", "\n")] {
    more[character] = replacement
  }

  check_send(more, texts[..2_000])
}

// With ū removed, wording C sometimes wins.
fn check_names_kept() {
  approved = Map<Text, Text>.of_pairs(workload.approvals() + [("ū", "")])
  planner = planner_with(carrier.gsm(), approved)
  var load = Load.new(planner), unkept = Load.new(planner), price = 0
  for text in workload.notices(5_000, 6) {
    name = workload.name_in(text)
    wording = planner.cheapest_keeping(text, [name])
    if plain.cheapest(carrier.gsm(), approved, text, [name]) != wording.text {
      panic("a wording isn't the plain version's")
    }

    if not wording.text.contains(text[name.start..name.end]) { panic("a name was respelled") }

    load.add_keeping(text, [name])
    unkept.add(text)
    price += wording.price
  }

  if load.price() != price or load.saved() + price != unkept.saved() { panic("wrong price") }
}

// Keeps the first ~ of each pair, with the parts out of order, and then nearly everything, with
// each part over most of the others.
fn check_many_parts() {
  count = 100_000
  planner = approving([("~", "-"), ("ʻ", "'")])
  text = "~ʻ~ ".repeat(count)
  var apart = List.filled_by(count, i => Part { start: 5 * i, end: 5 * i + 1 }), rng = random.new(7)
  rng.shuffle(edit apart)
  overlapping = List.filled_by(count, i => Part { start: count - i, end: text.size - i })

  if planner.cheapest_keeping(text, apart).text != "~'- ".repeat(count) { panic("wrong wording") }
  if planner.changes(text, apart).size != 2 * count { panic("wrong changes") }
  if planner.cheapest_keeping(text, overlapping).text != text { panic("a kept part was changed") }

  var load = Load.new(planner)
  load.add_keeping(text, apart)
  price = planner.cost("~'- ".repeat(count)).segments - planner.cost("-'- ".repeat(count)).segments
  if load.price() != price { panic("wrong price") }
}

// None of these has room to spare for all its word breaks, so counting the rest afresh at each one
// would take hours. So would reading back over a run of flags for each cut.
fn check_long_splits() {
  planner = Planner.new(carrier.gsm())
  for piece in ["fakafetai ", "[€] malo ", "ma\u{304}lo\u{304} ", "🇹🇴", "\u{600} \u{304}"] {
    text = "malo ".repeat(1_000) + piece.repeat(1_000_000)
    segments = planner.plan_between_words(text).segments
    if segments.join("") != text { panic("the segments don't rejoin") }
    if segments.size != planner.cost(text).segments { panic("a word break cost a segment") }
    if not segments[0].ends_with(" ") { panic("the first word break wasn't used") }
  }
}

// Sparing "malo" would cut every link. Both splits cut the last word 100,000 times, so measuring it
// afresh for each cut would take minutes.
fn check_long_cut_lengths() {
  planner = Planner.new(carrier.gsm())
  links = "t.to/pay {x(143)} ".repeat(100_000)
  text = "{x(150)} malo {x(141)} {links}{x(153 * 100_000 + 6)}"
  if planner.plan_between_words(text) != planner.plan(text) { panic("the links were cut") }
}

fn check_long_blanks() {
  planner = approving([("😀", ""), ("ʻ", " ")])
  for piece in ["😀 ", "ʻ\r\n"] {
    text = piece.repeat(1_000_000)
    if planner.cheapest(text).text != text { panic("a message was made blank") }
    if planner.cheapest(text + "!").saved == 0 { panic("a saving was lost") }
  }
}

fn check_send(approved: Map<Text, Text>, texts: [Text]) {
  settings = carrier.gsm()
  planner = planner_with(settings, approved)

  var load = Load.new(planner)
  var sent = 0
  var messages = Map<Text, Int>()
  var occurrences = Map<Text, Int>()
  for text in texts {
    expected = plain.cheapest(settings, approved, text) else panic("every notice can be split")
    segments = planner.plan(planner.cheapest(text).text).segments.map(segment => copy segment)
    if plain.segments(settings, expected) != segments { panic("a plan isn't the plain version's") }

    between_words = planner.plan_between_words(expected).segments.map(segment => copy segment)
    if plain.segments_between_words(settings, expected) != between_words {
      panic("a split between words isn't the plain version's")
    }

    load.add(text)
    sent += segments.size

    wide = plain.wide_characters(settings, text).map(found => found.1)
    for character in wide { occurrences.increment(character) }
    for character in Set.of(wide) { messages.increment(character) }
  }

  if load.with_substitutions.segments != sent { panic("the total isn't what was sent") }

  culprits = occurrences.keys().sorted().map(character => {
    Culprit { character, messages: messages[character], occurrences: occurrences[character] }
  })

  if load.culprits() != culprits.sorted_by(culprit => -culprit.messages) { panic("wrong culprits") }
}

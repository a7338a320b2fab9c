// Runs a built program on a notice to everyone in Tonga, and on very long messages.

import random
import smsplan { Culprit, Load, Planner }
import unicode
import ../bench/wordings
import ../demo/carrier
import ../demo/notices
import ../tests/plain

const subscribers = 100_000

fn main() {
  check_bulk_notice()
  check_send(Map.of_pairs(wordings.approvals()), wordings.notices(20_000, 4))
  check_jumbles()

  // Finding where one of these starts can mean reading back over all those before it.
  for (character, per_segment) in [("🇹🇴", 16), ("a\u{304}", 33), ("क\u{94d}षि", 16)] {
    var load = Load.new(Planner.new(carrier.gsm()))
    load.add(character.repeat(1_000_000))
    if load.as_written.segments != 1_000_000.ceil_div(per_segment) { panic("wrong segments") }
    if load.culprits().map(culprit => culprit.occurrences) != [1_000_000] {
      panic("wrong culprits")
    }
  }
}

fn check_bulk_notice() {
  approved = Map<Text, Text>.of_pairs([("ʻ", "'"), ("ā", "aa"), ("ō", "oo"), ("o\u{304}", "oo")])
  texts = List.filled_by(subscribers, subscriber => match subscriber % 3 {
    0 => notices.english(subscriber).repeat(1 + subscriber % 2)
    1 => notices.tongan(subscriber)
    else => unicode.nfd(notices.tongan(subscriber))
  })

  check_send(approved, texts)
}

// The other tests run vector code a lane at a time. This puts each kind of character in every lane
// of the real instructions.
fn check_jumbles() {
  approved = Map<Text, Text>.of_pairs([("ʻ", ""), ("ā", "à"), ("…", "..."), ("o\u{304}", "o")])
  pieces: List<Text> = ["ʻ", "ā", "…", "o\u{304}", "ū", "u\u{304}", "€", "[", "😀", "\r\n", "🏽"]
  var rng = random.new(5)
  texts = List.filled_by(10_000, _ => {
    palette = List.filled_by(3, _ => pieces[rng.below(pieces.size)])
    rarity = 2 + rng.below(30)
    var text = ""
    for _ in 0..rng.below(500) {
      text.add(if rng.below(rarity) == 0 { palette[rng.below(3)][..] } else { "o" })
    }

    text
  })

  check_send(approved, texts)

  // With these too, wording B differs from A.
  var more = copy approved
  for (character, replacement) in [("[", "("), ("€", "EUR"), ("\r\n", "\n")] {
    more[character] = replacement
  }

  check_send(more, texts[..2_000])
}

fn check_send(approved: Map<Text, Text>, texts: [Text]) {
  settings = carrier.gsm()
  var planner = Planner.new(settings)
  for character, replacement in approved { planner.approve(character, replacement) }

  var load = Load.new(planner)
  var sent = 0
  var messages = Map<Text, Int>()
  var occurrences = Map<Text, Int>()
  for text in texts {
    expected = plain.cheapest(settings, approved, text) else panic("every notice can be split")
    segments = planner.plan(planner.cheapest(text).text).segments.map(segment => copy segment)
    if plain.segments(settings, expected) != segments { panic("a plan isn't the plain version's") }

    load.add(text)
    sent += segments.size

    wide = plain.wide_characters(settings, text).map(found => found.1)
    for character in wide { occurrences.increment(character) }
    for character in Set.of(wide) { messages.increment(character) }
  }

  if load.with_substitutions.segments != sent { panic("the total isn't what was sent") }

  culprits = occurrences.keys().sorted().map(character => {
    Culprit { character, messages: messages[character], occurrences: occurrences[character] }
  })

  if load.culprits() != culprits.sorted_by(culprit => -culprit.messages) { panic("wrong culprits") }
}

// Runs a built program on a notice to everyone in Tonga, and on very long messages.

import smsplan { Load, Planner }
import unicode
import ../demo/carrier
import ../demo/notices
import ../tests/plain

const subscribers = 100_000

fn main() {
  check_bulk_notice()

  // Finding where one of these starts can mean reading back over all those before it.
  for (character, per_segment) in [("🇹🇴", 16), ("a\u{304}", 33), ("क\u{94d}षि", 16)] {
    var load = Load.new(Planner.new(carrier.gsm()))
    load.add(character.repeat(1_000_000))
    if load.as_written.segments != 1_000_000.ceil_div(per_segment) { panic("wrong segments") }
    if load.culprits().map(culprit => culprit.occurrences) != [1_000_000] {
      panic("wrong culprits")
    }
  }
}

fn check_bulk_notice() {
  settings = carrier.gsm()
  approved = Map<Text, Text>.of_pairs([("ʻ", "'"), ("ā", "aa"), ("ō", "oo"), ("o\u{304}", "oo")])
  var planner = Planner.new(settings)
  for character, replacement in approved { planner.approve(character, replacement) }

  var load = Load.new(planner), sent = 0
  for subscriber in 0..subscribers {
    text = match subscriber % 3 {
      0 => notices.english(subscriber).repeat(1 + subscriber % 2)
      1 => notices.tongan(subscriber)
      else => unicode.nfd(notices.tongan(subscriber))
    }

    expected = plain.cheapest(settings, approved, text) else panic("every notice can be split")
    segments = planner.plan(planner.cheapest(text).text).segments.map(segment => copy segment)
    if plain.segments(settings, expected) != segments { panic("a plan isn't the plain version's") }

    load.add(text)
    sent += segments.size
  }

  if load.with_substitutions.segments != sent { panic("the total isn't what was sent") }
}

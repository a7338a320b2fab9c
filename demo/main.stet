// Plans one notice, and then totals a bulk send as more substitutions are approved.

import smsplan { Load, Planner, Totals }
import ./carrier
import ./notices

const subscribers = 10_000

fn main() {
  var planner = Planner.new(carrier.gsm())
  print_plan(planner, notices.tongan(0))

  planner.approve("ʻ", "'")
  load = send_to_all(planner)
  print_culprits(load)
  print_totals("As written", load.as_written)
  print_savings("Apostrophe for ʻ", load)

  for (long, doubled) in [("ā", "aa"), ("ē", "ee"), ("ī", "ii"), ("ō", "oo"), ("ū", "uu")] {
    planner.approve(long, doubled)
  }

  print_savings("And doubled vowels", send_to_all(planner))

  Console.print("")
  print_plan(planner, planner.cheapest(notices.tongan(0)).text)
}

// One subscriber in four has asked for English.
fn send_to_all(planner: Planner) -> Load {
  var load = Load.new(planner)
  for subscriber in 0..subscribers {
    load.add(
      if subscriber % 4 == 3 { notices.english(subscriber) } else { notices.tongan(subscriber) }
    )
  }

  load
}

fn print_plan(planner: Planner, text: Str) {
  plan = planner.plan(text)
  Console.print("{plan.segments.size.with_noun("segment", "segments")}, {plan.encoding}:")
  for segment in plan.segments { Console.print("  |{segment}|") }
}

fn print_culprits(load: Load) {
  Console.print("\nWhat makes {load.as_written.messages().with_commas()} notices wide:")
  for culprit in load.culprits() {
    codes = culprit.character.char_list().map(c => "U+{Int(c).hex(4).upper_ascii()}").join(" ")
    Console.print("  {culprit.character} ({codes}) is in {culprit.messages.with_commas()}")
  }

  Console.print("")
}

fn print_totals(title: Str, totals: Totals) {
  Console.print(
    "{title}: {totals.segments.with_commas()} segments, {totals.wide_messages.with_commas()} wide notices"
  )
}

fn print_savings(title: Str, load: Load) {
  print_totals(title, load.with_substitutions)
  Console.print(
    "  saves {load.saved().with_commas()} by changing {load.rewritten_messages.with_commas()} notices"
  )
}

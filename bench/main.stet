// Times each call on personalized notices, and then whole loads and very long messages.

import smsplan { Load, Planner }
import unicode
import extra/timing
import ../demo/carrier
import ../demo/notices

fn main() {
  var planner = Planner.new(carrier.gsm())
  for (character, replacement) in [("ʻ", "'"), ("ā", "aa"), ("ē", "ee"), ("ī", "ii"), ("ō", "oo")] {
    planner.approve(character, replacement)
    if unicode.nfd(character) != character { planner.approve(unicode.nfd(character), replacement) }
  }

  time_calls(planner)
  time_load(planner, "1,000,000 Tongan notices", List.filled_by(1_000_000, i => notices.tongan(i)))
  time_load(
    planner,
    "1,000,000 with combining marks",
    List.filled_by(1_000_000, i => unicode.nfd(notices.tongan(i))),
  )

  // These have no substitutions that can be made in place, so they take the slower ways.
  tongan = List.filled_by(1_000_000, i => notices.tongan(i))
  time_load(Planner.new(carrier.gsm()), "1,000,000 with nothing approved", tongan)
  for piece in ["[é]", "Привет ", "क\u{94d}षि ", "👍🏽 "] {
    time_load(
      planner,
      "1,000,000 of {piece}",
      List.filled(1_000_000, piece.repeat(180 / piece.size)),
    )
  }

  for piece in ["a", "€", "ā", "a\u{304}", "🇹🇴", "क\u{94d}षि"] {
    time_load(planner, "100 MB of {piece}", [piece.repeat(100_000_000 / piece.size)])
  }
}

fn time_calls(planner: Planner) {
  samples = [
    ("short", inputs(i => "Your code is {i}.")),
    ("narrow", inputs(i => planner.cheapest(notices.tongan(i)).text)),
    ("narrow x3", inputs(i => planner.cheapest(notices.tongan(i)).text.repeat(3))),
    ("wide", inputs(i => notices.tongan(i))),
  ]

  report = timing.run((edit bench) => {
    for (name, texts) in samples {
      bench.time("cost, {name}", texts, text => planner.cost(text))
      bench.time("plan, {name}", texts, text => planner.plan(text).segments.size)
      bench.time("wide_characters, {name}", texts, text => planner.wide_characters(text).size)
      bench.time("cheapest, {name}", texts, text => planner.cheapest(text))
    }
  })

  Console.print(report.text())
}

fn inputs<E>(message: fn(Size) -> Text fails E) -> timing.Inputs<Text> fails E {
  timing.inputs_with_size(List.filled_by(1000, i => message(i)), "B", text => text.size)
}

fn time_load(planner: Planner, name: Str, texts: [Text]) {
  start = Clock.monotonic()
  var load = Load.new(planner)
  for text in texts { load.add(text) }
  elapsed = Clock.monotonic() - start
  Console.print(
    "{name}: {load.as_written.segments} segments, {load.saved()} saved, in {elapsed.ms()} ms"
  )
}

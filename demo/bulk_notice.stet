import smsplan { Capacity, Load, Part, Planner, Settings }

fn main() {
  var planner = Planner.new(Settings {
    alphabet: "ABCDEFGHIJKLMNOPQRSTUVWXYZabcdefghijklmnopqrstuvwxyz0123456789 .,!?'",
    double_cost: "[]€",
    narrow: Capacity { single: 160, multipart: 153 },
    wide: Capacity { single: 70, multipart: 67 },
  })

  planner.approve("ʻ", "'")
  planner.approve("ā", "aa")
  planner.approve("ō", "oo")

  // A load takes its own copy of the planner, so approve substitutions first.
  var load = Load.new(planner)
  for name in ["Sione", "Sālote"] {
    var text = "Mālō "
    parts = [Part { start: text.size, end: text.size + name.size }]
    text.add("{name}, ʻoku ʻosi hoʻo paʻanga telefoni ʻapongipongi. Fakafonu he ʻaho ni.")

    wording = planner.cheapest_keeping(text, parts)
    plan = planner.plan_between_words(wording.text)
    for segment in plan.segments { Console.print("{plan.encoding} |{segment}|") }

    load.add_keeping(text, parts)
  }

  Console.print("Segments as written: {load.as_written.segments}")
  Console.print("Segments to send: {load.with_substitutions.segments}")
  Console.print("Saved: {load.saved()}")
  Console.print("Price of keeping the names: {load.price()}")
  for culprit in load.culprits() {
    Console.print("{culprit.character} is in {culprit.messages} notices")
  }
}

import smsplan { Planner }
import ../demo/carrier
import ./plain
import ./samples

fn listed(planner: Planner, text: Str) -> List<(Int, Text)> {
  planner.wide_characters(text).map(wide => (wide.offset, copy wide.character))
}

test "each character that forces the wide encoding is listed with its place" {
  planner = Planner.new(carrier.gsm())
  expect listed(planner, "Malo é £5 [€]\r\n").is_empty()
  expect listed(planner, "Mālō, Nukuʻalofa `") == [(1, "ā"), (4, "ō"), (12, "ʻ"), (20, "`")]
}

test "a letter is listed with its marks, even if they're in the next block" {
  planner = Planner.new(carrier.gsm())
  character = each("a\u{304}", "é\u{304}\u{301}", "🇹🇴", "\u{600}1")
  for before in 56..=66 {
    expect listed(planner, "a".repeat(before) + character + "a") == [(before, copy character)]
  }
}

test "the wide characters are those that the plain version finds" (_run: u64) {
  settings = samples.any_settings()
  planner = Planner.new(settings)
  text = samples.any_message()
  expect listed(planner, text) == plain.wide_characters(settings, text)
}

test "a message is wide exactly when a character is blamed for it" (text: Text) {
  planner = Planner.new(samples.any_settings())
  expect (planner.encoding(text) is :narrow) == planner.wide_characters(text).is_empty()
}

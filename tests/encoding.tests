import smsplan { Planner }
import ../demo/carrier
import ./plain
import ./samples

test "one long vowel or glottal stop makes a message wide" {
  planner = Planner.new(carrier.gsm())
  expect planner.encoding("Malo e lelei, Nuku'alofa! é £5 [€]") == :narrow
  expect planner.encoding("") == :narrow
  expect planner.encoding(each("Mālo", "Ma\u{304}lo", "Nukuʻalofa", "Nuku`alofa", "😀")) == :wide
}

test "a wide character is noticed wherever it is" {
  planner = Planner.new(carrier.gsm())
  intruder = each("`", "ʻ", "’", "😀")
  for before in 0..=130 {
    for after in [0, 1, 63, 64] {
      expect planner.encoding("a".repeat(before) + intruder + "a".repeat(after)) == :wide
    }
  }
}

test "each code point up to the euro sign and past it is narrow only if it's listed" {
  settings = carrier.gsm()
  planner = Planner.new(settings)
  for code in 0..0x2100 {
    text = "{try Char.of(u32(code))}"
    expect planner.encoding(text) == plain.encoding(settings, text)
  }
}

test "the encoding is the one that a plain check gives" (_run: u64) {
  settings = samples.any_settings()
  text = samples.any_message()
  expect Planner.new(settings).encoding(text) == plain.encoding(settings, text)
}

import sim
import smsplan { Capacity, CharacterTooLong, Encoding, Planner, Settings }
import unicode
import ../demo/carrier
import ./plain
import ./samples
import ./shorthand { x }

// Splits a text between words with the usual settings, and puts a slash at each cut.
fn split(text: Str) -> Text {
  Planner.new(carrier.gsm()).plan_between_words(text).segments.join("/")
}

fn encoding(text: Str) -> Encoding { Planner.new(carrier.gsm()).plan_between_words(text).encoding }

test "a wide notice is split between words" {
  first = "Sālote, ʻoku ʻosi hoʻo paʻanga telefoni ʻapongipongi. Fakafonu he "
  second = "ʻaho ni ʻi ha falekoloa."
  expect encoding(first + second) is :wide and split(first + second) == "{first}/{second}"
}

test "a word moves whole to the next segment, but only for a caller who asks" {
  text = "{x(150)} malo {x(20)}"
  expect encoding(text) is :narrow and split(text) == "{x(150)} /malo {x(20)}"
  expect Planner.new(carrier.gsm()).plan(text).segments.join("/") == "{x(150)} ma/lo {x(20)}"
}

test "spaces stay with the last word if they fit" {
  expect split("{x(147)} malo {x(20)}") == "{x(147)} malo /{x(20)}"
  expect split("{x(148)} malo {x(20)}") == "{x(148)} malo/ {x(20)}"
  expect split("{x(146)} malo   {x(20)}") == "{x(146)} malo  / {x(20)}"
}

test "a space before a word that fills a segment is a segment by itself" {
  word = "y".repeat(153)
  expect split("{x(148)} malo {word}") == "{x(148)} malo/ /{word}"
}

test "a word that just fits stays in its segment before an LF, but moves before a CR LF" {
  expect split("{x(148)} malo\n{x(20)}") == "{x(148)} malo/\n{x(20)}"
  expect split("{x(148)} malo\r\n{x(20)}") == "{x(148)} /malo\r\n{x(20)}"
}

test "a link moves whole if its double-cost symbol doesn't leave it room" {
  text = "{x(145)}\nt.to/~a {x(10)}"
  expect encoding(text) is :narrow
  expect Planner.new(carrier.gsm()).plan_between_words(text).segments
    == ["{x(145)}\n", "t.to/~a {x(10)}"]
}

test "a no-break space holds an amount together" {
  text = "{x(60)} T$1\u{a0}000.50 {x(10)}"
  expect encoding(text) is :wide and split(text) == "{x(60)} /T$1\u{a0}000.50 {x(10)}"
}

test "a segment with no word break is filled" {
  expect split(x(200)) == "{x(153)}/{x(47)}"
  expect split("{x(100)} {"y".repeat(220)}") == "{x(100)} /{"y".repeat(153)}/{"y".repeat(67)}"
  expect split(" {x(306)}") == " /{x(153)}/{x(153)}"
}

test "a message that fits in one segment isn't split" {
  text = each("{x(155)} malo", "")
  plan = Planner.new(carrier.gsm()).plan_between_words(text)
  expect plan.encoding is :narrow and plan.segments == [text]
}

test "a split between words refuses a character that no segment can hold" {
  expect split("hi a" + "\u{304}".repeat(70)) fails CharacterTooLong { offset: 3, capacity: 67 }
}

test "no character is split for the sake of a word break" {
  expect split("{x(140)} {x(11)}\r\n{x(20)}") == "{x(140)} /{x(11)}\r\n{x(20)}"
  expect split("{x(60)} \u{304}{x(20)}") == "{x(60)}/ \u{304}{x(20)}"
  expect split("{x(60)} {x(5)}\u{600} {x(20)}") == "{x(60)} /{x(5)}\u{600} {x(20)}"
}

test "a word is cut if keeping it whole would cost a segment" {
  expect split("{x(150)} malo {x(148)}") == "{x(150)} /malo {x(148)}"
  expect split("{x(150)} malo {x(149)}") == "{x(150)} ma/lo {x(149)}"
}

test "the word breaks that cost no segment are used, the earliest first" {
  // Each has room to spare for only one of its two word breaks.
  expect split("{x(150)} malo {x(141)} fakafetai {x(147)}")
    == "{x(150)} /malo {x(141)} fakafe/tai {x(147)}"
  expect split("{x(145)} fakafetai {x(147)} malo {x(146)}")
    == "{x(145)} fakafet/ai {x(147)} /malo {x(146)}"
  expect split("{x(149)} malo {x(144)} malo {x(149)}") == "{x(149)} /malo {x(144)} mal/o {x(149)}"
}

test "the room to spare allows for characters that can't be cut" {
  // Both leave no more than two segments' units after the space, but 67 only hold 33 emoji.
  expect split("{x(63)} xx{"😀".repeat(65)}x") == "{x(63)} /xx{"😀".repeat(32)}/{"😀".repeat(33)}x"
  expect split("{x(63)} xx{"😀".repeat(66)}") == "{x(63)} xx/{"😀".repeat(33)}/{"😀".repeat(33)}"
}

test "a link isn't cut to spare a shorter word" {
  segments: List<Text> = [
    "Kātaki Lūseane, ko hoʻo moʻua ki he māhina ni ko e T$122.50. Totong",
    "i ʻi homau ʻōfisi ʻi Muʻa kimuʻa he ʻaho 20, https://t.to/a1B2c3 ke",
    " ʻoua naʻa motuhi hoʻo laine. Mālō hoʻo ngāue mo kimautolu.",
  ]
  expect split(segments.join("")) == segments.join("/")
}

test "two links aren't cut to spare one word" {
  expect split("{x(150)} malo {x(141)} t.to/pay {x(143)} t.to/pay {x(150)}")
    == "{x(150)} ma/lo {x(141)} t.to/pay/ {x(143)} t.to/pay/ {x(150)}"
}

test "a tie in cut length goes to the split between words" {
  expect split("{x(150)} malo {x(145)} koau {x(149)}") == "{x(150)} /malo {x(145)} ko/au {x(149)}"
}

test "a cut word's double-cost symbol counts twice" {
  expect split("{x(150)} malo {x(144)} ko~u {x(149)}") == "{x(150)} ma/lo {x(144)} ko~u/ {x(149)}"
}

fn expect_plain_split(settings: Settings, planner: Planner, text: Str) {
  expected = plain.segments_between_words(settings, text) else {
    expect planner.plan_between_words(text) fails CharacterTooLong { .. }
    return
  }

  segments = planner.plan_between_words(text).segments.map(segment => copy segment)
  ordinary = planner.plan(text).segments.map(segment => copy segment)
  expect plain.cut_length(settings, segments) <= plain.cut_length(settings, ordinary)
  expect segments == expected
}

test "a split between words is the plain version's" (_run: u64) {
  settings = samples.any_settings()
  expect_plain_split(settings, Planner.new(settings), samples.any_words())
}

test "a split between words is the plain version's when there's little room to spare" (_run: u64) {
  (settings, texts) = samples.any_tight_messages()
  planner = Planner.new(settings)
  for text in texts { expect_plain_split(settings, planner, text) }
}

test "a split between words is the plain version's for every short message in tiny segments" {
  settings = Settings { ..samples.tiny_settings(each(3, 4), "€"), alphabet: "a \r\n" }
  planner = Planner.new(settings)
  for text in samples.every_message(["a", "aa", " ", "\r\n", each("€", "\u{304}", "🇹")], 5) {
    expect_plain_split(settings, planner, text)
  }
}

test "a split between words is the plain version's whichever lanes its cuts fall in" {
  text = each("malo e ", "[é€ aa\r\n", "aā’😀 🇹🇴").repeat(35)
  for multipart in 4..=130 {
    capacity = Capacity { single: multipart, multipart }
    settings = Settings { ..carrier.gsm(), narrow: capacity, wide: capacity }
    expect_plain_split(settings, Planner.new(settings), text)
  }
}

test "a split between words shows the same message in as many segments, or is refused alike" (
  _run: u64,
) {
  settings = samples.any_settings()
  planner = Planner.new(settings)
  text = if Sim.below(2) == 0 { samples.any_message() } else { samples.any_words() }
  cost = planner.cost(text) catch refusal {
    var refusals = List<CharacterTooLong>()
    _ = planner.plan_between_words(text) catch e { refusals.push(e) }
    expect refusals == [refusal]
    return
  }

  plan = planner.plan_between_words(text)
  expect plan.encoding == cost.encoding and plan.segments.size == cost.segments

  shown = plan.segments.flat_map(segment => unicode.graphemes(segment).list())
  expect shown == unicode.graphemes(text).list()

  capacity = plain.capacity(settings, plan.encoding)
  room = if plan.segments.size == 1 { capacity.single } else { capacity.multipart }
  for segment in plan.segments { expect plain.units(settings, plan.encoding, segment) <= room }
}

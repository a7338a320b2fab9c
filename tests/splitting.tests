import smsplan { Capacity, CharacterTooLong, Cost, Load, Planner, Settings }
import unicode
import ../demo/carrier
import ./plain
import ./samples
import ./shorthand { planner_with, x }

// Returns how many characters each segment has, with the usual settings.
fn lengths(text: Str) -> List<Int> {
  Planner.new(carrier.gsm()).plan(text).segments.map(segment => unicode.grapheme_count(segment))
}

fn a(count: Int) -> Text { "a".repeat(count) }

test "a message is split only when it's over the single capacity" {
  expect lengths("") == [0]
  expect lengths(a(160)) == [160]
  expect lengths(a(161)) == [153, 8]
  expect lengths(a(306)) == [153, 153]
  expect lengths(a(307)) == [153, 153, 1]
  expect lengths("ā" + a(69)) == [70]
  expect lengths("ā" + a(70)) == [67, 4]
}

test "one glottal stop triples a full message" {
  planner = Planner.new(carrier.gsm())
  expect planner.cost("'" + a(159)) == Cost { encoding: :narrow, units: 160, segments: 1 }
  expect planner.cost("ʻ" + a(159)) == Cost { encoding: :wide, units: 160, segments: 3 }
}

test "a double-cost symbol takes two narrow units, in one segment, but one wide unit" {
  symbol = each("€", "[")
  expect lengths(symbol.repeat(80)) == [80]
  expect lengths(symbol.repeat(81)) == [76, 5]
  expect lengths(a(152) + symbol + a(152)) == [152, 152, 1]
  expect lengths("ā" + symbol.repeat(69)) == [70]
}

test "a character of several wide units moves whole to the next segment" {
  character = each("😀", "a\u{304}", "\r\n", "🇹🇴", "👍🏽", "👨\u{200d}👩\u{200d}👧")
  expect lengths("ʻ" + a(65) + character + a(10)) == [66, 11]
}

test "a run of flags is cut between two of them" { expect lengths("🇹🇴".repeat(40)) == [16, 16, 8] }

test "a character that no segment can hold is refused" {
  planner = Planner.new(carrier.gsm())
  expect lengths("a" + "\u{304}".repeat(69)) == [1]
  expect lengths("Koia a" + "\u{304}".repeat(66)) == [5, 1]

  text = "Koia a" + "\u{304}".repeat(67)
  expect planner.plan(text) fails CharacterTooLong { offset: 5, capacity: 67 }
  expect planner.cost(text) fails CharacterTooLong { offset: 5, capacity: 67 }
  refusal = CharacterTooLong { offset: 5, capacity: 67 }
  expect "{refusal}" == "the character at byte 5 doesn't fit in a segment of 67 units"
}

test "a refusal gives the first long character's byte offset, and its encoding's capacity" (
  _run: u64,
) {
  settings = samples.any_settings()
  text = samples.any_message() + "a" + "\u{304}".repeat(210)
  refusal = try plain.refusal(settings, text)
  planner = planner_with(settings, samples.any_approvals(text))
  var load = Load.new(planner), refusals = List<CharacterTooLong>()
  _ = planner.plan(text) catch e { refusals.push(e) }
  _ = planner.cost(text) catch e { refusals.push(e) }
  _ = planner.cheapest(text) catch e { refusals.push(e) }
  load.add(text) catch e { refusals.push(e) }
  expect refusals == List.filled(4, refusal)
}

test "a cut can fall in any lane" {
  text = each("a", "a[é€", "aā’😀").repeat(140)
  for multipart in 2..=130 {
    capacity = Capacity { single: multipart, multipart }
    settings = Settings { ..carrier.gsm(), narrow: capacity, wide: capacity }
    segments = Planner.new(settings).plan(text).segments
    expect plain.segments(settings, text) == segments.map(segment => copy segment)
  }
}

test "one symbol that isn't basic ASCII is noticed wherever it is" {
  planner = Planner.new(carrier.gsm())
  for before in 0..=130 {
    for after in [0, 1, 63, 64] {
      expect planner.cost(a(before) + "[" + a(after)).units == before + after + 2
    }
  }
}

test "a CR LF in a narrow message isn't split" {
  expect lengths(a(152) + "\r\n" + a(10)) == [152, 11]
}

test "a plan and its cost are those of the plain version" (_run: u64) {
  settings = samples.any_settings()
  planner = Planner.new(settings)
  text = samples.any_message()
  expected = plain.segments(settings, text) else {
    expect planner.plan(text) fails CharacterTooLong { .. }
    return
  }

  encoding = plain.encoding(settings, text)
  plan = planner.plan(text)
  expect plan.encoding == encoding and plan.segments.map(segment => copy segment) == expected

  units = plain.units(settings, encoding, text)
  expect planner.cost(text) == Cost { encoding, units, segments: expected.size }
}

test "a phone that shows each segment alone shows the whole message" (_run: u64) {
  settings = samples.any_settings()
  text = samples.any_message()
  plan = Planner.new(settings).plan(text) catch _ { return }

  shown = plan.segments.flat_map(segment => unicode.graphemes(segment).list())
  expect shown == unicode.graphemes(text).list()

  capacity = plain.capacity(settings, plan.encoding)
  room = if plan.segments.size == 1 { capacity.single } else { capacity.multipart }
  for segment in plan.segments {
    expect plain.units(settings, plan.encoding, segment) <= room
    expect plan.encoding is :wide or plain.fits_narrow(settings, segment)
  }
}

test "there's no limit on a message's segments" {
  expect Planner.new(carrier.gsm()).plan(x(39_016)).segments.size == 256
}

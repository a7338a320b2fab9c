import sim
import smsplan { Capacity, CharacterTooLong, Culprit, Load, Planner, Settings, Totals }
import ../bench/workload
import ../demo/carrier
import ./plain
import ./samples { Batch, Kind }
import ./shorthand { approving, planner_with, x }

test "a load shows its totals, its savings and its culprits" {
  var planner = Planner.new(carrier.gsm())
  planner.approve("ʻ", "'")

  var load = Load.new(planner)
  filler = ".".repeat(140)
  for text in ["Malo{filler}", "ʻOku ʻi ai{filler}", "Mālō ʻaupito{filler}", "ʻIo", "ō"] {
    load.add(text)
  }

  expect load.as_written == Totals { narrow_messages: 1, wide_messages: 4, segments: 9 }
  expect load.with_substitutions == Totals { narrow_messages: 2, wide_messages: 3, segments: 7 }
  expect load.as_written.messages() == 5 and load.rewritten_messages == 1 and load.saved() == 2
  expect load.culprits() == [
    Culprit { character: "ʻ", messages: 3, occurrences: 4 },
    Culprit { character: "ō", messages: 2, occurrences: 2 },
    Culprit { character: "ā", messages: 1, occurrences: 1 },
  ]
}

test "a load totals the wordings that are chosen" {
  var load = Load.new(approving([("ʻ", "'"), ("€", "EUR"), ("é", "e"), ("[", "("), ("]", ")")]))
  for text in ["ʻ€{x(157)}", "René ʻ[1]{x(70)}", "René ʻ[1]{x(150)}", "[€]{x(156)}"] {
    load.add(text)
  }

  expect load.as_written == Totals { narrow_messages: 1, wide_messages: 3, segments: 10 }
  expect load.with_substitutions == Totals { narrow_messages: 4, wide_messages: 0, segments: 4 }
  expect load.rewritten_messages == 4 and load.saved() == 6
  expect load.culprits() == [Culprit { character: "ʻ", messages: 3, occurrences: 3 }]
}

test "a load counts no saving for a blank wording" {
  var load = Load.new(approving([("😀", "")]))
  load.add("😀".repeat(36))
  load.add("😀 ".repeat(24))

  totals = Totals { wide_messages: 2, segments: 4 }
  expect load.as_written == totals and load.with_substitutions == totals
  expect load.rewritten_messages == 0
}

test "a message that's refused isn't counted" {
  var load = Load.new(Planner.new(carrier.gsm()))
  expect load.add("a" + "\u{304}".repeat(80)) fails CharacterTooLong { .. }
  expect load.as_written == Totals {} and load.with_substitutions == Totals {}
  expect load.saved() == 0 and load.culprits().is_empty()
}

test "a load doesn't see an approval that comes after it was made" {
  var planner = Planner.new(carrier.gsm())
  var earlier = Load.new(planner)
  planner.approve("ʻ", "'")
  var later = Load.new(planner)

  text = "ʻ" + x(70)
  earlier.add(text)
  later.add(text)
  expect earlier.as_written.segments == 2 and earlier.saved() == 0
  expect later.as_written.segments == 2 and later.saved() == 1
}

fn plain_totals(settings: Settings, texts: [Text]) -> Totals {
  Totals {
    narrow_messages: texts.count(text => plain.fits_narrow(settings, text)),
    wide_messages: texts.count(text => not plain.fits_narrow(settings, text)),
    segments: texts.sum(text => plain.segment_count(settings, text)),
  }
}

fn plain_culprits(settings: Settings, texts: [Text]) -> List<Culprit> {
  lists = texts.map(text => plain.wide_characters(settings, text).map(found => found.1))
  everything = lists.flat_map(list => list)
  Set.of(everything)
    .keys()
    .sorted()
    .map(character => Culprit {
      character,
      messages: lists.count(list => list.has(character)),
      occurrences: everything.count(other => other == character),
    })
    .sorted_by(culprit => -culprit.messages)
}

fn expect_plain_load(settings: Settings, approved: Map<Text, Text>, texts: [Text]) {
  planner = planner_with(settings, approved)
  var load = Load.new(planner), written = List<Text>(), sent = List<Text>(), changed = 0
  for text in texts {
    cheapest = plain.cheapest(settings, approved, text) else {
      expect load.add(text) fails _
      continue
    }

    (as_written, substituted) = (load.as_written.segments, load.with_substitutions.segments)
    load.add(text)
    expect load.as_written.segments == as_written + planner.cost(text).segments
    expect load.with_substitutions.segments == substituted + planner.cheapest(text).cost.segments

    changed += Int(cheapest != text)
    written.push(text)
    sent.push(cheapest)
  }

  expect load.as_written == plain_totals(settings, written)
  expect load.with_substitutions == plain_totals(settings, sent)
  expect load.as_written.messages() == written.size and load.rewritten_messages == changed
  expect load.saved() == written.sum(text => planner.cheapest(text).saved)
  expect load.culprits() == plain_culprits(settings, written)
}

test "a load agrees with the plain version" (_run: u64) {
  kind = each(Kind.all)
  Batch { settings, approved, texts } = samples.any_batch(kind, long_messages: Sim.below(6))
  expect_plain_load(settings, approved, texts)
}

test "a load with more approvals than find a slot agrees with the plain version" (_run: u64) {
  approved = samples.any_crowded_approvals()
  characters = approved.keys()
  texts = List.filled_by(8, _ => sim.one_of(characters) + sim.one_of(characters) + ".".repeat(70))
  expect_plain_load(carrier.gsm(), approved, texts)
}

test "a load of the benchmark's notices agrees with the plain version" {
  expect_plain_load(carrier.gsm(), Map.of_pairs(workload.approvals()), workload.notices(300, 3))
}

// Most of the messages have parts to keep.
fn expect_plain_prices(settings: Settings, approved: Map<Text, Text>, texts: [Text]) {
  var load = Load.new(planner_with(settings, approved)), unkept = copy load
  var sent = List<Text>(), prices = List<Int>(), changed = 0
  for text in texts {
    parts = samples.any_parts(text)
    cheapest = plain.cheapest(settings, approved, text, parts) else {
      expect load.add_keeping(text, parts) fails CharacterTooLong { .. }
      continue
    }

    if parts.is_empty() and Sim.below(2) == 0 {
      load.add(text)
    } else {
      load.add_keeping(text, parts)
    }

    before = unkept.with_substitutions.segments
    unkept.add(text)
    prices.push(
      plain_totals(settings, [cheapest]).segments - (unkept.with_substitutions.segments - before)
    )
    changed += Int(cheapest != text)
    sent.push(cheapest)
  }

  expect load.with_substitutions == plain_totals(settings, sent)
    and load.rewritten_messages == changed
  expect load.price() == prices.sum() and load.priced_messages == prices.count(price => price > 0)
  expect load.saved() + load.price() == unkept.saved()
  expect load.as_written == unkept.as_written and load.culprits() == unkept.culprits()
  expect unkept.price() == 0 and unkept.priced_messages == 0
}

test "a load that keeps parts of some messages agrees with the plain version" (_run: u64) {
  kind = each(Kind.all)
  Batch { settings, approved, texts } = samples.any_batch(kind, long_messages: Sim.below(6))
  expect_plain_prices(settings, approved, texts)
}

test "culprits are counted however often they appear, and can be listed at any time" {
  (common, repeats) = (each("ā", "ʻ"), each(1, 254, 255, 256, 370))
  var load = Load.new(approving(workload.approvals()))
  for messages in 1..=520 {
    load.add(common.repeat(repeats))
    if messages % 128 <= 1 {
      expect load.culprits()
        == [Culprit { character: common, messages, occurrences: messages * repeats }]
    }
  }
}

test "a culprit is counted once in each message, as a long load goes from quick ones to a slow one" {
  quick = List<Text>.filled(each(255..=258), "ā")
  expect_plain_load(carrier.gsm(), Map.of_pairs([("ā", "a")]), quick + ["ā🇹🇴ā", "ā"])
}

test "of two approved characters that want the same slot, only the one that appears is blamed" {
  var load = Load.new(approving([("→", ">"), ("−", "-")]))
  character = each("→", "−")
  load.add(character + ".".repeat(80))
  expect load.culprits() == [Culprit { character, messages: 1, occurrences: 1 }]
  expect load.saved() == 1
}

test "a CR LF of four units moves whole to the next segment" {
  five = Capacity { single: 5, multipart: 5 }
  settings = Settings { alphabet: "a", double_cost: "\r\n", narrow: five, wide: five }
  var load = Load.new(Planner.new(settings))
  load.add("aa\r\naa")
  expect load.as_written.segments == 3 and load.with_substitutions.segments == 3
}

test "a load of every short message agrees with the plain version, in tiny segments" {
  approved = Map<Text, Text>.of_pairs([("ā", each("", "\r", "\n"))])
  settings = samples.tiny_settings(each(2..=5), each("", "\r", "\r\n"))
  expect_plain_load(settings, approved, samples.every_message(["aa", "ā", "\r", "\n"], 4))
}

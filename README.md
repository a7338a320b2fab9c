# smsplan
A Stet package that works out how many segments a text message needs, and which characters force it into the wide encoding. One ā or ʻ can turn a one-segment notice into three. You supply the narrow alphabet, its double-cost symbols and the capacities. It chooses the encoding, splits the text, totals a bulk send, and shows what the substitutions that you approve would save.

Add it to your project with `stet add PATH/TO/smsplan carrier/smsplan`, and then:

```stet
import carrier/smsplan { Capacity, Load, Planner, Settings }

fn main() {
  var planner = Planner.new(Settings {
    alphabet: "ABCDEFGHIJKLMNOPQRSTUVWXYZabcdefghijklmnopqrstuvwxyz0123456789 .,!?'",
    double_cost: "[]€",
    narrow: Capacity { single: 160, multipart: 153 },
    wide: Capacity { single: 70, multipart: 67 },
  })
  planner.approve("ʻ", "'")

  var load = Load.new(planner)
  for name in ["Sione", "Sālote"] {
    text = "{name}, ʻoku ʻosi hoʻo paʻanga telefoni ʻapongipongi. Fakafonu he ʻaho ni ʻi ha falekoloa."
    load.add(text)

    wording = planner.cheapest(text)
    plan = planner.plan(wording.text)
    for segment in plan.segments { Console.print("{plan.encoding}: {segment}") }
  }

  Console.print("{load.as_written.segments} segments as written, {load.saved()} saved")
  for culprit in load.culprits() { Console.print("{culprit.character} is in {culprit.messages}") }
}
```

Sione's notice gets apostrophes and drops to one segment. Sālote's ā keeps hers wide, so nothing would be saved, and it goes out as written.

| Call | What it gives |
|-|-|
| `Planner.new(settings)` | A planner. It fails with `BadCapacity` unless 1 ≤ multipart ≤ single. |
| `planner.approve(character, replacement)` | Permission to replace that one character, as it's spelled. Approve ā, Ā, and a with a combining macron separately. It fails with `BadSubstitution`. |
| `planner.encoding(text)` | `:narrow` or `:wide` |
| `planner.plan(text)` | The encoding and the segments of the text as it's written |
| `planner.cost(text)` | The encoding, and the number of units and segments |
| `planner.wide_characters(text)` | Each character that forces the wide encoding, with its byte offset |
| `planner.cheapest(text)` | The text with the approved substitutions if they save a segment, or else unchanged, with its cost and saving |
| `Load.new(planner)`, `load.add(text)` | Running totals: `as_written`, `with_substitutions`, `rewritten_messages`, `saved()` and `culprits()` |

A character is what a person sees, so a vowel and its combining macron stay together. A call that has to split a message fails with `CharacterTooLong` if one character wouldn't fit in a segment. Narrow capacities count one unit for each symbol, or two for a double-cost one, and wide capacities count UTF-16 code units. Packing the segments' bytes and headers is left to your gateway.

demo/main.stet totals 10,000 notices, with the GSM 03.38 alphabet from demo/carrier.stet. Build and run it with `stet build demo/main.stet -o tmp/demo && tmp/demo`.

## Speed
Vector lookups classify 64 bytes at a time, and make the usual substitutions in the same pass. On one core with AVX-512, adding a personalized notice to a load, finding its cheapest wording and splitting it take about 230 ns in all, or 580 ns with AVX2. A planner and a load hold roughly 10 KB each, and adding a usual notice only allocates for a new culprit. bench/sends.stet times that on sends of 100,000 notices, and bench/main.stet times single calls, unusual notices and very long messages.

Some messages get the same answers in a slower way, which takes about a microsecond for a notice:
- Those of more than 744 bytes.
- Those with a character that's neither a lone Latin, Greek or Cyrillic letter, symbol or emoji, nor an ASCII letter with one mark. A flag is one example.
- Those with ASCII that's outside the alphabet.
- Those with an approved character that can't be replaced in place. To be replaced in place, it has to be wide and have two or three bytes, and its replacement has to be single-cost and no longer in bytes. There's room for up to 64 of them.

## What's proved
For every call that returns:
- A plan's segments rejoin to the exact message, and none is empty unless the message is.
- `cheapest` leaves a message as it is if nothing was approved, or if it reports no saving.
- A message that a load refuses changes nothing in it.
- Both totals count the same number of messages, and a load saves at least one segment for each message that it counts as rewritten.
- Capacities are accepted exactly when 1 ≤ multipart ≤ single.

## What's only tested
The vector code isn't proved. These are tested against a plain version that goes a character at a time (tests/plain.stet), on generated alphabets, capacities and messages, and on the benchmark's notices:
- The narrow encoding is chosen exactly when every character fits it.
- Segments stay within capacity, never split a character, and are as few as they can be.
- `cost` counts the segments that `plan` returns, and a message is only refused for a character that's too long.
- When a message is changed, only approved characters are.
- The cost and saving that `cheapest` reports are what `cost` gives for the two texts.
- Adding a message to a load adds its segments as `cost` counts them to one total, and as `cheapest` counts them to the other.
- The wide characters and a load's culprits are complete and right.

Both versions take the edges of characters from Stet's `unicode` package. That no cut falls inside a code point is also checked at run time, by `plan`. It isn't proved that no call panics.

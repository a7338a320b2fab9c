# smsplan
A Stet package that works out how many segments a text message needs, and which characters force it into the wide encoding. One ā or ʻ can turn a one-segment notice into three. You supply the narrow alphabet, its double-cost symbols and the capacities. It chooses the encoding, splits the text, totals a bulk send, and shows what the substitutions that you approve would save.

Add it to your project with `stet add PATH/TO/smsplan carrier/smsplan`, and then:

```stet
import carrier/smsplan { Capacity, Load, Planner, Settings }

fn main() {
  var planner = Planner.new(Settings {
    alphabet: "ABCDEFGHIJKLMNOPQRSTUVWXYZabcdefghijklmnopqrstuvwxyz0123456789 .,!?'",
    double_cost: "[]€",
    narrow: Capacity { single: 160, multipart: 153 },
    wide: Capacity { single: 70, multipart: 67 },
  })
  planner.approve("ʻ", "'")

  var load = Load.new(planner)
  for name in ["Sione", "Sālote"] {
    text = "{name}, ʻoku ʻosi hoʻo paʻanga telefoni ʻapongipongi. Fakafonu he ʻaho ni ʻi ha falekoloa."
    load.add(text)

    wording = planner.cheapest(text)
    plan = planner.plan(wording.text)
    for segment in plan.segments { Console.print("{plan.encoding}: {segment}") }
  }

  Console.print("{load.as_written.segments} segments as written, {load.saved()} saved")
  for culprit in load.culprits() { Console.print("{culprit.character} is in {culprit.messages}") }
}
```

Sione's notice gets apostrophes and drops to one segment. Sālote's ā keeps hers wide, so nothing would be saved, and it goes out as written.

| Call | What it gives |
|-|-|
| `Planner.new(settings)` | A planner. It fails with `BadCapacity` unless 1 ≤ multipart ≤ single. |
| `planner.approve(character, replacement)` | Permission to replace that one character, as it's spelled. Approve ā, Ā, and a with a combining macron separately. It fails with `BadSubstitution`. |
| `planner.encoding(text)` | `:narrow` or `:wide` |
| `planner.plan(text)` | The encoding and the segments of the text as it's written |
| `planner.cost(text)` | The encoding, and the number of units and segments |
| `planner.wide_characters(text)` | Each character that forces the wide encoding, with its byte offset |
| `planner.cheapest(text)` | The cheapest wording, as below, with its cost and saving |
| `Load.new(planner)`, `load.add(text)` | Running totals: `as_written`, `with_substitutions`, `rewritten_messages`, `saved()` and `culprits()`. A load has its own copy of the planner, so approve substitutions first. |

A character is what a person sees, so a vowel and its combining macron stay together. A call that has to split a message fails with `CharacterTooLong` if one character wouldn't fit in a segment. Each code point in `alphabet` or `double_cost` is a symbol, so list an accented letter as one code point. Narrow capacities count one unit for each symbol, or two for a double-cost one, and wide capacities count UTF-16 code units. Packing the segments' bytes and headers is left to your gateway.

demo/main.stet totals 10,000 notices, with the GSM 03.38 alphabet from demo/carrier.stet. Build and run it with `stet build demo/main.stet -o tmp/demo && tmp/demo`.

## The cheapest wording
An approval is only a permission. `cheapest` and a load choose among the message as written and three wordings, each made from the message as written by replacing only approved characters:

| Wording | What's replaced | When it counts |
|-|-|-|
| A, made narrow | Each wide character | The result is narrow. |
| B, made narrow and short | Each wide character, and each narrow one whose replacement is narrow and takes fewer narrow units | The result is narrow. The message may have been narrow already. |
| C, made short | Each character whose replacement takes fewer wide units | The message is wide as written. The result may have either encoding. |

Each costs what its own text costs. One that can't be split is passed over, and so is one that would join two characters, as dropping a zero-width space from between an "a" and a macron would. The others still count. The fewest segments win, and a tie goes to the message as written, then A, then B, then C. So with ʻ → ', é → e and [ → ( approved, "René" keeps its é, and a bracket changes only if that saves a further segment.

No other mix is tried, though one might save more. In particular, a replacement that helps only by moving a cut isn't made: 152 letters, a € and 152 more take three segments even with € → EU approved, though they'd then fit in two.

## Speed
Vector lookups classify 64 bytes at a time, and make the usual substitutions in the same pass. On one core with AVX-512, adding a personalized notice to a load, finding its cheapest wording and splitting it take about 230 ns in all, or 580 ns with AVX2. A planner holds roughly 10 KB and a load 15 KB, and adding a usual notice only allocates for a new culprit. bench/sends.stet times that on sends of 100,000 notices, and bench/main.stet times single calls, unusual notices and very long messages.

Some messages get the same answers in a slower way, which takes about a microsecond for a notice:
- Those of more than 744 bytes.
- Those with a character that's neither a lone Latin, Greek or Cyrillic letter, symbol or emoji, nor an ASCII letter with one mark. A flag is one example.
- Those with ASCII that's outside the alphabet.
- Those with an approved character that can't be replaced in place. To be replaced in place, it has to be wide and have two or three bytes, and its replacement has to be single-cost and no longer in bytes. There's room for up to 64 of them.
- Those for which wording C wins, or comes close. If the benchmark's ʻ is removed rather than made an apostrophe, that about doubles the time of a send.

## What's proved
These hold for any settings, approvals and message, on the vector code and the quick paths as well as the slow one. The claims are in smsplan.stet and load.stet, and the plain definitions that they use are in rules.stet, cuts.stet and proofs/planner.stet.

Encoding and splitting:
- Capacities are accepted exactly when 1 ≤ multipart ≤ single.
- The narrow encoding is chosen exactly when every code point is listed in `alphabet` or `double_cost`.
- `wide_characters` lists each character that has any other code point, whole and in order, and nothing else.
- A plan's segments rejoin to the exact message, and none is empty unless the message is.
- No segment is over its capacity, and a message takes one segment exactly when it fits the single capacity.
- Every cut is at the edge of a character, as far as "Where the proofs stop" says.
- `cost` counts the message's units, and the segments that `plan` returns.

Substitutions:
- An approval is accepted exactly when it names one character and contradicts no earlier one. It changes no other approval.
- `cheapest` returns the wording that "The cheapest wording" chooses, ties included, and none of the others that count takes fewer segments. A wording is taken to join nothing if each replacement starts and ends at the edge of a character, or inside a CR LF.
- So only approved characters are replaced, a narrow one only by something shorter, and a message is changed only if that saves a segment.
- Approving a narrow character never loses what wording A saved. A further approval can still lose what B or C saved, as by making it join two characters.
- The cost and the saving that it reports are what `cost` gives for the two texts.

Loads:
- The totals start at 0. Adding a message adds its encoding and segments, as `cost` counts them to one total and as `cheapest` counts them to the other.
- Both totals count the same number of messages, and a message counts as rewritten exactly when `cheapest` saves a segment.
- `saved()` is the difference between the two totals' segments.
- `plan`, `cost`, `cheapest` and a load all refuse the same messages, and one that a load refuses changes nothing in it.

No call panics, unless one of a load's running counts passes 2^56. That doesn't cover running out of memory.

`stet prove` in a program that imports the package goes over some of these proofs again, which takes about a minute the first time.

### Where the proofs stop
They take Stet's `unicode` package at its word on where a character starts and ends. They also take a few shortcuts in characters.stet as given, such as that two Latin letters never join, and that CR LF is one character. So what's proved of a cut is that it's between two code points, where either a shortcut or that package puts an edge. The characters that are replaced or listed, and the edges of each replacement, are found in the same two ways.

## What's only tested
The shortcuts are tested against the `unicode` package, for each code point that they cover beside a few chosen neighbors. The rest are tested against a plain version that goes a character at a time (tests/plain.stet), on generated alphabets, capacities, approvals and messages, and on the benchmark's notices:
- The edges that are found backward from a cut are those that reading forward gives, so each segment shows the same characters alone as it does in the message.
- A rewritten message still shows each character that wasn't approved, apart from a CR and an LF that meet.
- A split message's segments are as few as they can be.
- A message that has to be split is only refused for a character that's too long, and the refusal gives the first one's offset.
- A load's culprits are complete, rightly counted and in order, and `messages()` is the sum of a total's two counts.

Those tests cover the proved rules too, and test/at_scale.stet compares the two versions in a built program, on the real vector instructions.

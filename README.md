# smsplan
smsplan is a Stet package that works out how many segments a text message needs, and which characters force it into the more expensive wide encoding. It was written for a Tongan carrier's bulk notices, where a single ā or ʻ can turn one segment into three.

You supply the narrow alphabet, its double-cost symbols and the segment capacities, and you approve any substitutions, such as an apostrophe for ʻ. The package finds each message's cheapest wording, splits it and totals the send. Packing the segments' bytes and headers is left to your gateway.

## Sending a bulk notice
This program keeps each subscriber's name as it's written, takes the cheapest wording of the rest, splits it and reads the totals. In your own Stet project, run `stet add PATH/TO/smsplan carrier/smsplan`, and save it as src/main.stet.

```stet
import carrier/smsplan { Capacity, Load, Part, Planner, Settings }

fn main() {
  var planner = Planner.new(Settings {
    alphabet: "ABCDEFGHIJKLMNOPQRSTUVWXYZabcdefghijklmnopqrstuvwxyz0123456789 .,!?'",
    double_cost: "[]€",
    narrow: Capacity { single: 160, multipart: 153 },
    wide: Capacity { single: 70, multipart: 67 },
  })

  planner.approve("ʻ", "'")
  planner.approve("ā", "aa")
  planner.approve("ō", "oo")

  // A load takes its own copy of the planner, so approve substitutions first.
  var load = Load.new(planner)
  for name in ["Sione", "Sālote"] {
    var text = "Mālō "
    parts = [Part { start: text.size, end: text.size + name.size }]
    text.add("{name}, ʻoku ʻosi hoʻo paʻanga telefoni ʻapongipongi. Fakafonu he ʻaho ni.")

    wording = planner.cheapest_keeping(text, parts)
    plan = planner.plan_between_words(wording.text)
    for segment in plan.segments { Console.print("{plan.encoding} |{segment}|") }

    load.add_keeping(text, parts)
  }

  Console.print("Segments as written: {load.as_written.segments}")
  Console.print("Segments to send: {load.with_substitutions.segments}")
  Console.print("Saved: {load.saved()}")
  Console.print("Price of keeping the names: {load.price()}")
  for culprit in load.culprits() {
    Console.print("{culprit.character} is in {culprit.messages} notices")
  }
}
```

Then `stet run src/main.stet` prints this:

```text
narrow |Maaloo Sione, 'oku 'osi ho'o pa'anga telefoni 'apongipongi. Fakafonu he 'aho ni.|
wide |Mālō Sālote, ʻoku ʻosi hoʻo paʻanga telefoni ʻapongipongi. Fakafonu|
wide | he ʻaho ni.|
Segments as written: 4
Segments to send: 3
Saved: 1
Price of keeping the names: 1
ā is in 2 notices
ō is in 2 notices
ʻ is in 2 notices
```

Sione's notice is reworded, and drops from two segments to one. Sālote's name has an ā, so her notice stays wide. Rewording the rest would save nothing, so it goes out as written. Respelling her name would have saved one segment, and that's the *price* of keeping it. The *culprits* are the characters that made the notices wide.

If you have nothing to keep, call `cheapest` and `load.add`, which take no parts. For a larger example, run `stet run demo/main.stet` in this folder. It totals 10,000 notices, with the GSM 03.38 alphabet from demo/carrier.stet.

## What's proved
These hold for any settings, approvals and message, and `stet prove` checks them.

- **The encoding is right.** It's narrow exactly when every code point is in your lists, and `wide_characters` lists just the characters that have any other.
- **A split loses nothing.** With either split, the segments rejoin to the exact message, fit their capacity and end at the edge of a character. None is empty unless the message is. `plan` fills each one, and `cost` counts them rightly.
- **Only approved characters change,** and only if that saves a segment. Each kept part goes out as it was written, and no message is changed into a blank one.
- **The wording is the one that the rules below choose,** with the right cost, saving and price. `changes` lists just what was replaced, and making those changes gives exactly the wording.
- **A split between words ends each segment at its last word break,** if cutting the whole message that way takes as many segments as `plan` does. Otherwise each segment either ends there or is filled.
- **A load's totals, saving and price are the sums of its messages'.** A call that it refuses changes nothing in it.
- **Capacities, approvals and parts are refused just as described below.** Apart from bad parts, every call that counts or cuts segments refuses the same messages.
- **No call panics,** unless memory runs out or one of a load's counts passes 2^56.

Two more rules hold because the code checks its own answer, and returns `plan`'s cuts if the check fails. That a split between words takes as many segments as `plan` is checked on every call. That its cut length is no greater is checked whenever it has to pass over a word break.

The proofs don't define a character. They take Stet's `unicode` package at its word, along with a few shortcuts, such as that two Latin letters never join.

Your own program can make claims about a wording with `planner.text_to_send(text, parts)` and `smsplan.with_changes(text, changes)`, as tests/importer.stet does. Its first `stet prove` may take a minute or so.

## What's only tested
The shortcuts are tested against the `unicode` package. The rules in this list are tested on generated settings and messages, mostly against a plain version that goes a character at a time (tests/plain.stet).

- Each segment shows the same characters alone as it does in the message, and a wording still shows each character that wasn't approved.
- A message's segments are as few as they can be.
- A split between words passes over a word break only for the reasons given below. One that uses every word break has no greater a cut length than `plan`'s.
- A message is only refused for a character that's too long, and the refusal gives the first one's offset and the capacity.
- A load's culprits are complete, rightly counted and in order, and `messages()` is the sum of a total's two counts.

`stet test --scripts` runs these tests, which cover the proved rules too. It also compares the two versions in a built program, on the real vector instructions.

## The calls
| Call | What it gives |
|-|-|
| `Planner.new(settings)` | A planner |
| `planner.approve(character, replacement)` | Permission to replace that character |
| `planner.encoding(text)` | `:narrow` or `:wide` |
| `planner.cost(text)` | The encoding, and the number of units and segments |
| `planner.wide_characters(text)` | Each character that forces the wide encoding, with its byte offset |
| `planner.cheapest(text)` | The cheapest wording, with its cost and saving |
| `planner.cheapest_keeping(text, parts)` | The same with those parts kept, and its price |
| `planner.changes(text)`, `planner.changes(text, parts)` | Each character that the wording replaces, in order, with its byte offset and its replacement |
| `planner.plan(text)`, `planner.plan_between_words(text)` | The encoding and the segments of the text, just as it's given |
| `Load.new(planner)`, `load.add(text)`, `load.add_keeping(text, parts)` | Running totals |

## The finer rules
### Characters and units
A character is what a person sees, so a vowel and its combining macron are one, and so is CR LF. An approval covers one spelling, so approve ā, Ā, and a with a combining macron separately.

Narrow capacities count one unit for each symbol, or two for a double-cost one. Wide capacities count UTF-16 code units. A message that fits the `single` capacity isn't split, and each segment of a longer one has the `multipart` capacity.

Each code point in `alphabet` or `double_cost` is a symbol, so list an accented letter as one code point. **Don't put separators in those lists.** With `double_cost: "[ ] €"`, every space costs double.

### The cheapest wording
An approval is only a permission. The package chooses among the message as written and three wordings, each made from it by replacing only approved characters.

| Wording | What's replaced | When it qualifies |
|-|-|-|
| A, made narrow | Each wide character | The result is narrow. |
| B, made narrow and short | Each wide character, and each narrow one whose replacement is narrow and takes fewer narrow units | The result is narrow. The message may have been narrow already. |
| C, made short | Each character whose replacement takes fewer wide units | The message is wide as written. The result may have either encoding. |

The fewest segments win, and a tie goes to the message as written, then A, then B, then C. So with ʻ → ', é → e and [ → ( approved, the é in "René" stays, and a bracket changes only if that saves a further segment.

A wording is passed over as a whole in three cases, and the others still qualify:
- It can't be split.
- It's blank, which means that it's empty or holds only spaces (U+0020), line feeds and carriage returns. A message that's blank as written is accepted.
- It would join two characters, as dropping a zero-width space from between an "a" and a macron would. A CR and an LF may meet, whether or not they're kept.

### Kept parts
A part is a start and an end, as byte offsets in the message as written, with the end left out. Parts may come in any order, and may touch or overlap. A character is kept whole if any of its bytes is in a part, so an empty part keeps nothing.

The same character elsewhere in the message can still be replaced. A kept wide character rules out A and B, but C may still save a segment. Parts don't affect where segments are cut.

The price is the wording's segments, less those of the cheapest wording with nothing kept. It's negative in the rare case where keeping helps, as by stopping C from joining two characters or being blank.

### Splitting between words
`plan` fills each segment, so it may cut a word or a link in two. `plan_between_words` is for phones that show the segments one at a time. It takes just as many, so costs and totals hold for either split.

A *word break* is a place with a space (U+0020) or a line feed just before or just after it, unless that's inside a character. A hyphen, a full stop, a tab or a no-break space doesn't make one. Each segment but the last ends at the last word break that fits, so the spaces after its last word stay with it if there's room. There are two exceptions:
- Going from the first segment to the last, one is filled if it has no word break, or if ending there would cost the message a segment. So 150 letters, " malo " and 148 more are cut before "malo", but with 149 they're cut inside it.
- If those cuts would have a greater *cut length* than `plan`'s, you get `plan`'s. The cut length is the total units of the words that a segment ends inside, each counted once. A word runs from one word break, or end of the message, to the next.

### Loads
A load may mix `add` and `add_keeping`. Its `as_written` totals the messages as they were given, and `with_substitutions` totals the wordings that would be sent. `saved()` is the difference in segments, and `rewritten_messages` counts the messages that change. `price()` is the sum of the prices, and `priced_messages` counts those above zero. `culprits()` takes no notice of parts, and lists the characters in the most messages first, with ties in code point order.

### What's refused
| Failure | When it happens |
|-|-|
| `BadCapacity` | A capacity doesn't have 1 ≤ multipart ≤ single. |
| `BadSubstitution` | An approval doesn't name exactly one character, or gives it a second, different replacement. |
| `BadPart` | A part doesn't have 0 ≤ start ≤ end ≤ the message's size. Its `place` is that of the first bad one in the list, counting from 0. This comes before `CharacterTooLong`. |
| `CharacterTooLong` | A message has to be split, and one of its characters doesn't fit in a segment. |

## Limits
- **The package sets no limit on a message's segments,** so check the count against your network's. With the example's capacities, 39,016 letters take 256 segments, though the standard multipart header counts only to 255.
- **A split between words can still cut a link,** even one that `plan` leaves whole, since the package can't know which words are links.
- **No other mix of substitutions is tried,** though one might save more. 152 letters, a € and 152 more take three segments even with € → EU approved, though they'd then fit in two.
- **A further approval can lose a saving,** as by making B or C blank. It's proved that approving a narrow character never loses what A saved.

## Speed
These are rough times for a usual notice, on one core with AVX-512. The programs in bench/ measure them.

| Job | Time |
|-|-|
| Adding it to a load, finding its cheapest wording and splitting it | 200 ns, or 500 ns with only AVX2 |
| The same, with its name kept | 300 ns |
| Splitting it between words | 125 ns, against 65 ns for `plan` |

A message of more than 744 bytes, or one with an unusual character or substitution, takes a slower path of about a microsecond for a notice. So does every call of `changes`. At the worst that was found, keeping names takes five to six times as long as keeping nothing, and splitting between words takes five times as long as `plan`. Time grows in step with a message's size, and 100 MB is split in 0.1 to 6 s. A planner holds roughly 10 KB, and a load 15 KB.

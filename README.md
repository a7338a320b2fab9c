# smsplan
A Stet package that works out how many segments a text message needs, and which characters force it into the wide encoding. One ā or ʻ can turn a one-segment notice into three. You supply the narrow alphabet, its double-cost symbols and the capacities. It chooses the encoding, splits the text, totals a bulk send, and shows what the substitutions that you approve would save.

Add it to your project with `stet add PATH/TO/smsplan carrier/smsplan`, and then:

```stet
import carrier/smsplan { Capacity, Load, Planner, Settings }

fn main() {
  var planner = Planner.new(Settings {
    alphabet: "ABCDEFGHIJKLMNOPQRSTUVWXYZabcdefghijklmnopqrstuvwxyz0123456789 .,!?'",
    double_cost: "[]€",
    narrow: Capacity { single: 160, multipart: 153 },
    wide: Capacity { single: 70, multipart: 67 },
  })
  planner.approve("ʻ", "'")

  var load = Load.new(planner)
  for name in ["Sione", "Sālote"] {
    text = "{name}, ʻoku ʻosi hoʻo paʻanga telefoni ʻapongipongi. Fakafonu he ʻaho ni ʻi ha falekoloa."
    load.add(text)

    wording = planner.cheapest(text)
    plan = planner.plan(wording.text)
    for segment in plan.segments { Console.print("{plan.encoding}: {segment}") }
  }

  Console.print("{load.as_written.segments} segments as written, {load.saved()} saved")
  for culprit in load.culprits() { Console.print("{culprit.character} is in {culprit.messages}") }
}
```

Sione's notice gets apostrophes and drops to one segment. Sālote's ā keeps hers wide, so nothing would be saved, and it goes out as written.

| Call | What it gives |
|-|-|
| `Planner.new(settings)` | A planner. It fails with `BadCapacity` unless 1 ≤ multipart ≤ single. |
| `planner.approve(character, replacement)` | Permission to replace that one character, as it's spelled. Approve ā, Ā, and a with a combining macron separately. It fails with `BadSubstitution`. |
| `planner.encoding(text)` | `:narrow` or `:wide` |
| `planner.plan(text)` | The encoding and the segments of the text as it's written |
| `planner.plan_between_words(text)` | The same, with the cuts moved back to word breaks, as below |
| `planner.cost(text)` | The encoding, and the number of units and segments |
| `planner.wide_characters(text)` | Each character that forces the wide encoding, with its byte offset |
| `planner.cheapest(text)` | The cheapest wording, as below, with its cost and saving |
| `planner.cheapest_keeping(text, parts)` | The cheapest wording that keeps those parts as written, with its cost, saving and price. It fails with `BadPart`. |
| `planner.changes(text)`, `planner.changes(text, parts)` | Each character that the one wording or the other changes, with its byte offset and its replacement |
| `Load.new(planner)`, `load.add(text)`, `load.add_keeping(text, parts)` | Running totals: `as_written`, `with_substitutions`, `rewritten_messages`, `saved()`, `price()`, `priced_messages` and `culprits()`. A load has its own copy of the planner, so approve substitutions first. |

A character is what a person sees, so a vowel and its combining macron stay together. A call that has to split a message fails with `CharacterTooLong` if one character wouldn't fit in a segment. Each code point in `alphabet` or `double_cost` is a symbol, so list an accented letter as one code point. Narrow capacities count one unit for each symbol, or two for a double-cost one, and wide capacities count UTF-16 code units. Packing the segments' bytes and headers is left to your gateway.

- **Neither `alphabet` nor `double_cost` has separators.** A space or a comma in one is a symbol. So `double_cost: "[ ] €"` makes every space cost double, and "malo " 30 times then counts as 180 units and not 150.
- **The package sets no limit on a message's segments,** so check the count against your network's limit. 39,016 letters are planned as 256 segments, though the standard multipart header counts only to 255.

demo/main.stet totals 10,000 notices, with the GSM 03.38 alphabet from demo/carrier.stet. Build and run it with `stet build demo/main.stet -o tmp/demo && tmp/demo`.

## The cheapest wording
An approval is only a permission. `cheapest` and a load choose among the message as written and three wordings, each made from the message as written by replacing only approved characters:

| Wording | What's replaced | When it counts |
|-|-|-|
| A, made narrow | Each wide character | The result is narrow. |
| B, made narrow and short | Each wide character, and each narrow one whose replacement is narrow and takes fewer narrow units | The result is narrow. The message may have been narrow already. |
| C, made short | Each character whose replacement takes fewer wide units | The message is wide as written. The result may have either encoding. |

Each costs what its own text costs. One that can't be split is passed over. So is a blank one, which is empty or holds only spaces (U+0020), line feeds and carriage returns, though a message that's blank as written is accepted. And so is one that would join two characters, as dropping a zero-width space from between an "a" and a macron would. It's passed over as a whole, even if that means that a further approval loses a saving, and the others still count. The fewest segments win, and a tie goes to the message as written, then A, then B, then C. So with ʻ → ', é → e and [ → ( approved, "René" keeps its é, and a bracket changes only if that saves a further segment.

No other mix is tried, though one might save more. In particular, a replacement that helps only by moving a cut isn't made: 152 letters, a € and 152 more take three segments even with € → EU approved, though they'd then fit in two.

## Keeping a name or a link
An approval applies everywhere in a message, so it can respell a name or break a link. To keep one as written, note where it goes as you fill in the notice:

```stet
import carrier/smsplan { Load, Part, Planner }

fn notify(planner: Planner, edit load: Load, name: Str) {
  var text = "Mālō e lelei "
  parts = [Part { start: text.size, end: text.size + name.size }]
  text.add(name)
  text.add(", ʻoku ʻosi hoʻo paʻanga telefoni ʻapongipongi. Fakafonu he ʻaho ni.")

  load.add_keeping(text, parts)
  wording = planner.cheapest_keeping(text, parts)
  Console.print("{wording.text} (price {wording.price})")
  for change in planner.changes(text, parts) {
    Console.print("  {change.character} → {change.replacement} at byte {change.offset}")
  }
}
```

With ʻ → ', ā → aa and ō → oo approved, Sione's notice has eight changes and drops to one segment. Sālote's goes out as written, at a price of 1.

- **A part** is a start and an end, as byte offsets in the message as written, with the end left out. Parts may come in any order, and may touch or overlap. A character is kept, whole, if any of its bytes is in a part, so an empty part keeps nothing.
- **A part is bad** unless 0 ≤ start ≤ end ≤ the message's size. The call then fails with a `BadPart`, whose `place` is that of the first bad one in the list, counting from 0. That comes before `CharacterTooLong`.
- **The choice** is as above, except that a kept character is never replaced. The same character elsewhere still can be. So a kept wide character rules out A and B, and C may still save a segment. Parts don't affect where segments are cut, so a link may still be split between two. `plan_between_words` makes that rarer, but doesn't rule it out.
- **The price** is the wording's segments, less those of the cheapest wording with nothing kept. It's negative in the rare case where keeping helps, as by stopping C from joining two characters or being blank.
- **The changes** are in the message's order, and a message that goes as written has none. They borrow from the message and the planner.
- **A load** may mix `add` and `add_keeping`. Its `with_substitutions`, `rewritten_messages` and `saved()` are those of the wordings that would be sent. `price()` is the sum of their prices, and `priced_messages` counts those with a price above zero. Its `as_written` and `culprits()` take no notice of parts.

## Splitting between words
`plan` fills each segment, so it may cut a word or a link in two. For phones that show the segments one at a time, call `plan_between_words` in its place. It takes any text, such as a cheapest wording:

```stet
import carrier/smsplan { Planner }

fn send(planner: Planner, text: Str) {
  wording = planner.cheapest(text)
  for segment in planner.plan_between_words(wording.text).segments { Console.print(segment) }
}
```

Sālote's notice from the first example then ends its first segment with "Fakafonu he ", and starts its second with "ʻaho".

- **A word break** is a place with a space (U+0020) or a line feed just before it or just after it. A hyphen, a full stop, a tab or a no-break space doesn't make one. One that's inside a character, as between a CR and its LF or a space and its mark, doesn't count.
- **Each segment but the last** ends at the last word break that fits. So it keeps as many of the spaces after its last word as fit, and the rest start the next. With no word break, it's filled as `plan` fills it.
- **It never takes an extra segment,** so `cost`, the savings and a load's totals hold for either split. Going from the first segment to the last, one is filled if ending at its word break would make the message take more. So **a word or a link can still be cut if the message nearly fills its segments.** 150 letters, " malo " and 148 more are cut before "malo", but with 149 they're cut inside it.
- **It never has a greater cut length than `plan`.** A word is the text between two neighboring word breaks or ends of the message. A split's cut length is the total length of the words that a segment ends inside, each counted once, in the units of the message's encoding. If the cuts above would have a greater cut length than `plan`'s, you get `plan`'s. A tie keeps the cuts above.
- **It may even cut a link that `plan` leaves whole,** to spare words that are at least as long in all. The package can't know which words are links.
- **As with `plan`,** a message that fits in one segment isn't split, and the same messages are refused, for the same reason.

## Speed
Vector lookups classify 64 bytes at a time, and make the usual substitutions in the same pass. On one core with AVX-512, adding a personalized notice to a load, finding its cheapest wording and splitting it take about 230 ns in all, or 580 ns with AVX2. A planner holds roughly 10 KB and a load 15 KB, and adding a usual notice only allocates for a new culprit. bench/sends.stet times that on sends of 100,000 notices, and bench/main.stet times single calls, unusual notices and very long messages.

Some messages get the same answers in a slower way, which takes about a microsecond for a notice:
- Those of more than 744 bytes.
- Those with a character that's neither a lone Latin, Greek or Cyrillic letter, symbol or emoji, nor an ASCII letter with one mark. A flag is one example.
- Those with ASCII that's outside the alphabet.
- Those with an approved character that can't be replaced in place. To be replaced in place, it has to be wide and have two or three bytes, and its replacement has to be single-cost and no longer in bytes. There's room for up to 64 of them.
- Those for which wording C wins, or comes close. If the benchmark's ʻ is removed rather than made an apostrophe, that about doubles the time of a send.

Keeping each notice's name takes that send from about 190 ns a notice to 300, or to 350 if every name is wide, and bench/keeping.stet times it. Each call with parts allocates a sorted copy of them. A notice goes the slower way if a part cuts through a code point or parts a letter from its mark, or if its name is wide and C wins or comes close. The worst that was found is five to six times as long as keeping nothing (it has measured from 4.9 to 6.1), where ʻ is removed, every vowel is approved and every name is wide. `changes` always goes the slower way. A message of 500 KB with 100,000 parts takes about 50 ms.

Splitting a bulk send between words takes about twice as long as `plan`, or 125 ns a notice against 65, and bench/between_words.stet times it. A notice with too little room to spare takes three to five times as long, since it's split again and the cut lengths are compared. The time grows in step with a message's size, and 100 MB takes from 0.1 to 2 s, or about 5 s if every character has a space inside it.

## What's proved
These hold for any settings, approvals and message, on the vector code and the quick paths as well as the slow one. The claims are in smsplan.stet, between_words.stet, kept_parts.stet, changes.stet and load.stet, and most of the plain definitions that they use are in rules.stet, keeping.stet, cuts.stet, word_breaks.stet, proofs/planner.stet and proofs/between_words.stet.

Encoding and splitting:
- Capacities are accepted exactly when 1 ≤ multipart ≤ single.
- The narrow encoding is chosen exactly when every code point is listed in `alphabet` or `double_cost`.
- `wide_characters` lists each character that has any other code point, whole and in order, and nothing else.
- A plan's segments rejoin to the exact message, and none is empty unless the message is.
- No segment is over its capacity, and a message takes one segment exactly when it fits the single capacity.
- Every cut is at the edge of a character. "Where the proofs stop" says what's assumed about those edges.
- `plan` fills each segment of a split message with as many characters as fit.
- `cost` counts the message's units, and the segments that `plan` returns.

Splitting between words:
- The segments rejoin to the exact message, so no space is dropped and nothing is added.
- The encoding is `plan`'s. As with `plan`, each segment fits its capacity and ends at the edge of a character, and none is empty unless the message is.
- Every cut is at the last word break that fits, provided that cutting the whole message that way takes as many segments as `plan` does. A segment with no word break is filled.
- In any other message, each segment either ends at its last word break or is filled, which may cut a word or a link. Its cut length is no greater than `plan`'s. That's checked on each such call, by a count that's proved right. Which segments are filled is only tested.
- It refuses just the messages that `plan` does.
- It takes as many segments as `plan`. That's checked on every call, and `plan`'s cuts would be returned if the check failed, which no test has seen.

Substitutions:
- An approval is accepted exactly when it names one character and contradicts no earlier one. It changes no other approval.
- `cheapest` chooses as "The cheapest wording" describes, ties included. Of wordings A, B and C, none that counts takes fewer segments than its choice.
- Only approved characters are replaced, a narrow one only by something shorter, and a message is changed only if that saves a segment.
- No message is changed into a blank one, whether or not parts are kept.
- In the chosen wording, each replacement starts and ends at the edge of a character, or between a CR and an LF. That's what the proofs mean by joining no characters.
- Approving a narrow character never loses what wording A saved. A further approval can still lose what B or C saved, as by making it blank or making it join two characters.
- The cost that `cheapest` reports is what `cost` gives for the wording. Its saving is the message's segments as written, less the wording's.

Kept parts and changes:
- `cheapest_keeping` makes the same choice with the kept characters left alone, and reports its cost and saving as `cost` counts them. Its price is its segments, less those of `cheapest`.
- The bytes of each part are in the wording, together and as they were written.
- A call with a bad part is refused, with the first one's place. Otherwise it's refused exactly when `cost` refuses the message.
- `changes` lists just the characters that the wording replaces, whole and in order, and none if the message goes as written. Each was approved with that replacement, and has no byte in a part.
- Making those changes to the message gives exactly the wording.

Loads:
- The totals start at 0. `as_written` counts each message's encoding and segments as `cost` gives them, and `with_substitutions` as `cheapest` or `cheapest_keeping` does.
- Both totals count the same number of messages, and a message counts as rewritten exactly when its wording saves a segment.
- `saved()` is the difference between the two totals' segments.
- `price()` is the sum of the prices, and `priced_messages` counts those above zero. `saved()` plus `price()` is what `cheapest` saves on the same messages.
- Bad parts aside, `plan`, `cost`, `cheapest` and a load all refuse the same messages. A call that a load refuses changes nothing in it.

No call panics, unless one of a load's running counts passes 2^56. That doesn't cover running out of memory.

A program that imports the package can make its own claims about a wording. `planner.text_to_send(text, parts)` is the wording's text, with `[]` for no parts, and `smsplan.with_changes(text, changes)` is a message with some changes made. tests/importer.stet uses them to prove that only approved characters were changed, and that no kept one was.

`stet prove` in a program that imports the package goes over some of these proofs again, which takes about a minute the first time.

### Where the proofs stop
The proofs take Stet's `unicode` package at its word on where a character starts and ends. They also take a few shortcuts in characters.stet as given, such as that two Latin letters never join, and that CR LF is one character. So what's proved of a cut is that it's between two code points, where either a shortcut or that package puts an edge. The characters that are replaced or listed, and the edges of each replacement, are found in the same two ways.

## What's only tested
The shortcuts are tested against the `unicode` package, for each code point that they cover beside a few chosen neighbors. The rest are tested against a plain version that goes a character at a time (tests/plain.stet), on generated alphabets, capacities, approvals, messages and parts, and on the benchmark's notices:
- The edges that are found backward from a cut are those that reading forward gives, so each segment shows the same characters alone as it does in the message.
- A rewritten message still shows each character that wasn't approved, apart from a CR and an LF that meet.
- A split message's segments are as few as they can be.
- A split between words passes over a segment's last word break only if that would cost a segment, or if `plan` has the smaller cut length. Its refusals give the same offset and capacity as `plan`'s.
- One with room for all its word breaks has no greater a cut length than `plan`'s.
- A message that has to be split is only refused for a character that's too long, and the refusal gives the first one's offset.
- A load's culprits are complete, rightly counted and in order, whatever is kept, and `messages()` is the sum of a total's two counts.

Those tests cover the proved rules too, and test/at_scale.stet compares the two versions in a built program, on the real vector instructions.

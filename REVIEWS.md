# Reviews

## 2027-01-08, at 67874ec
No bug was found.

### What was tried
Callers were built in a separate project that added the package.
- **Every call, against a model** written in Python from README.md's rules, with another library's character edges. All 344,000 generated messages and 6,000 loads agreed, a third of them built without AVX-512. They had odd alphabets, capacities from 1 to the largest Int, hundreds of approvals, and parts that were bad, overlapped or cut a code point. The text had marks, CR LF, flags, joined emoji, Hangul, Indic conjuncts and NUL.
- **Size.** Splitting, rewording, listing and adding to a load were timed on 22 repeated patterns, at 2 MB and 20 MB, with three wide capacities and up to 200,000 parts. Time grew in step with size, and no call took over 2 s. Approving every code point and then loading a message with them all took 3 s. Culprits were counted rightly in loads of a million messages with 254, 255, 256 or 372 ʻ each.
- **README.md.** Its first example runs as described, the other two compile, and tests/importer.stet's claims prove in that project.

### For the owner to decide
These follow README.md and NOTES.md, but could hurt a user. All use the GSM settings, and "150 x" is the letter x, 150 times.

1. **Asking for a split between words can break a link that `plan` leaves whole.** An early word break uses up the spare room, and a later segment is then filled. With "Kātaki Lūseane, ko hoʻo moʻua ki he māhina ni ko e T$122.50. Totongi ʻi homau ʻōfisi ʻi Muʻa kimuʻa he ʻaho 20, https://t.to/a1B2c3 ke ʻoua naʻa motuhi hoʻo laine. Mālō hoʻo ngāue mo kimautolu.", `plan` cuts only "Totong" / "i", and `plan_between_words` cuts "https://t.to/a1B" / "2c3". It can even cut more words than `plan`. In 150 x + " malo " + 141 x + " t.to/pay " + 143 x + " t.to/pay " + 150 x, `plan` cuts only "malo", and it cuts both links.
2. **A word or a link is cut where keeping it whole would cost a segment,** and the caller isn't told. That's NOTES.md's open question, and allowing the segment would settle 1 too. In 10,000 wide notices from three of the benchmark's wordings, each with that 19-character link between two random words, `plan` cut 2,184 links. `plan_between_words` still cut 407, of which `plan` had left 17 whole.
3. **There's no limit on segments.** 39,016 x, or 17,086 ā, is planned as 256 with no warning, though the standard multipart header counts only to 255.
4. **An alphabet typed with combining accents makes too much narrow.** With the alphabet "a e" + U+0301, "a" + U+0301 is called narrow, and the one-code-point é wide. An earlier ticket settled that README.md's warning is enough.
5. **Two unusual sends miss their tickets' "about three times".** In the best of five runs on a noisy machine, splitting notices of seven full wide segments between words took 3.5 times as long as `plan`. The worst send in bench/keeping.stet took 4.9 times as long as keeping nothing, where README.md says about four. Both are under a microsecond a notice.

The other named gaps behave as described: € → EU isn't used just to move a cut, a further approval can lose a saving, a replacement isn't replaced again, and a character that's too long is refused even if it has a replacement.

## 2027-01-08, a second review, at 7115e2c
No bug was found.

### What was tried
This one looked where the first didn't, again from a separate project that added the package.
- **Every short text.** Both splits, their refusals and `wide_characters` were compared with a search of all possible cuts, which read characters forward by the `unicode` package. That took in all 50 million texts of up to six code points from 19 kinds, with two alphabets and capacities of 2 to 5, and all 22 million of 7 to 12 pieces from a, space, ~ and CR LF. Every code point was also put in 57 contexts. No split took more segments than it needed, or passed over a word break that cost nothing.
- **Sequences of calls.** 400 sessions of 156,000 messages in all agreed with a new Python model, down to the words of a message's refusal. They had late and refused approvals, planners that were saved and restored, loads that were copied and then both added to, and culprits read partway. Each message was a slice of a longer text, often between code points that would have joined it. Sizes were near a capacity, the end of a vector or the quick path's 744 bytes.
- **Other builds.** Those sessions gave the same answers in plain, development, `--min --no-avx512` and release builds. `stet release` passes on the package, and `stet prove deps --fresh` in the importer. The demo runs. Builds for JavaScript, Wasm and ARM Linux compile, but **weren't run**.
- **Sharing and long runs.** 32 loads made from one planner gave the same totals on threads, in tasks and one after another. Memory stayed at 0.5 MB over 20 million messages, of which 690,000 were refused.
- **Capacity against time.** On 17 patterns of 4 MB, such as flags and spaces inside characters, raising the capacity from 67 to 600,000 didn't slow a split between words or a load. No call took over 0.3 s.

### For the owner to decide
These follow README.md and NOTES.md, and add to the first review's list. All use the GSM settings.

1. **A wording can be empty.** With 😀 → nothing approved, `cheapest` turns 36 😀 into the empty message, with one segment saved, so the subscriber would get a blank text.
2. **A segment in the middle of a message can be a single space.** Split between words, 148 x + " malo " + 153 y gives 148 x + " malo" / " " / 153 y. A phone that shows segments one at a time would show a blank one, and a gateway that trims them would have an empty one. It takes a word that fills a segment.
3. **A list of symbols that's typed with spaces between them makes the space cost double.** With `double_cost: "[ ] €"`, "malo " 30 times is counted as 180 units and two segments, where it would be 150 and one, and there's no warning.

Three more named gaps behave as described. A CR and an LF may meet in a wording. A word that ends its segment exactly stays there before an LF, but moves to the next before a CR LF. And ā and "a" + U+0304 need separate approvals, and are listed as two culprits that look the same.

# Notes

## Open questions for the owner
1. **Is a letter with a separate mark one character?** It's taken to be. "ā" can be typed as one code point, or as "a" and a combining macron, and neither is ever split. The same goes for a flag, a joined emoji and CR LF: a character is a Unicode grapheme cluster. A gateway that cuts between any two code points may therefore count fewer segments.
2. **Should an approved substitution be made when it saves nothing?** It isn't, since a lost mark can change a Tongan word. A message gets all of its approved substitutions if together they save a segment, and otherwise none. So with é → e approved, an é is lost along with a ʻ, though it fits the narrow alphabet. And a further approval can cost a saving: ʻ → ' brings "ʻ€" and 157 more letters to one segment, but with € → EUR too it takes two. The alternative is to search for the fewest substitutions that save the most.
3. **Does the "plain check" have to run on every message?** It's taken to be a reference that the vector code has to agree with on every message, without being run. Running it would undo what the vector code gains.
4. **Can a symbol of the alphabet be several code points?** It's taken not to be, so each code point in the two lists is a symbol of its own. An "a" with a combining macron in `double_cost` therefore makes every "a" cost double, and a macron narrow on any letter. The alternative is to refuse such a list, which would also refuse one that means to list the mark by itself.

## Rules that must always hold
1. No letter or mark is changed unless its substitution was approved.
2. A message's segments rejoin to the exact message.
3. No segment is over its capacity.
4. No character is split between two segments.
5. The narrow encoding is chosen only when every character fits it, and then always.
6. A message takes no more segments than it needs, and the totals and savings are those of the segments that would be sent.
7. Every character that forces a message into the wide encoding is reported, and no other.

## Other rules
- An empty message takes one narrow segment.
- There's no limit on a message's segments, though a network may have one.
- A message is refused if it has to be split, and one of its characters is too long for a segment, even if that character has an approved replacement.
- A replacement isn't replaced in its turn. It may be empty, and needn't be narrow.
- A message gets none of its substitutions if one would join two characters, as dropping a zero-width space from between an "a" and a macron would. A CR and an LF may meet, since neither is a letter or a mark.
- Approving a second, different replacement for a character is refused.

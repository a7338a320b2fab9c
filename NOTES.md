# Notes

## Rules that must always hold
1. No letter or mark is changed unless its substitution was approved, and a kept character is never changed.
2. A message is changed only if that saves a segment, and never into a blank one.
3. A character that fits the narrow alphabet is replaced only by something shorter, in narrow units for wording B and wide units for C.
4. The wording that's sent takes no more segments than any other that qualifies.
5. Making a wording's listed changes to the message gives exactly that wording, and each of them was approved.
6. The narrow encoding is chosen exactly when every character fits it. Every character that doesn't is reported, and no other.
7. However a message is split, its segments rejoin to the exact message, stay within capacity, split no character and are as few as they can be.
8. A split between words never has a greater cut length than the ordinary split.
9. Totals and savings are those of the segments that would be sent. A load's saving plus its price is what the same messages would save with nothing kept.

## Other rules
- An empty message takes one narrow segment.
- A message that's refused for a character that's too long is refused even if that character has an approved replacement.
- A replacement isn't replaced in its turn. It may be empty, and needn't be narrow.
- Two spellings of a character, such as ā and an a with a combining macron, are separate culprits.
- A segment of a split message may hold nothing but spaces, as when one comes before a very long word in a split between words.

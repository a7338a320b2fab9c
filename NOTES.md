# Notes

## Open questions for the owner
None.

## Rules that must always hold
1. No letter or mark is changed unless its substitution was approved, and no message is changed unless that saves a segment.
2. A message's segments rejoin to the exact message.
3. No segment is over its capacity.
4. No character is split between two segments.
5. The narrow encoding is chosen only when every character fits it, and then always.
6. A message takes no more segments than it needs, and the totals and savings are those of the segments that would be sent.
7. Every character that forces a message into the wide encoding is reported, and no other.
8. A character that fits the narrow alphabet is replaced only by something shorter, in narrow units for wording B and wide units for C.
9. The wording that's sent takes no more segments than any of the others that count, and a load totals exactly those wordings.
10. A kept character is sent exactly as it was written, whatever is approved.
11. Making a wording's listed changes to the message gives exactly that wording, and each of them was approved.
12. A load's saving plus the sum of its prices is what the same messages would save with nothing kept.
13. Splitting between words drops no space and adds nothing. Rules 2 to 6 hold for it too, so it passes over a word break that's inside a character or would cost a segment.
14. A caller who doesn't ask for a split between words gets segments that are each as full as they can be.
15. A split between words never has a greater cut length than the ordinary split, and takes just as many segments.
16. No message is ever changed into a blank one.

## Other rules
- An empty message takes one narrow segment.
- A message is refused if it has to be split, and one of its characters is too long for a segment, even if that character has an approved replacement.
- A replacement isn't replaced in its turn. It may be empty, and needn't be narrow.
- A CR and an LF that meet in a wording don't count as joined, since neither is a letter or a mark. That goes for kept ones too.
- Approving a second, different replacement for a character is refused.
- A segment of a split message may hold nothing but spaces, as when one comes before a very long word in a split between words.

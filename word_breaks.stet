// Finds word breaks, which are the places with a space or a line feed on either side.

import ./blocks { Block, block_size }
import ./characters

// Returns the last word break after `start`, up to and including `end`. One that's inside a
// character, such as a CR LF, doesn't count. A character has to start at `start`.
pub inline fn last_break(text: Str, start: Size, end: Size) -> Size? {
  require end < text.size

  var latest = end
  while latest > start {
    gap = try last_gap(text.bytes[..latest + 1], start)
    at = min(gap + 1, latest)
    if characters.start_at(text, start, at) == at { return at }
    latest = at - 1
  }

  none
}

// Returns the offset of the last space or line feed from `first` on.
inline fn last_gap(bytes: [u8], first: Size) -> Size? {
  var end: Size = bytes.size
  while end > first {
    at = max(end - block_size, first)
    block = Block.load(bytes[..end], at)
    gaps = block.equal_to(' ') | block.equal_to('\n')
    if gaps != 0 { return block.start + 63 - gaps.leading_zeros() }
    end = at
  }

  none
}

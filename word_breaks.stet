// Finds word breaks, which are the places with a space or a line feed on either side.

import masks
import ./blocks { Block, block_size }
import ./characters
import ./utf8 { byte_at }

spec fn is_gap(byte: u8) -> Bool { byte == ' ' or byte == '\n' }

// There's a word break at `at`, and it isn't inside a character. One has to start at `start`.
pub spec fn is_break(text: [u8], start: Int, at: Int) -> Bool {
  (is_gap(byte_at(text, at - 1)) or is_gap(byte_at(text, at)))
    and characters.character_start(text, start, at) == at
}

// The last of those after `start`, up to and including `end`.
pub spec fn latest_break(text: [u8], start: Int, end: Int) -> Int? {
  decreases end - start
  claim if result is some(at) { start < at <= end and is_break(text, start, at) }
  claim every later in (result else start) + 1..end + 1 { not is_break(text, start, later) }

  if end <= start { return none }
  if is_break(text, start, end) { end } else { latest_break(text, start, end - 1) }
}

// Returns the last word break after `start`, up to and including `end`. One that's inside a
// character, such as a CR LF, doesn't count. A character has to start at `start`.
pub inline fn last_break(text: Str, start: Size, end: Size) -> Size? {
  require end < text.size
  proved require text.is_boundary(start)
  claim result == latest_break(text, start, end)
  claim if result is some(at) { characters.is_edge(text, start, at) }
  claim never panics
  claim terminates

  var latest = end
  while latest > start {
    invariant latest <= end
      and every later in latest + 1..end + 1 { not is_break(text, start, later) }

    gap = try last_gap(text.bytes[..latest + 1], start)
    at = min(gap + 1, latest)
    if characters.start_at(text, start, at) == at { return at }
    latest = at - 1
  }

  none
}

// Returns the first word break after `after`, or else the end of the text.
pub inline fn next_break(text: Str, after: Size) -> Size {
  require after < text.size
  claim after < result <= text.size and (result == text.size or is_break(text, 0, result))
  claim text.is_boundary(result)
  claim every earlier in after + 1..result { not is_break(text, 0, earlier) }
  claim never panics
  claim terminates

  var passed = after
  while passed < text.size {
    invariant after <= passed <= text.size
      and every earlier in after + 1..passed + 1 { not is_break(text, 0, earlier) }

    gap = first_gap(text, passed) else return text.size
    at = max(gap, passed + 1)
    if characters.start_at(text, 0, at) == at { return at }
    passed = at
  }

  text.size
}

// Returns the offset of the first space or line feed from `first` on.
inline fn first_gap(bytes: [u8], first: Size) -> Size? {
  claim if result is some(at) { first <= at < bytes.size and is_gap(bytes[at]) }
  claim every earlier in first..(result else bytes.size) { not is_gap(bytes[earlier]) }
  claim never panics
  claim terminates

  for at in first..bytes.size by block_size {
    block = Block.load(bytes, at)
    gaps = gaps_in(block)
    if gaps != 0 { return block.start + masks.first_set_bit(gaps) }
  }

  none
}

// Returns the offset of the last space or line feed from `first` on.
inline fn last_gap(bytes: [u8], first: Size) -> Size? {
  claim if result is some(at) { first <= at < bytes.size and is_gap(bytes[at]) }
  claim every later in (result else first - 1) + 1..bytes.size { not is_gap(bytes[later]) }
  claim never panics
  claim terminates

  var end: Size = bytes.size
  while end > first {
    at = max(end - block_size, first)
    block = Block.load(bytes[..end], at)
    gaps = gaps_in(block)
    if gaps != 0 { return block.start + blocks.last_lane(gaps) }
    end = at
  }

  none
}

inline fn gaps_in(block: Block) -> u64 { block.equal_to(' ') | block.equal_to('\n') }

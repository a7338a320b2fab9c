// Counts a text in the units that capacities are given in. In either encoding a code point takes
// one unit or two, so a block's units are the bits of two masks.

part proofs/units

import masks
import ./alphabet { Alphabet }
import ./blocks { Block, ByteSet, block_size, ones_below }
import ./packing
import ./utf8

pub type Encoding = narrow | wide

pub data Length { encoding: Encoding, units: Size }

// A code point that's outside the alphabet starts at `at`.
pub spec fn is_wide_at(text: [u8], at: Int, alphabet: Alphabet) -> Bool {
  utf8.starts_at(text, at) and alphabet.units(utf8.point_at(text, at)) == 0
}

pub spec fn encoding_of(text: [u8], alphabet: Alphabet) -> Encoding {
  if every i in 0..text.size { not is_wide_at(text, i, alphabet) } { :narrow } else { :wide }
}

// A code point of two units starts at `at`.
pub spec fn is_double_at(text: [u8], at: Int, encoding: Encoding, alphabet: Alphabet) -> Bool {
  utf8.starts_at(text, at) and match encoding {
    :narrow => alphabet.units(utf8.point_at(text, at)) == 2
    :wide => text[at] >= 0xf0
  }
}

pub spec fn units_at(text: [u8], at: Int, encoding: Encoding, alphabet: Alphabet) -> Int {
  Int(utf8.starts_at(text, at)) + Int(is_double_at(text, at, encoding, alphabet))
}

// The units of the code points that start before `end`.
pub spec fn units_before(text: [u8], end: Int, encoding: Encoding, alphabet: Alphabet) -> Int {
  decreases end
  claim 0 <= result <= 2 * max(end, 0)

  if end <= 0 { return 0 }
  units_before(text, end - 1, encoding, alphabet) + units_at(text, end - 1, encoding, alphabet)
}

pub spec fn total(text: [u8], alphabet: Alphabet) -> Int {
  units_before(text, text.size, encoding_of(text, alphabet), alphabet)
}

// The offset of the first code point from `start` on that doesn't fit in `room` units.
pub spec fn reach(
  text: [u8],
  start: Int,
  room: Int,
  encoding: Encoding,
  alphabet: Alphabet,
) -> Int {
  decreases text.size - start
  claim if 0 <= start <= text.size and room >= 0 {
    is_reach(text, start, room, encoding, alphabet, result)
  }

  needed = units_at(text, start, encoding, alphabet)
  if start >= text.size or needed > room { return start }
  reach(text, start + 1, room - needed, encoding, alphabet)
}

pub spec fn is_reach(
  text: [u8],
  start: Int,
  room: Int,
  encoding: Encoding,
  alphabet: Alphabet,
  end: Int,
) -> Bool {
  limit = units_before(text, start, encoding, alphabet) + room
  start <= end <= text.size
    and text.is_boundary(end)
    and units_before(text, end, encoding, alphabet) <= limit
    and (end == text.size or units_before(text, end + 1, encoding, alphabet) > limit)
}

// A *basic* byte is ASCII that isn't `notable`. With the alphabet's notable bytes, each byte of a
// basic text is a character of one narrow unit. With the substitutions', none is approved either.
pub spec fn is_all_basic(text: [u8], notable: ByteSet) -> Bool {
  every i in 0..text.size { text[i] < 0x80 and not notable.has(text[i]) }
}

pub inline fn is_basic_ascii(text: Str, notable: ByteSet) -> Bool {
  claim result == is_all_basic(text, notable)
  claim never panics
  claim terminates

  if text.size < block_size {
    return Block.load_padded(text.bytes, 0).unusual(notable) == 0
  }

  last = text.size - block_size
  for at in 0..last by block_size {
    invariant every i in 0..min(at, text.size) { text[i] < 0x80 and not notable.has(text[i]) }

    if Block.load_whole(text.bytes, at).unusual(notable) != 0 { return false }
  }

  Block.load_whole(text.bytes, last).unusual(notable) == 0
}

// Chooses the encoding, and counts the text's units in it.
pub simd fn measure(text: Str, alphabet: Alphabet) -> Length {
  claim result.encoding == encoding_of(text, alphabet)
  claim result.units == total(text, alphabet)
  claim never panics
  claim terminates

  var code_points: Size = 0, narrow_doubles: Size = 0, wide_doubles: Size = 0, is_narrow = true
  for at in 0..text.size by block_size {
    invariant is_narrow == every i in 0..at { not is_wide_at(text, i, alphabet) }
    invariant 0 <= code_points <= at and 0 <= wide_doubles <= at and 0 <= narrow_doubles <= at
    invariant code_points + wide_doubles == units_before(text, min(at, text.size), :wide, alphabet)
    invariant if is_narrow {
      code_points + narrow_doubles == units_before(text, min(at, text.size), :narrow, alphabet)
    }

    block = Block.load(text.bytes, at)
    code_points += block.starts().count_ones()
    wide_doubles += block.four_byte_starts().count_ones()
    proof block_is_counted(
      block,
      block.starts(),
      block.four_byte_starts(),
      text,
      at,
      :wide,
      alphabet,
    )
    if is_narrow {
      found = double_cost_starts(block, text, alphabet)
      is_narrow = found is not none
      if found is some(doubles) {
        narrow_doubles += doubles.count_ones()
        proof block_is_counted(block, block.starts(), doubles, text, at, :narrow, alphabet)
      }
    }
  }

  if is_narrow {
    Length { encoding: :narrow, units: code_points + narrow_doubles }
  } else {
    Length { encoding: :wide, units: code_points + wide_doubles }
  }
}

// Counts the units of a piece of a message, given the encoding that `measure` chose for the whole.
pub inline fn count(text: Str, encoding: Encoding, alphabet: Alphabet) -> Size {
  proved require encoding is :wide or encoding_of(text, alphabet) is :narrow
  claim result == units_before(text, text.size, encoding, alphabet)
  claim never panics
  claim terminates

  var counted: Size = 0
  for at in 0..text.size by block_size {
    block = Block.load(text.bytes, at)
    doubles = two_unit_starts(block, text, encoding, alphabet)

    proof block_is_counted(block, block.starts(), doubles, text, at, encoding, alphabet)
    counted += block.starts().count_ones() + doubles.count_ones()
  }

  counted
}

// Returns the first bytes of the block's code points that take two units. The text has to fit the
// encoding.
inline fn two_unit_starts(block: Block, text: Str, encoding: Encoding, alphabet: Alphabet) -> u64 {
  match encoding {
    :narrow => double_cost_starts(block, text, alphabet) else panic("the text isn't narrow")
    :wide => block.four_byte_starts()
  }
}

// Returns the first bytes of the block's double-cost symbols, or none if the block has a code point
// that's outside the alphabet.
inline fn double_cost_starts(block: Block, text: Str, alphabet: Alphabet) -> u64? {
  proved require every k in 0..block_size {
    if has_bit(block.live, k) {
      block.start + k < text.size and block.lanes[k] == text[block.start + k]
    }
  }

  claim (result is not none) == every i in block.start..block.start + block_size {
    not (has_bit(block.live, i - block.start) and is_wide_at(text, i, alphabet))
  }

  claim if result is some(found) {
    every k in 0..block_size {
      has_bit(found, k)
        == (has_bit(block.live, k) and is_double_at(text, block.start + k, :narrow, alphabet))
    }
  }

  claim never panics
  claim terminates

  if block.in_set(alphabet.ascii_outside) != 0 { return none }

  var doubles = block.in_set(alphabet.ascii_double), left = block.non_ascii_starts()
  while left != 0 {
    invariant every k in 0..block_size {
      if has_bit(left, k) {
        has_bit(block.live, k) and block.lanes[k] >= 0xc0 and not has_bit(doubles, k)
      } else if has_bit(block.live, k) {
        not is_wide_at(text, block.start + k, alphabet)
          and has_bit(doubles, k) == is_double_at(text, block.start + k, :narrow, alphabet)
      } else {
        not has_bit(doubles, k)
      }
    }

    lane = masks.first_set_bit(left)
    proof utf8.is_decoded(text, block.start + lane)
    match alphabet.fit(utf8.code_point_at(text, block.start + lane)) {
      :outside => return none
      :single => {}
      :double => doubles |= u64(1) << lane
    }

    left = masks.clear_first_set_bit(left)
  }

  doubles
}

// Returns where the longest run of whole code points from `start` that fits in `capacity` units
// ends. The encoding has to be the one that `measure` chose.
pub simd fn furthest_end(
  text: Str,
  start: Size,
  capacity: Size,
  encoding: Encoding,
  alphabet: Alphabet,
) -> Size {
  proved require start <= text.size and encoding == encoding_of(text, alphabet)
  claim is_reach(text, start, capacity, encoding, alphabet, result)
  claim never panics
  claim terminates

  spec limit = units_before(text, start, encoding, alphabet) + capacity
  var room = capacity
  for at in start..text.size by block_size {
    invariant room == limit - units_before(text, min(at, text.size), encoding, alphabet)

    block = Block.load(text.bytes, at)
    starts = block.starts()
    doubles = two_unit_starts(block, text, encoding, alphabet)

    needed = starts.count_ones() + doubles.count_ones()
    proof block_is_counted(block, starts, doubles, text, at, encoding, alphabet)
    if needed > room {
      lane = first_lane_over(starts, doubles, room)
      proof lanes_are_counted(block, starts, doubles, text, at, encoding, alphabet, lane)
      proof lanes_are_counted(block, starts, doubles, text, at, encoding, alphabet, lane + 1)
      return block.start + lane
    }

    room -= needed
  }

  text.size
}

// Going back from `end` to `first`, returns the offset of the code point that takes the units over
// `capacity`, if one does. The encoding has to be the one that `measure` chose.
pub simd fn last_left_out(
  text: Str,
  first: Size,
  end: Size,
  capacity: Size,
  encoding: Encoding,
  alphabet: Alphabet,
) -> Size? {
  proved require first <= end <= text.size and encoding == encoding_of(text, alphabet)
  claim if result is some(at) { first <= at < end and utf8.starts_at(text, at) }
  claim never panics
  claim terminates

  var room = capacity, counted_from = end
  while counted_from > first {
    invariant counted_from <= end

    at = max(counted_from - block_size, first)
    block = Block.load(text.bytes[..counted_from], at)
    starts = block.starts()
    doubles = two_unit_starts(block, text, encoding, alphabet)

    needed = starts.count_ones() + doubles.count_ones()
    if needed > room {
      return block.start + first_lane_over(starts, doubles, needed - room - 1)
    }

    room -= needed
    counted_from = at
  }

  none
}

// Returns the lane of the first code point that doesn't fit in `room` units. Where that is can't be
// predicted, so this narrows it down to a quarter three times, with no branches.
inline fn first_lane_over(starts: u64, doubles: u64, room: Size) -> Size {
  proved require starts.count_ones() + doubles.count_ones() > room
  claim result < block_size
  claim ones_below(starts, result) + ones_below(doubles, result) <= room
  claim ones_below(starts, result + 1) + ones_below(doubles, result + 1) > room
  claim never panics
  claim terminates

  // So the room runs out somewhere in the block.
  proof blocks.ones_are_counted(starts)
  proof blocks.ones_are_counted(doubles)
  prove every k in 0..65 { ones_below(0, k) == 0 }
  if doubles == 0 { return packing.nth_lane(starts, room) }

  of_sixteen = first_quarter_over(starts, doubles, room, 0, 16)
  of_four = first_quarter_over(starts, doubles, room, of_sixteen, 4)
  first_quarter_over(starts, doubles, room, of_four, 1)
}

// The room runs out in one of the `count` lanes from `lane` on.
spec fn runs_out(starts: u64, doubles: u64, room: Int, lane: Int, count: Int) -> Bool {
  lane + count <= block_size
    and ones_below(starts, lane) + ones_below(doubles, lane) <= room
    and ones_below(starts, lane + count) + ones_below(doubles, lane + count) > room
}

// Of the four runs of `quarter` lanes from `lane` on, returns the start of the first not to fit.
inline fn first_quarter_over(
  starts: u64,
  doubles: u64,
  room: Size,
  lane: Size,
  quarter: Size,
) -> Size {
  proved require quarter >= 1 and runs_out(starts, doubles, room, lane, 4 * quarter)
  claim runs_out(starts, doubles, room, result, quarter)

  var fitting = 0
  for quarters in 1..4 {
    invariant runs_out(
      starts,
      doubles,
      room,
      lane + fitting * quarter,
      if fitting == quarters - 1 { (4 - fitting) * quarter } else { quarter },
    )

    below = blocks.lanes_below(lane + quarters * quarter)

    // Counts only grow, so if this quarter fits then so did those before it.
    proof {
      blocks.low_ones_are_counted(starts, lane + quarters * quarter)
      blocks.low_ones_are_counted(doubles, lane + quarters * quarter)
      blocks.ones_grow(starts, lane + fitting * quarter + quarter, lane + quarters * quarter)
      blocks.ones_grow(doubles, lane + fitting * quarter + quarter, lane + quarters * quarter)
    }

    fitting += Int((starts & below).count_ones() + (doubles & below).count_ones() <= room)
  }

  lane + fitting * quarter
}

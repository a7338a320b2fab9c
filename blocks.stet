// Classifies 64 bytes of UTF-8 at a time. Each answer is a mask, with a bit for each byte.

part proofs/blocks

import masks
import ./utf8 { byte_at }

pub const block_size = 64

// One vector.
pub type Row = [u8; block_size]

// A set of ASCII bytes, laid out for a vector shuffle. A byte's low six bits choose an offset, and
// adding that to the byte sets its top bit just if it's a member. Two bytes share each offset, and
// 0, 64, 128 and 192 choose neither, the higher, both and the lower.
pub type ByteSet { offsets: Row }

pub fn ByteSet.has(self, byte: Ascii) -> Bool { u8(byte) +% @offsets[byte & 63] >= 0x80 }

pub fn ByteSet.add(edit self, byte: Ascii) {
  claim every other: Ascii { @has(other) == (other == byte or (old self).has(other)) }

  self = ByteSet.where_true(other => other == byte or @has(other))
}

pub fn ByteSet.new() -> ByteSet {
  claim every byte: Ascii { not result.has(byte) }

  ByteSet { offsets: [0; block_size] }
}

pub fn ByteSet.where_true(is_member: fn(Ascii) -> Bool) -> ByteSet {
  ByteSet.of_members(List.filled_by(128, byte => is_member(u8(byte))))
}

fn ByteSet.of_members(members: [Bool]) -> ByteSet {
  require members.size == 128
  claim every byte: Ascii { result.has(byte) == members[byte] }

  var set = ByteSet.new()
  for low in 0..64 {
    set.offsets[low] = match (members[low], members[low + 64]) {
      (false, false) => 0
      (false, true) => 64
      (true, true) => 128
      (true, false) => 192
    }
  }

  set
}

// Lane 0 holds the text's byte at `start`. No mask has a bit for a lane that isn't `live`.
pub data Block { start: Size, lanes: Row, live: u64 }

// The block holds these bytes, and just those from `first` up to `end` are live.
pub spec fn Block.shows(self, bytes: [u8], first: Int, end: Int) -> Bool {
  @start <= first <= end <= min(@start + block_size, bytes.size)
    and (every k in 0..block_size { @lanes[k] == byte_at(bytes, @start + k) })
    and every k in 0..block_size { has_bit(@live, k) == (first <= @start + k < end) }
}

pub inline fn Block.load_whole(bytes: [u8], start: Size) -> Block {
  require start + block_size <= bytes.size
  claim result.start == start and result.shows(bytes, start, start + block_size)

  var lanes = [u8(0); block_size]
  for k in 0..block_size { lanes[k] = bytes[start + k] }
  Block { start, lanes, live: u64.max_value() }
}

// Loads the 64 bytes from `start` on, with zeros after the end.
pub inline fn Block.load_padded(bytes: [u8], start: Size) -> Block {
  require start <= bytes.size
  claim result.start == start and result.shows(bytes, start, min(start + block_size, bytes.size))

  size = bytes.size - start
  if size >= block_size { return Block.load_whole(bytes, start) }

  var padded = [u8(0); block_size], lanes = [u8(0); block_size]
  padded[..size].copy_from(bytes[start..])
  for k in 0..block_size { lanes[k] = padded[k] }
  Block { start, lanes, live: lanes_below(size) }
}

// Loads the 64 bytes from `at` on, or as many as are left. Messages are short, so the last block
// matters as much as the others. It overlaps the one before it, which saves copying it.
pub inline fn Block.load(bytes: [u8], at: Size) -> Block {
  require at < bytes.size
  claim result.shows(bytes, at, min(at + block_size, bytes.size))

  if bytes.size < block_size { return Block.load_padded(bytes, 0).only(~lanes_below(at)) }

  start = min(at, bytes.size - block_size)
  Block.load_whole(bytes, start).only(~lanes_below(at - start))
}

pub inline fn Block.only(self, live: u64) -> Block {
  Block { start: @start, lanes: @lanes, live: @live & live }
}

pub inline fn lanes_below(lane: masks.Lane64) -> u64 {
  claim every k in 0..block_size { has_bit(result, k) == (k < lane) }

  (u64(1) << lane) - 1
}

pub inline fn last_lane(mask: u64) -> masks.Lane64 {
  require mask != 0
  claim has_bit(mask, result)
    and every k in 0..block_size { k <= result or not has_bit(mask, k) } by bits

  63 - mask.leading_zeros()
}

// How many of a mask's bits are set below `lane`.
pub spec fn ones_below(mask: u64, lane: Int) -> Int {
  decreases lane
  claim 0 <= result <= max(lane, 0)

  if lane <= 0 { 0 } else { ones_below(mask, lane - 1) + Int(has_bit(mask, lane - 1)) }
}

pub inline fn Block.in_set(self, set: ByteSet) -> u64 {
  claim every k in 0..block_size {
    has_bit(result, k) == (has_bit(@live, k) and @lanes[k] < 0x80 and set.has(@lanes[k]))
  }

  var found = [u8(0); block_size]
  for k in 0..block_size {
    found[k] = (@lanes[k] +% set.offsets[Int(@lanes[k] & 63)]) & ~@lanes[k]
  }

  top_bits(found) & @live
}

// Each byte that's in the set, or that isn't ASCII.
pub inline fn Block.unusual(self, set: ByteSet) -> u64 {
  claim every k in 0..block_size {
    has_bit(result, k) == (has_bit(@live, k) and (@lanes[k] >= 0x80 or set.has(@lanes[k])))
  }

  var found = [u8(0); block_size]
  for k in 0..block_size {
    found[k] = (@lanes[k] +% set.offsets[Int(@lanes[k] & 63)]) | @lanes[k]
  }

  top_bits(found) & @live
}

// Of those, the bytes that start a code point. Past ASCII, they're the ones whose second bit is
// set.
pub inline fn Block.unusual_starts(self, set: ByteSet) -> u64 {
  claim every k in 0..block_size {
    has_bit(result, k)
      == (has_bit(@live, k) and (@lanes[k] >= 0xc0 or (@lanes[k] < 0x80 and set.has(@lanes[k]))))
  }

  var found = [u8(0); block_size]
  for k in 0..block_size {
    byte = @lanes[k]
    found[k] = (byte & (byte +% byte)) | (~byte & (byte +% set.offsets[Int(byte & 63)]))
  }

  top_bits(found) & @live
}

pub inline fn Block.equal_to(self, byte: u8) -> u64 {
  claim every k in 0..block_size {
    has_bit(result, k) == (has_bit(@live, k) and @lanes[k] == byte)
  }

  masks.bitmask_x64(k => @lanes[k] == byte) & @live
}

inline fn top_bits(row: Row) -> u64 { masks.bitmask_x64(k => row[k] >= 0x80) }

// The first byte of every code point.
pub inline fn Block.starts(self) -> u64 {
  claim every k in 0..block_size {
    has_bit(result, k) == (has_bit(@live, k) and not (0x80 <= @lanes[k] < 0xc0))
  }

  masks.bitmask_x64(k => (@lanes[k] & 0xc0) != 0x80) & @live
}

pub inline fn Block.other_than(self, byte: u8) -> u64 {
  claim every k in 0..block_size {
    has_bit(result, k) == (has_bit(@live, k) and @lanes[k] != byte)
  }

  masks.bitmask_x64(k => @lanes[k] != byte) & @live
}

// The first byte of each code point that isn't ASCII.
pub inline fn Block.non_ascii_starts(self) -> u64 {
  claim every k in 0..block_size {
    has_bit(result, k) == (has_bit(@live, k) and @lanes[k] >= 0xc0)
  }

  masks.bitmask_x64(k => @lanes[k] >= 0xc0) & @live
}

// The first byte of each code point above U+FFFF.
pub inline fn Block.four_byte_starts(self) -> u64 {
  claim every k in 0..block_size {
    has_bit(result, k) == (has_bit(@live, k) and @lanes[k] >= 0xf0)
  }

  masks.bitmask_x64(k => @lanes[k] >= 0xf0) & @live
}

// Classifies 64 bytes of UTF-8 at a time. Each answer is a mask, with a bit for each byte.

import masks

pub const block_size = 64

// A set of ASCII bytes, laid out for a vector shuffle. A byte's low four bits choose a column, and
// its high four choose a bit of that column.
pub type ByteSet { columns: [u8; 16] }

// The bytes above ASCII have no bit, so they're in no set.
const column_bits: [u8; 16] = [1, 2, 4, 8, 16, 32, 64, 128, 0, 0, 0, 0, 0, 0, 0, 0]

pub fn ByteSet.new() -> ByteSet { ByteSet { columns: [0; 16] } }

pub fn ByteSet.add(edit self, byte: Ascii) { @columns[byte & 15] |= column_bits[byte >> 4] }

pub fn ByteSet.where_true(is_member: fn(Ascii) -> Bool) -> ByteSet {
  var set = ByteSet.new()
  for byte in 0..128 {
    if is_member(u8(byte)) { set.add(u8(byte)) }
  }

  set
}

// Lane 0 holds the text's byte at `start`. No mask has a bit for a lane that isn't `live`.
pub type Block { pub readonly start: Size, lanes: [u8; block_size], live: u64 }

// Loads the 64 bytes from `at` on, or as many as are left. Messages are short, so the last block
// matters as much as the others. It overlaps the one before it, which saves copying it.
pub inline fn Block.load(bytes: [u8], at: Size) -> Block {
  require at < bytes.size

  var lanes = [u8(0); block_size]
  if bytes.size < block_size {
    var padded = [u8(0); block_size]
    padded[..bytes.size].copy_from(bytes)
    for k in 0..block_size { lanes[k] = padded[k] }
    return Block { start: 0, lanes, live: lanes_below(bytes.size) & ~lanes_below(at) }
  }

  start = min(at, bytes.size - block_size)
  for k in 0..block_size { lanes[k] = bytes[start + k] }
  Block { start, lanes, live: ~lanes_below(at - start) }
}

pub inline fn lanes_below(lane: masks.Lane64) -> u64 { (u64(1) << lane) - 1 }

pub inline fn Block.in_set(self, set: ByteSet) -> u64 {
  columns = set.columns
  var found = [u8(0); block_size]
  for k in 0..block_size {
    found[k] = columns[Int(@lanes[k] & 15)] & column_bits[Int(@lanes[k] >> 4)]
  }

  masks.bitmask_x64(k => found[k] != 0) & @live
}

// The first byte of every code point.
pub inline fn Block.starts(self) -> u64 {
  masks.bitmask_x64(k => (@lanes[k] & 0xc0) != 0x80) & @live
}

// The first byte of each code point that isn't ASCII.
pub inline fn Block.non_ascii_starts(self) -> u64 {
  masks.bitmask_x64(k => @lanes[k] >= 0xc0) & @live
}

// The first byte of each code point above U+FFFF.
pub inline fn Block.four_byte_starts(self) -> u64 {
  masks.bitmask_x64(k => @lanes[k] >= 0xf0) & @live
}

// Calls `visit` with the offset in the text of each byte that `mask` has a bit for.
pub inline fn Block.each_offset(self, mask: u64, visit: fn(Size)) {
  var left = mask
  while left != 0 {
    visit(@start + masks.first_set_bit(left))
    left = masks.clear_first_set_bit(left)
  }
}

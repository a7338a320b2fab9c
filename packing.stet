// Closes up the lanes of a row that are to be kept, eight at a time.

import masks

// The smallest vector has 16 bytes, so `pack` reads and writes 8 more than a block's 64.
pub const reach = 72

// For each choice among eight lanes, eight bytes that list those that are kept.
const orders: [u8; 257 * 8] = list_orders()

fn list_orders() -> [u8; 257 * 8] {
  var all = [u8(0); 257 * 8]
  for kept in 0..256 {
    var size = 0
    for lane in 0..8 {
      if ((kept >> lane) & 1) == 1 {
        all[kept * 8 + size] = u8(lane)
        size += 1
      }
    }
  }

  all
}

// Writes the lanes that `kept` has a bit for at the start of `out`, and returns how many there are.
pub inline fn pack(lanes: [u8], kept: [u8], edit out: [u8]) -> Size {
  require lanes.size == reach, kept.size == 8, out.size == reach

  var size: Size = 0
  for group in 0..8 {
    bits = kept[group]
    var source = [u8(0); 16], packed = [u8(0); 16]
    for k in 0..16 { source[k] = lanes[group * 8 + k] }
    for k in 0..16 { packed[k] = source[Int(orders[Int(bits) * 8 + k] & 15)] }
    for k in 0..16 { out[size + k] = packed[k] }
    size += bits.count_ones()
  }

  size
}

// Returns the lane that `pack` would move to place `n`. More than `n` have to be kept.
pub inline fn nth_lane(kept: u64, n: masks.Lane64) -> Size {
  // Each byte of `totals` counts the lanes that are kept in its group and in those before it.
  ones: u64 = 0x0101_0101_0101_0101
  pairs = kept - ((kept >> 1) & (ones * 0x55))
  fours = (pairs & (ones * 0x33)) + ((pairs >> 2) & (ones * 0x33))
  totals = ((fours + (fours >> 4)) & (ones * 0x0f)) *% ones

  // A byte keeps its top bit if its total is at most n.
  skipped = 8 * ((ones * u64(n + 0x80) - totals) & (ones * 0x80)).count_ones()
  place = n - Int(u8.wrap((totals <<% 8) >> skipped))
  skipped + orders[Int(u8.wrap(kept >> skipped)) * 8 + place]
}

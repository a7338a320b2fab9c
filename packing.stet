// Closes up the lanes of a row that are to be kept, eight at a time.

import ./blocks { Row }

// `pack` may write over this many bytes, however few it keeps.
pub const reach = 72

// For each choice of eight lanes, the numbers of those that are kept.
const orders: [[u8; 16]; 256] = list_orders()

fn list_orders() -> [[u8; 16]; 256] {
  var all = [[u8(0); 16]; 256]
  for kept in 0..256 {
    var size = 0
    for lane in 0..8 {
      if ((kept >> lane) & 1) == 1 {
        all[kept][size] = u8(lane)
        size += 1
      }
    }
  }

  all
}

// Writes the lanes that `kept` has a bit for at the start of `out`, and returns how many there are.
pub inline fn pack(lanes: Row, kept: u64, edit out: [u8]) -> Size {
  require out.size >= reach

  var size: Size = 0
  for group in 0..8 {
    bits = u8.wrap(kept >> (8 * group))

    // The smallest vector holds two groups.
    var pair = [u8(0); 16], packed = [u8(0); 16]
    for k in 0..16 { pair[k] = lanes[group / 2 * 16 + k] }
    for k in 0..16 {
      packed[k] = pair[Int((orders[bits][k] | u8(group % 2 * 8)) & 15)]
    }

    for k in 0..16 { out[size + k] = packed[k] }
    size += bits.count_ones()
  }

  size
}

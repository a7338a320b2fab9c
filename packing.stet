// Closes up the lanes of a row that a mask selects, eight at a time.

part proofs/packing

import masks
import ./blocks { ones_below }

// The smallest vector has 16 bytes, so `pack` reads and writes 8 more than a block's 64.
pub const reach = 72

// For each choice among eight lanes, eight bytes that list those that are selected.
const orders: [u8; 257 * 8] = list_orders()

fn list_orders() -> [u8; 257 * 8] {
  var all = [u8(0); 257 * 8]
  for selected in 0..256 {
    var size = 0
    for lane in 0..8 {
      if ((selected >> lane) & 1) == 1 {
        all[selected * 8 + size] = u8(lane)
        size += 1
      }
    }
  }

  all
}

// Of the `count` lanes from `first` on, those that `selected` has a bit for.
pub spec fn selected_lanes(lanes: [u8], first: Int, selected: u64, count: Int) -> [u8] {
  decreases count
  claim result.size == ones_below(selected, count)

  if count <= 0 { return [] }

  earlier = selected_lanes(lanes, first, selected, count - 1)
  if has_bit(selected, count - 1) {
    earlier + [lanes.get(first + count - 1) else 0]
  } else {
    earlier
  }
}

pub spec fn mask_at(bytes: [u8], at: Int) -> u64 {
  opaque

  require 0 <= at and at + 8 <= bytes.size <= Size.max_items()
  claim every group in 0..8 { byte_of(result, group) == bytes[at + group] }

  bytes.le64(at) else 0
}

// Writes the lanes that `selected` has a bit for at the start of `out`, and returns how many there
// are.
pub inline fn pack(lanes: [u8], selected: [u8], edit out: [u8]) -> Size {
  require lanes.size == reach, selected.size == 8, out.size == reach
  spec mask = mask_at(selected, 0)
  claim result <= 64 and out[..result] == selected_lanes(lanes, 0, mask, 64)
  claim never panics

  var size: Size = 0
  for group in 0..8 {
    invariant out[..size] == selected_lanes(lanes, 0, mask, 8 * group)

    bits = selected[group]
    pack_group(lanes, group, bits, edit out, size)
    proof group_is_packed(lanes, mask, group, out)
    size += bits.count_ones()
  }

  size
}

// Writes 16 bytes at `at`, which start with the group's lanes that are selected.
inline fn pack_group(lanes: [u8], group: Size, bits: u8, edit out: [u8], at: Size) {
  require lanes.size == reach, group < 8, at + 16 <= out.size
  claim out[..at] == (old out)[..at]
  claim every k in 0..8 {
    out[at + k] == lanes[group * 8 + (orders[Int(bits) * 8 + k] & 15)]
  }

  var source = [u8(0); 16], packed = [u8(0); 16]
  for k in 0..16 { source[k] = lanes[group * 8 + k] }
  for k in 0..16 { packed[k] = source[Int(orders[Int(bits) * 8 + k] & 15)] }
  for k in 0..16 { out[at + k] = packed[k] }
}

// Returns the lane that `pack` would move to place `n`. More than `n` have to be selected.
pub inline fn nth_lane(selected: u64, n: masks.Lane64) -> Size {
  proved require n < selected.count_ones()
  claim has_bit(selected, result) and ones_below(selected, result) == n
  claim never panics
  claim terminates

  totals = running_totals(selected)
  proof totals_count_ones(selected)
  skipped = 8 * bytes_at_most(totals, n)
  prove skipped < 64 and ones_below(selected, skipped) <= n < ones_below(selected, skipped + 8)
  prove u8.wrap((totals <<% 8) >> skipped)
    == if skipped == 0 { 0 } else { byte_of(totals, skipped / 8 - 1) }

  place = n - Int(u8.wrap((totals <<% 8) >> skipped))
  prove place == n - ones_below(selected, skipped)
  proof order_finds_lane(selected, skipped / 8, place)
  skipped + orders[Int(u8.wrap(selected >> skipped)) * 8 + place]
}

const ones: u64 = 0x0101_0101_0101_0101

pub spec fn byte_of(word: u64, group: Int) -> u8 {
  if 0 <= group < 8 { u8.wrap(word >> (8 * group)) } else { 0 }
}

// Each byte counts the lanes that are selected in its group and in those before it.
inline fn running_totals(selected: u64) -> u64 { group_sizes(selected) *% ones }

// Each byte counts the lanes that are selected in its group.
inline fn group_sizes(selected: u64) -> u64 {
  claim every group in 0..8 {
    byte_of(result, group) == byte_of(selected, group).count_ones()
  } by bits

  pairs = selected - ((selected >> 1) & (ones * 0x55))
  fours = (pairs & (ones * 0x33)) + ((pairs >> 2) & (ones * 0x33))
  (fours + (fours >> 4)) & (ones * 0x0f)
}

// Returns how many of the running totals are at most `n`.
inline fn bytes_at_most(totals: u64, n: masks.Lane64) -> Size {
  proved require every group in 0..8 { byte_of(totals, group - 1) <= byte_of(totals, group) <= 64 }
  claim result <= 8
    and every group in 0..8 { (byte_of(totals, group) <= n) == (group < result) } by bits

  // A byte's top bit stays set if its total is at most n.
  ((ones * u64(n + 0x80) - totals) & (ones * 0x80)).count_ones()
}

// Finds and replaces characters in 64 bytes at once. A *swap* is a substitution that can be made in
// place: it replaces a character of two or three bytes with no more than that many bytes.

import masks
import ./blocks { Block, Row, block_size }

// Stands in for each byte that a swap removes. UTF-8 never uses it.
pub const gap: u8 = 0xc0

pub const slot_count = 64

pub type Slot = Int where 0 <= it < slot_count

pub data Swap { character: Text, replacement: Text }
  where 2 <= character.size <= 3 and replacement.size <= character.size

// A perfect hash table with a lane for each slot, so that a lookup is a vector shuffle. A
// character's slot is its last byte, plus a shift that its first byte chooses. Only six bits of a
// last byte can vary, so it's enough to compare the first two bytes with the slot's.
pub type Swaps {
  shifts: Row = [0; slot_count],
  first_bytes: Row = [gap; slot_count],
  second_bytes: Row = [0; slot_count],
  // What to xor into each byte of the character to get its replacement, followed by gaps.
  flips: [Row; 3] = [[0; slot_count]; 3],
  // How many more bytes the character has than its replacement has code points.
  surpluses: Row = [0; slot_count],
  // The character in each slot that's in use.
  pub readonly placed: List<(Slot, Text)> = [],
}

// A swap that finds no free slot is left out, so the caller has to be ready to meet its character.
pub fn Swaps.new(wanted: [Swap]) -> Swaps {
  var swaps = Swaps {}

  // Those that share a shift are placed together, and the largest groups are the hardest to place.
  groups = wanted.group_by(swap => swap.character[0] % slot_count).values()
  for group in groups.sorted_by(group => -group.size) {
    free_slots =
      List.filled_by(slot_count, shift => group.count(swap => swaps.is_free(swap.slot(shift))))
    shift = free_slots.find_max_by(count => count) else panic("there are shifts to try")
    swaps.shifts[group[0].character[0] % slot_count] = u8(shift)
    for swap in group {
      if swaps.is_free(swap.slot(shift)) { swaps.put(swap.slot(shift), swap) }
    }
  }

  swaps
}

fn Swap.slot(self, shift: Size) -> Slot { (@character[@character.size - 1] + shift) % slot_count }

fn Swaps.is_free(self, slot: Slot) -> Bool { @first_bytes[slot] == gap }

fn Swaps.put(edit self, slot: Slot, swap: Swap) {
  @first_bytes[slot] = swap.character[0]
  @second_bytes[slot] = swap.character[1]
  @surpluses[slot] = u8(swap.character.size - swap.replacement.char_count())
  @placed.push((slot, swap.character))
  for i, byte in swap.character.bytes {
    @flips[i][slot] = byte ^ (swap.replacement.get(i) else gap)
  }
}

// A character that starts in one of a block's last two lanes may end in the next, so windows
// overlap by that much.
pub const stride = block_size - 2

// The swaps that start in a block's first `stride` lanes. Only those lanes are live.
pub type Window {
  pub readonly block: Block,
  // The first byte of each swap's character, and its other bytes.
  pub readonly heads: u64,
  pub readonly tails: u64,
  // In the lane of each head, these hold its slot and 0.
  pub readonly slots: Row,
  mismatches: Row,
}

pub inline fn Swaps.window(self, bytes: [u8], start: Size) -> Window {
  require start < bytes.size

  block = Block.load_padded(bytes, start).only(blocks.lanes_below(stride))
  first = block.lanes

  // The last two lanes get their own byte again, and no swap has the same byte twice.
  var second = [u8(0); block_size], third = [u8(0); block_size]
  for k in 0..block_size {
    second[k] = first[if k < stride { k + 1 } else { k }]
  }

  for k in 0..block_size { third[k] = first[(k + 2) % block_size] }

  var slots = [u8(0); block_size], mismatches = [u8(0); block_size]
  for k in 0..block_size {
    last = if starts_short_swap(first[k]) { second[k] } else { third[k] }
    slots[k] = last +% @shifts[Int(first[k] & 63)]
  }

  for k in 0..block_size {
    slot = Int(slots[k] & 63)
    mismatches[k] = (first[k] ^ @first_bytes[slot]) | (second[k] ^ @second_bytes[slot])
  }

  heads = masks.bitmask_x64(k => mismatches[k] == 0)
  long_heads = heads & masks.bitmask_x64(k => not starts_short_swap(first[k]))
  Window { block, heads, tails: (heads <<% 1) | (long_heads <<% 2), slots, mismatches }
}

// A swap of three bytes starts with 0xe0 or more, or with an ASCII letter that has a mark.
inline fn starts_short_swap(byte: u8) -> Bool { i8.wrap(byte) < i8.wrap(0xe0) }

// Returns a column's entry for each swap, in the lane of its head, and 0 in the other lanes.
inline fn Window.look_up(self, column: Row) -> Row {
  var row = [u8(0); block_size]
  for k in 0..block_size {
    row[k] = if @mismatches[k] != 0 { 0 } else { column[Int(@slots[k] & 63)] }
  }

  row
}

// Returns the window's lanes with its swaps made, and their gaps still in place.
pub inline fn Swaps.swapped(self, window: Window) -> Row {
  var lanes = window.block.lanes
  for i in 0..3 {
    flips = window.look_up(@flips[i])
    var moved = [u8(0); block_size]
    for k in 0..block_size { moved[k] = flips[(k + block_size - i) % block_size] }
    for k in 0..block_size { lanes[k] ^= moved[k] }
  }

  lanes
}

// Returns the surplus of each of the window's swaps, in the lane of its head.
pub inline fn Swaps.surpluses_in(self, window: Window) -> Row { window.look_up(@surpluses) }

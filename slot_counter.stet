// Counts how often each slot's swap appears in a message, with a lane for each slot.

import masks
import ./blocks { Row, block_size }
import ./swaps { Slot, Window, slot_count }

// The 64 bytes from `slot_count - slot` on are 1 in that slot's lane, and from `nowhere` on they're
// all 0. It's long enough for any byte to be an offset.
const sliding_one: [u8; 256 + slot_count] = make_sliding_one()
const nowhere: u8 = slot_count + 1

fn make_sliding_one() -> [u8; 256 + slot_count] {
  var bytes = [u8(0); 256 + slot_count]
  bytes[slot_count] = 1
  bytes
}

// A window seldom has more heads than this, apart from the favorite's, and a fixed number of steps
// needs no branch.
const heads_at_once = 4

// Any slot can be the `favorite`. It's counted all at once, and the rest one by one.
pub type SlotCounter { favorite: Slot, favorite_count: u8 = 0, counts: Row = [0; slot_count] }

pub inline fn SlotCounter.new(favorite: Slot) -> SlotCounter { SlotCounter { favorite } }

pub inline fn SlotCounter.add(edit self, window: Window) {
  claim never panics

  var row = [u8(0); block_size]
  for k in 0..block_size { row[k] = slot_count - (window.slots[k] & 63) }
  favorites = window.heads & masks.bitmask_x64(k => row[k] == u8(slot_count - @favorite))
  @favorite_count +%= u8.wrap(favorites.count_ones())

  // A byte is slow to read back from a store of 64. The last one is for when no head is left.
  var offsets = [u8(0); block_size + 1]
  for k in 0..32 { offsets[k] = row[k] }
  for k in 0..32 { offsets[32 + k] = row[32 + k] }
  offsets[block_size] = nowhere

  var left = window.heads & ~favorites
  for _ in 0..block_size / heads_at_once {
    for _ in 0..heads_at_once {
      offset = Int(offsets[masks.first_set_bit(left)])
      for k in 0..slot_count { @counts[k] +%= sliding_one[offset + k] }
      left = masks.clear_first_set_bit(left)
    }

    if left == 0 { return }
  }
}

// Each count is modulo 256.
pub inline fn SlotCounter.finish(self) -> Row {
  var counts = [u8(0); slot_count]
  for k in 0..slot_count {
    counts[k] = if u8(k) == u8(@favorite) { @favorite_count } else { @counts[k] }
  }

  counts
}

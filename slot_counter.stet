// Counts how often each slot's swap appears in a message, with a lane for each slot.

part proofs/slot_counter

import masks
import ./blocks { Row, block_size }
import ./swaps { Slot, Window, slot_count }

// The 64 bytes from `slot_count - slot` on are 1 in that slot's lane, and from `nowhere` on they're
// all 0. It's long enough for any byte to be an offset.
const sliding_one: [u8; 256 + slot_count] = make_sliding_one()
const nowhere: u8 = slot_count + 1

fn make_sliding_one() -> [u8; 256 + slot_count] {
  var bytes = [u8(0); 256 + slot_count]
  bytes[slot_count] = 1
  bytes
}

// A window seldom has more heads than this, apart from the favorite's, and a fixed number of steps
// needs no branch.
const heads_at_once = 4

// Any slot can be the `favorite`. It's counted all at once, and the rest one by one.
pub type SlotCounter { favorite: Slot, favorite_count: u8 = 0, counts: Row = [0; slot_count] }

// How often the slot's swap has been seen, modulo 256.
pub spec fn SlotCounter.count(self, slot: Slot) -> u8 {
  if slot == @favorite { @favorite_count } else { @counts[slot] }
}

// How many of the heads below `lane` are this slot's.
pub spec fn heads_below(window: Window, slot: Int, lane: Int) -> Int {
  decreases lane
  claim result >= 0

  if not 0 < lane <= block_size { return 0 }
  heads_below(window, slot, lane - 1) + Int(is_head_of(window, slot, lane - 1))
}

spec fn is_head_of(window: Window, slot: Int, lane: masks.Lane64) -> Bool {
  has_bit(window.heads, lane) and window.slots[lane] & 63 == slot
}

pub inline fn SlotCounter.new(favorite: Slot) -> SlotCounter { SlotCounter { favorite } }

pub inline fn SlotCounter.add(edit self, window: Window) {
  claim every slot in 0..slot_count {
    @count(slot) == ((old self).count(slot) + heads_below(window, slot, block_size)) % 256
  }

  claim never panics

  var row = [u8(0); block_size]
  for k in 0..block_size { row[k] = slot_count - (window.slots[k] & 63) }
  favorites = window.heads & masks.bitmask_x64(k => row[k] == u8(slot_count - @favorite))
  @favorite_count +%= u8.wrap(favorites.count_ones())
  proof favorites_are_counted(window, @favorite, favorites, block_size)
  proof blocks.ones_are_counted(favorites)

  // A byte is slow to read back from a store of 64. The last one is for when no head is left.
  var offsets = [u8(0); block_size + 1]
  for k in 0..32 { offsets[k] = row[k] }
  for k in 0..32 { offsets[32 + k] = row[32 + k] }
  offsets[block_size] = nowhere

  var left = window.heads & ~favorites
  spec var done = 0
  for round in 0..block_size / heads_at_once {
    invariant round * heads_at_once <= done
    invariant is_partly_counted(@counts, old @counts, window, @favorite, left, done)

    for step in 0..heads_at_once {
      invariant round * heads_at_once + step <= done
      invariant is_partly_counted(@counts, old @counts, window, @favorite, left, done)

      offset = offsets[masks.first_set_bit(left)]
      spec earlier = @counts
      add_one(edit @counts, offset)
      proof head_is_counted(@counts, earlier, old @counts, window, @favorite, left, done)
      spec done = min(masks.first_set_bit(left) + 1, block_size)
      left = masks.clear_first_set_bit(left)
    }

    if left == 0 { break }
  }

  proof head_is_counted(@counts, @counts, old @counts, window, @favorite, 0, done)
}

// Adds 1 to the count in lane `slot_count - offset`, if there is such a lane.
inline fn add_one(edit counts: Row, offset: u8) {
  claim every k in 0..slot_count {
    counts[k] == (old counts)[k] +% u8(k == slot_count - Int(offset))
  }

  for k in 0..slot_count { counts[k] +%= sliding_one[Int(offset) + k] }
}

// Each count is modulo 256.
pub inline fn SlotCounter.finish(self) -> Row {
  claim every slot in 0..slot_count { result[slot] == @count(slot) }

  var counts = [u8(0); slot_count]
  for k in 0..slot_count {
    counts[k] = if u8(k) == u8(@favorite) { @favorite_count } else { @counts[k] }
  }

  counts
}

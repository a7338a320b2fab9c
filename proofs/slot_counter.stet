part of slot_counter

// The heads below `done` have been added to `before`, apart from the favorite's, and the rest are
// `left`.
spec fn is_partly_counted(
  counts: Row,
  before: Row,
  window: Window,
  favorite: Slot,
  left: u64,
  done: Int,
) -> Bool {
  0 <= done <= block_size
    and (every k in 0..block_size {
      has_bit(left, k)
        == (k >= done and has_bit(window.heads, k) and not is_head_of(window, favorite, k))
    })
    and every slot in 0..slot_count {
      slot == favorite or counts[slot] == (before[slot] + heads_below(window, slot, done)) % 256
    }
}

proof fn favorites_are_counted(window: Window, favorite: Slot, favorites: u64, lane: Int) {
  require 0 <= lane <= block_size
  require every k in 0..block_size { has_bit(favorites, k) == is_head_of(window, favorite, k) }
  decreases lane
  claim heads_below(window, favorite, lane) == blocks.ones_below(favorites, lane)

  if lane > 0 { favorites_are_counted(window, favorite, favorites, lane - 1) }
}

proof fn other_lanes_add_nothing(window: Window, slot: Int, first: Int, end: Int) {
  require 0 <= first <= end <= block_size, every k in first..end { not is_head_of(window, slot, k) }
  decreases end - first
  claim heads_below(window, slot, end) == heads_below(window, slot, first)

  if first < end { other_lanes_add_nothing(window, slot, first, end - 1) }
}

proof fn head_is_counted(
  counts: Row,
  earlier: Row,
  before: Row,
  window: Window,
  favorite: Slot,
  left: u64,
  done: Int,
) {
  spec lane = masks.first_set_bit(left)

  require is_partly_counted(earlier, before, window, favorite, left, done)
  require every slot in 0..slot_count {
    counts[slot] == earlier[slot] +% u8(lane < block_size and window.slots[lane] & 63 == slot)
  }

  spec next = min(lane + 1, block_size)
  claim is_partly_counted(counts, before, window, favorite, masks.clear_first_set_bit(left), next)

  prove every slot in 0..slot_count {
    slot == favorite or counts[slot] == (before[slot] + heads_below(window, slot, next)) % 256
  } by {
    if slot != favorite { other_lanes_add_nothing(window, slot, done, lane) }
  }
}

// A draft holds the text's bytes with each swap's flips made, and without the gaps.

part of survey

spec fn written_at(approved: Substitutions, text: Str, at: Int) -> u8 {
  opaque

  byte_at(text, at)
    ^ approved.swaps.flip_at(text, at, 0)
    ^ approved.swaps.flip_at(text, at - 1, 1)
    ^ approved.swaps.flip_at(text, at - 2, 2)
}

// What the text's bytes before `end` become.
pub spec fn drafted(approved: Substitutions, text: Str, end: Int) -> [u8] {
  decreases end
  claim result.size <= max(end, 0)

  if end <= 0 { return [] }

  (earlier, byte) = (drafted(approved, text, end - 1), written_at(approved, text, end - 1))
  if end <= text.size and byte != swaps.gap { earlier + [byte] } else { earlier }
}

spec fn packed_windows(lanes: DraftLanes, selected: DraftBits, windows: Int) -> [u8] {
  decreases windows

  if not 0 < windows <= max_windows { return [] }

  last = windows - 1
  packed_windows(lanes, selected, last) + packing.selected_lanes(
    lanes,
    last * block_size,
    packing.mask_at(selected, last * 8),
    block_size,
  )
}

spec fn Draft.bytes_before(self, window: Int) -> [u8] { packed_windows(@lanes, @selected, window) }

pub spec fn Draft.bytes(self) -> [u8] { @bytes_before(@windows) }

pub spec fn Draft.holds(self, bytes: [u8]) -> Bool {
  @windows <= max_windows and @bytes() == bytes and @size == bytes.size
}

// The first byte that belongs to the window at `start`.
spec fn owned_from(approved: Substitutions, text: Str, start: Int) -> Int {
  start + carried_at(approved, text, start)
}

spec fn is_carry(carried: u64, approved: Substitutions, text: Str, start: Int) -> Bool {
  opaque

  every k in 0..block_size {
    has_bit(carried, k) == (k < carried_at(approved, text, start))
  }
}

proof fn nothing_is_carried_in(approved: Substitutions, text: Str) {
  claim owned_from(approved, text, 0) == 0 and is_carry(0, approved, text, 0)

  swaps.found_swap_has_bytes(approved.swaps, text, -1)
  swaps.found_swap_has_bytes(approved.swaps, text, -2)
}

spec fn is_owned(approved: Substitutions, text: Str, start: Int, at: Int) -> Bool {
  owned_from(approved, text, start)
    <= at
    < min(owned_from(approved, text, start + stride), text.size)
}

proof fn lane_is_drafted(
  window: Window,
  carried: u64,
  approved: Substitutions,
  text: Str,
  start: Size,
  k: Int,
) {
  require window.is_at(approved.swaps, text, start),
    is_carry(carried, approved, text, start),
    0 <= k < block_size
  claim has_bit(owned_lanes(window, carried), k) == is_owned(approved, text, start, start + k)
  claim if is_owned(approved, text, start, start + k) {
    approved.swaps.swapped_lane(window, k) == written_at(approved, text, start + k)
  }

  (held, at) = (approved.swaps, start + k)
  swaps.lane_is_swapped(held, window, text, start, k)
  swaps.swaps_are_apart(held, text, at)
  swaps.swaps_are_apart(held, text, at - 1)
  swaps.found_swap_has_bytes(held, text, at - 1)
  swaps.found_swap_has_bytes(held, text, at - 2)
}

spec fn is_drafted_lane(
  lanes: Row,
  selected: u64,
  approved: Substitutions,
  text: Str,
  start: Int,
  k: Int,
) -> Bool {
  byte = written_at(approved, text, start + k)
  if is_owned(approved, text, start, start + k) {
    lanes.get(k) == byte and has_bit(selected, k) == (byte != swaps.gap)
  } else {
    not has_bit(selected, k)
  }
}

proof fn lanes_are_drafted(
  lanes: Row,
  selected: u64,
  approved: Substitutions,
  text: Str,
  start: Size,
  count: Int,
) {
  require 0 <= count <= block_size,
    every k in 0..block_size { is_drafted_lane(lanes, selected, approved, text, start, k) }
  decreases count

  spec first = owned_from(approved, text, start)
  spec end = max(first, min(start + count, owned_from(approved, text, start + stride)))
  claim drafted(approved, text, end)
    == drafted(approved, text, first) + packing.selected_lanes(lanes, 0, selected, count)

  if count > 0 {
    lanes_are_drafted(lanes, selected, approved, text, start, count - 1)
  }
}

proof fn window_is_drafted(
  window: Window,
  carried: u64,
  lanes: Row,
  selected: u64,
  approved: Substitutions,
  text: Str,
  start: Size,
) {
  require window.is_at(approved.swaps, text, start), is_carry(carried, approved, text, start)
  require every k in 0..block_size {
    lanes[k] == approved.swaps.swapped_lane(window, k)
      and has_bit(selected, k)
        == (has_bit(owned_lanes(window, carried), k) and lanes[k] != swaps.gap)
  }

  claim drafted(approved, text, owned_from(approved, text, start + stride))
    == drafted(approved, text, owned_from(approved, text, start))
      + packing.selected_lanes(lanes, 0, selected, block_size)
  claim packing.selected_lanes(lanes, 0, selected, block_size).size == selected.count_ones()
  claim is_carry(window.tails >> stride, approved, text, start + stride)

  prove every k in 0..block_size { is_drafted_lane(lanes, selected, approved, text, start, k) } by {
    lane_is_drafted(window, carried, approved, text, start, k)
  }

  lanes_are_drafted(lanes, selected, approved, text, start, block_size)
  blocks.ones_are_counted(selected)
}

proof fn draft_ends(approved: Substitutions, text: Str, end: Int) {
  require end >= text.size
  decreases end
  claim drafted(approved, text, end) == drafted(approved, text, text.size)

  if end > text.size { draft_ends(approved, text, end - 1) }
}

proof fn earlier_windows_stay(
  lanes: DraftLanes,
  selected: DraftBits,
  old_lanes: DraftLanes,
  old_selected: DraftBits,
  windows: Int,
) {
  require 0 <= windows <= max_windows
  require every i in 0..windows * block_size { lanes[i] == old_lanes[i] }
  require every i in 0..windows * 8 { selected[i] == old_selected[i] }
  decreases windows
  claim packed_windows(lanes, selected, windows) == packed_windows(old_lanes, old_selected, windows)

  if windows > 0 {
    last = windows - 1
    earlier_windows_stay(lanes, selected, old_lanes, old_selected, last)
  }
}

proof fn window_is_packed(lanes: DraftLanes, selected: DraftBits, window: Int) {
  require 0 <= window < max_windows

  spec its_lanes = lanes[window * block_size..window * block_size + packing.reach]
  spec mask = packing.mask_at(selected[window * 8..window * 8 + 8], 0)
  claim packed_windows(lanes, selected, window + 1)
    == packed_windows(lanes, selected, window)
      + packing.selected_lanes(its_lanes, 0, mask, block_size)

  packing.same_lanes_are_selected(lanes, window * block_size, its_lanes, 0, mask, block_size)
}

proof fn windows_add_bytes(lanes: DraftLanes, selected: DraftBits, fewer: Int, windows: Int) {
  require 0 <= fewer <= windows <= max_windows
  decreases windows
  claim packed_windows(lanes, selected, fewer).size <= packed_windows(lanes, selected, windows).size

  if fewer < windows { windows_add_bytes(lanes, selected, fewer, windows - 1) }
}

part of swaps

proof fn has_simple_bytes(swap: Swap) {
  require swap.is_simple()

  spec bytes = swap.character.bytes
  claim is_continuation_byte(bytes, bytes.size - 1)
  claim if bytes[0] < 0x80 {
    bytes.size == 3 and bytes[0] >= ' ' and bytes[1] == first_mark_byte
  } else {
    0xc2 <= bytes[0] < 0xf0
      and is_continuation_byte(bytes, 1)
      and (bytes.size == 2) == (bytes[0] < 0xe0)
  }
}

// Only two bytes are compared, but that's enough: the whole character is there.
pub proof fn found_swap_is_there(swaps: Swaps, text: Str, at: Int) {
  claim if swaps.swap_at(text, at) is some(swap) {
    swap.is_simple()
      and swaps.has(swap)
      and appears_at(text, swap.character, at)
      and utf8.starts_at(text, at)
      and text.is_boundary(at + swap.character.size)
  }

  if swaps.swap_at(text, at) is some(swap) {
    prove swaps.held[swaps.slot_at(text, at)] == swap
    has_simple_bytes(swap)
    utf8.is_whole(text, at)
  }
}

pub proof fn swap_is_found(swaps: Swaps, text: Str, at: Int, swap: Swap) {
  require swaps.has(swap), appears_at(text, swap.character, at)
  claim swaps.swap_at(text, at) == swap

  has_simple_bytes(swap)
}

// The bytes that a swap's character can have, as they appear in the text.
pub proof fn found_swap_has_bytes(swaps: Swaps, text: Str, at: Int) {
  spec size = swaps.size_at(text, at)
  claim if size > 0 {
    0 <= at
      and 2 <= size <= 3
      and is_continuation_byte(text, at + size - 1)
      and text.is_boundary(at + size)
      and if text[at] < 0x80 {
        size == 3 and characters.takes_marks(text[at]) and text[at + 1] == first_mark_byte
      } else {
        text[at] >= 0xc2
          and text[at] != first_mark_byte
          and utf8_width(text[at]) == size
          and is_continuation_byte(text, at + 1)
      }
  }

  found_swap_is_there(swaps, text, at)
  if swaps.swap_at(text, at) is some(swap) { has_simple_bytes(swap) }
}

pub proof fn swaps_are_apart(swaps: Swaps, text: Str, at: Int) {
  claim if swaps.size_at(text, at) > 0 {
    swaps.size_at(text, at - 1) == 0 and swaps.size_at(text, at - 2) < 3
  }

  found_swap_is_there(swaps, text, at)
  found_swap_has_bytes(swaps, text, at - 1)
  found_swap_has_bytes(swaps, text, at - 2)
}

proof fn lane_matches(swaps: Swaps, text: Str, at: Int) {
  spec slot = swaps.slot_at(text, at)
  claim ((byte_at(text, at) ^ swaps.first_bytes[slot])
        | (byte_at(text, at + 1) ^ swaps.second_bytes[slot])
      == 0)
    == (swaps.size_at(text, at) > 0)

  utf8.has_no_overlong_lead(text, at)

  // The vector code's test compares both bytes, and a free slot's first byte is never in a text.
  both_match(
    byte_at(text, at),
    swaps.first_bytes[slot],
    byte_at(text, at + 1),
    swaps.second_bytes[slot],
  )
  unfold swaps.swap_at(text, at)
  unfold swaps.swap_at(text, at)
}

proof fn twin_never_matches(swaps: Swaps, byte: u8, slot: Slot) {
  claim (byte ^ swaps.first_bytes[slot]) | (byte ^ swaps.second_bytes[slot]) != 0

  if swaps.held[slot] is some(swap) { has_simple_bytes(swap) }
}

proof fn flip_is_moved(
  swaps: Swaps,
  window: Window,
  text: Str,
  start: Int,
  k: masks.Lane64,
  i: Int,
) {
  require window.is_at(swaps, text, start), 0 <= i < 3
  claim swaps.moved_flip(window, k, i) == swaps.flip_in(text, start, k - i, i)
}

pub proof fn lane_is_swapped(swaps: Swaps, window: Window, text: Str, start: Int, k: masks.Lane64) {
  require window.is_at(swaps, text, start)
  claim swaps.swapped_lane(window, k)
    == byte_at(text, start + k)
      ^ swaps.flip_in(text, start, k, 0)
      ^ swaps.flip_in(text, start, k - 1, 1)
      ^ swaps.flip_in(text, start, k - 2, 2)

  flip_is_moved(swaps, window, text, start, k, 0)
  flip_is_moved(swaps, window, text, start, k, 1)
  flip_is_moved(swaps, window, text, start, k, 2)
}

pub proof fn surpluses_are_found(swaps: Swaps, window: Window, text: Str, start: Int) {
  require window.is_at(swaps, text, start)
  claim every k in 0..block_size {
    swaps.surpluses_in(window)[k] == if k < stride { swaps.surplus_at(text, start + k) } else { 0 }
  }
}

proof fn both_match(a: u8, b: u8, c: u8, d: u8) {
  claim ((a ^ b) | (c ^ d) == 0) == (a == b and c == d)
}

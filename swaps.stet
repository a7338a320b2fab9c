// Finds and replaces characters in 64 bytes at once. A *swap* is a substitution that can be made in
// place: it replaces a character of two or three bytes with no more than that many bytes.

part proofs/swaps

import masks
import ./blocks { Block, Row, block_size }
import ./characters { first_mark_byte }
import ./utf8 { byte_at }

// Stands in for each byte that a swap removes. UTF-8 never uses it.
pub const gap: u8 = 0xc0

pub const slot_count = 64

pub type Slot = Int where 0 <= it < slot_count

pub data Swap { character: Text, replacement: Text }
  where 2 <= character.size <= 3 and replacement.size <= character.size

// The character is one code point that isn't a mark, or is printable ASCII with one mark.
pub spec fn Swap.is_simple(self) -> Bool {
  (utf8_width(@character[0]) == @character.size and @character[0] != first_mark_byte)
    or (characters.takes_marks(@character[0]) and @character[1] == first_mark_byte)
}

fn Swap.flip(self, i: Size) -> u8 {
  if i < @character.size { @character[i] ^ (@replacement.get(i) else gap) } else { 0 }
}

pub spec fn Swap.surplus(self) -> Int { @character.size - @replacement.bytes.char_count() }

// A perfect hash table with a lane for each slot, so that a lookup is a vector shuffle. A
// character's slot is its last byte, plus a shift that its first byte chooses. Only six bits of a
// last byte can vary, so it's enough to compare the first two bytes with the slot's.
pub type Swaps {
  shifts: Row = [0; slot_count],
  first_bytes: Row = [gap; slot_count],
  second_bytes: Row = [0; slot_count],
  // What to xor into each byte of the character to get its replacement, followed by gaps.
  flips: [Row; 3] = [[0; slot_count]; 3],
  // How many more bytes the character has than its replacement has code points.
  surpluses: Row = [0; slot_count],
  // The character in each slot that's in use.
  pub readonly placed: List<(Slot, Text)> = [],
  // What the tables stand for.
  pub readonly held: ProofOnly<[Swap?; slot_count]> = proof_only([none; slot_count]),
}
  claim every slot in 0..slot_count {
    match @held[slot] {
      some(swap) => swap.is_simple()
        and slot == swap.slot(@shifts[swap.lead()])
        and @first_bytes[slot] == swap.character[0]
        and @second_bytes[slot] == swap.character[1]
        and @surpluses[slot] == swap.surplus()
        and @flips[0][slot] == swap.flip(0)
        and @flips[1][slot] == swap.flip(1)
        and @flips[2][slot] == swap.flip(2)
      none => @first_bytes[slot] == gap and @second_bytes[slot] == 0
    }
  }

  // A slot's counts are blamed on the character that's really in it.
  claim every entry in @placed { @held[entry.0] is some(swap) and swap.character == entry.1 }

pub spec fn Swaps.has(self, swap: Swap) -> Bool { @held[swap.slot(@shifts[swap.lead()])] == swap }

// A swap that finds no free slot is left out, so the caller has to be ready to meet its character.
pub fn Swaps.new(wanted: [Swap]) -> Swaps {
  proved require every swap in wanted { swap.is_simple() }
  claim result.is_table_of(wanted)
  claim never panics
  claim terminates

  var swaps = Swaps {}, left = copy wanted
  while not left.is_empty() {
    decreases left.size
    invariant every swap in left { wanted.has(swap) and swaps.has_no_lead(swap.lead()) }
    invariant every slot in 0..slot_count {
      if swaps.held[slot] is some(swap) { wanted.has(swap) }
    }

    // The two only add up to fewer than were wanted once a swap has been left out.
    invariant swaps.placed.size + left.size <= wanted.size
    invariant if swaps.placed.size + left.size == wanted.size {
      every swap in wanted { left.has(swap) or swaps.has(swap) }
    }

    lead = commonest_lead(left)
    (group, rest) = split_by_lead(left, lead)
    swaps.put_group(lead, group)
    left = rest
  }

  swaps
}

// The table has only these swaps, and has them all if it has as many.
pub spec fn Swaps.is_table_of(self, wanted: [Swap]) -> Bool {
  (every slot in 0..slot_count {
    if @held[slot] is some(swap) { wanted.has(swap) }
  })
    and @placed.size <= wanted.size
    and (@placed.size < wanted.size or every swap in wanted { @has(swap) })
}

// Those that share a shift are placed together, and the largest groups are the hardest to place.
fn commonest_lead(wanted: [Swap]) -> Slot {
  require not wanted.is_empty()
  claim any swap in wanted { swap.lead() == result }
  claim never panics
  claim terminates

  sizes = wanted.map(swap => wanted.count(other => other.lead() == swap.lead()))
  wanted[sizes.find_max_by(size => size) else panic("there are swaps")].lead()
}

// Returns the swaps that have this lead, and the rest.
fn split_by_lead(wanted: [Swap], lead: Slot) -> (List<Swap>, List<Swap>) {
  claim result.0.size + result.1.size == wanted.size
  claim every swap in result.0 { wanted.has(swap) and swap.lead() == lead }
  claim every swap in result.1 { wanted.has(swap) and swap.lead() != lead }
  claim every swap in wanted { result.0.has(swap) or result.1.has(swap) }
  claim never panics
  claim terminates

  (wanted.filter(swap => swap.lead() == lead), wanted.filter(swap => swap.lead() != lead))
}

spec fn Swaps.has_no_lead(self, lead: Int) -> Bool {
  every slot in 0..slot_count {
    if @held[slot] is some(swap) { swap.lead() != lead }
  }
}

// The table has all that it had `before`, and may have some of `group` too.
spec fn Swaps.adds_to(self, before: Swaps, group: [Swap]) -> Bool {
  every slot in 0..slot_count {
    @held[slot] == before.held[slot]
      or (before.held[slot] is none and @held[slot] is some(swap) and group.has(swap))
  }
}

fn Swaps.put_group(edit self, lead: Slot, group: [Swap]) {
  proved require @has_no_lead(lead)
    and every swap in group { swap.is_simple() and swap.lead() == lead }
  claim @adds_to(old self, group) and @placed.size <= old @placed.size + group.size
  claim every swap: Swap {
    if (old self).has(swap) { @has(swap) }
  }

  claim if @placed.size == old @placed.size + group.size {
    every swap in group { @has(swap) }
  }

  claim never panics
  claim terminates

  shift = @best_shift(group)
  @shifts[lead] = u8(shift)
  for i, swap in group {
    invariant every other in 0..slot_count {
      other == lead or @shifts[other] == (old @shifts)[other]
    }

    invariant @shifts[lead] == shift
      and @adds_to(old self, group)
      and @placed.size <= old @placed.size + i
    invariant if @placed.size == old @placed.size + i {
      every j in 0..i { @held[group[j].slot(shift)] == group[j] }
    }

    if @is_free(swap.slot(shift)) { @put(swap.slot(shift), swap) }
  }
}

fn Swaps.best_shift(self, group: [Swap]) -> Slot {
  claim never panics
  claim terminates

  free_slots = List.filled_by(slot_count, shift => group.count(swap => @is_free(swap.slot(shift))))
  free_slots.find_max_by(count => count) else panic("there are shifts to try")
}

// The part of its first byte that chooses its shift.
fn Swap.lead(self) -> Slot { @character[0] % slot_count }

fn Swap.slot(self, shift: Size) -> Slot { (@character[@character.size - 1] + shift) % slot_count }

fn Swaps.is_free(self, slot: Slot) -> Bool {
  claim result == (@held[slot] is none)

  // No character starts with a gap.
  proof if @held[slot] is some(swap) { has_simple_bytes(swap) }
  @first_bytes[slot] == gap
}

fn Swaps.put(edit self, slot: Slot, swap: Swap) {
  proved require @held[slot] is none
    and swap.is_simple()
    and slot == swap.slot(@shifts[swap.lead()])
  claim every other in 0..slot_count {
    @held[other] == if other == slot { some(swap) } else { (old @held)[other] }
  }

  claim @shifts == old @shifts and @placed.size == old @placed.size + 1
  claim never panics
  claim terminates

  @first_bytes[slot] = swap.character[0]
  @second_bytes[slot] = swap.character[1]
  @surpluses[slot] = u8(swap.character.size - swap.replacement.char_count())
  @flips[0][slot] = swap.flip(0)
  @flips[1][slot] = swap.flip(1)
  @flips[2][slot] = swap.flip(2)
  @placed.push((slot, swap.character))
  @held = proof_only(@held.with_item_at(slot, some(swap)))
}

spec fn Swaps.slot_at(self, text: Str, at: Int) -> Int {
  first = byte_at(text, at)
  last = byte_at(text, if starts_short_swap(first) { at + 1 } else { at + 2 })
  (last +% @shifts[first & 63]) & 63
}

// The swap whose character starts at `at`.
pub spec fn Swaps.swap_at(self, text: Str, at: Int) -> Swap? {
  opaque

  swap = try @held[@slot_at(text, at)]
  if swap.character[0] == byte_at(text, at) and swap.character[1] == byte_at(text, at + 1) {
    swap
  } else {
    none
  }
}

// Its size, its surplus and its flips, or 0 if there's no swap there.
pub spec fn Swaps.size_at(self, text: Str, at: Int) -> Int {
  if @swap_at(text, at) is some(swap) { swap.character.size } else { 0 }
}

pub spec fn Swaps.surplus_at(self, text: Str, at: Int) -> Int {
  claim 0 <= result <= @size_at(text, at) <= 3

  if @swap_at(text, at) is some(swap) { swap.surplus() } else { 0 }
}

pub spec fn Swaps.flip_at(self, text: Str, at: Int, i: Int) -> u8 {
  if @swap_at(text, at) is some(swap) and 0 <= i < 3 { swap.flip(i) } else { 0 }
}

// A character that starts in one of a block's last two lanes may end in the next, so windows
// overlap by that much.
pub const stride = block_size - 2

// The swaps that start in a block's first `stride` lanes. Only those lanes are live.
pub type Window {
  pub readonly block: Block,
  // The first byte of each swap's character, and its other bytes.
  pub readonly heads: u64,
  pub readonly tails: u64,
  // In the lane of each head, these hold its slot and 0.
  pub readonly slots: Row,
  mismatches: Row,
}

// The size of the swap whose head is in this lane of the window at `start`, or 0.
pub spec fn Swaps.size_in(self, text: Str, start: Int, lane: Int) -> Int {
  if 0 <= lane < stride { @size_at(text, start + lane) } else { 0 }
}

pub spec fn Swaps.flip_in(self, text: Str, start: Int, lane: Int, i: Int) -> u8 {
  if 0 <= lane < stride { @flip_at(text, start + lane, i) } else { 0 }
}

// This is the text's window at `start`.
pub spec fn Window.is_at(self, swaps: Swaps, text: Str, start: Int) -> Bool {
  @block.start == start
    and @block.shows(text, start, min(start + stride, text.size))
    and (every k in 0..block_size { has_bit(@heads, k) == (swaps.size_in(text, start, k) > 0) })
    and (every k in 0..block_size {
      has_bit(@tails, k)
        == (swaps.size_in(text, start, k - 1) > 0 or swaps.size_in(text, start, k - 2) == 3)
    })
    and every k in 0..block_size {
      (@mismatches[k] == 0) == (swaps.size_in(text, start, k) > 0)
        and (k >= stride or @slots[k] & 63 == swaps.slot_at(text, start + k))
    }
}

pub inline fn Swaps.window(self, text: Str, start: Size) -> Window {
  require start < text.size
  claim result.is_at(self, text, start)
  claim never panics
  claim terminates

  block = Block.load_padded(text.bytes, start).only(blocks.lanes_below(stride))
  first = block.lanes
  prove block.shows(text, start, min(start + stride, text.size))

  // The last two lanes get their own byte again, and no swap has the same byte twice.
  var second = [u8(0); block_size], third = [u8(0); block_size]
  for k in 0..block_size {
    second[k] = first[if k < stride { k + 1 } else { k }]
  }

  for k in 0..block_size { third[k] = first[(k + 2) % block_size] }

  var slots = [u8(0); block_size], mismatches = [u8(0); block_size]
  for k in 0..block_size {
    last = if starts_short_swap(first[k]) { second[k] } else { third[k] }
    slots[k] = last +% @shifts[Int(first[k] & 63)]
  }

  for k in 0..block_size {
    slot = Int(slots[k] & 63)
    mismatches[k] = (first[k] ^ @first_bytes[slot]) | (second[k] ^ @second_bytes[slot])
  }

  prove every k in 0..stride { slots[k] & 63 == @slot_at(text, start + k) }
  prove every k in 0..block_size { (mismatches[k] == 0) == (@size_in(text, start, k) > 0) } by {
    if k < stride {
      lane_matches(self, text, start + k)
    } else {
      twin_never_matches(self, first[k], slots[k] & 63)
    }
  }

  prove every k in 0..block_size {
    (@size_in(text, start, k) == 3) == (mismatches[k] == 0 and not starts_short_swap(first[k]))
  } by {
    found_swap_has_bytes(self, text, start + k)
  }

  heads = masks.bitmask_x64(k => mismatches[k] == 0)
  long_heads = heads & masks.bitmask_x64(k => not starts_short_swap(first[k]))
  Window { block, heads, tails: tails_of(heads, long_heads), slots, mismatches }
}

inline fn tails_of(heads: u64, long_heads: u64) -> u64 {
  claim every k in 0..block_size {
    has_bit(result, k) == (has_bit(heads, k - 1) or has_bit(long_heads, k - 2))
  }

  (heads <<% 1) | (long_heads <<% 2)
}

// A swap of three bytes starts with 0xe0 or more, or with an ASCII letter that has a mark.
inline fn starts_short_swap(byte: u8) -> Bool { i8.wrap(byte) < i8.wrap(0xe0) }

// Returns a column's entry for each swap, in the lane of its head, and 0 in the other lanes.
inline fn Window.look_up(self, column: Row) -> Row {
  claim every k in 0..block_size {
    result[k] == if @mismatches[k] != 0 { 0 } else { column[@slots[k] & 63] }
  }

  var row = [u8(0); block_size]
  for k in 0..block_size {
    row[k] = if @mismatches[k] != 0 { 0 } else { column[Int(@slots[k] & 63)] }
  }

  row
}

// Returns the window's lanes with its swaps made, and their gaps still in place.
pub inline fn Swaps.swapped(self, window: Window) -> Row {
  claim every k in 0..block_size { result[k] == @swapped_lane(window, k) }
  claim never panics

  var lanes = window.block.lanes
  for i in 0..3 {
    invariant every k in 0..block_size {
      lanes[k]
        == window.block.lanes[k]
          ^ (if i > 0 { @moved_flip(window, k, 0) } else { 0 })
          ^ (if i > 1 { @moved_flip(window, k, 1) } else { 0 })
          ^ (if i > 2 { @moved_flip(window, k, 2) } else { 0 })
    }

    flips = window.look_up(@flips[i])
    var moved = [u8(0); block_size]
    for k in 0..block_size { moved[k] = flips[(k + block_size - i) % block_size] }
    prove every k in 0..block_size { moved[k] == @moved_flip(window, k, i) }
    for k in 0..block_size { lanes[k] ^= moved[k] }
  }

  lanes
}

pub spec fn Swaps.swapped_lane(self, window: Window, k: masks.Lane64) -> u8 {
  window.block.lanes[k]
    ^ @moved_flip(window, k, 0)
    ^ @moved_flip(window, k, 1)
    ^ @moved_flip(window, k, 2)
}

// What lane `k` gets from a swap whose head is `i` lanes before it.
spec fn Swaps.moved_flip(self, window: Window, k: masks.Lane64, i: Int) -> u8 {
  opaque

  require 0 <= i < 3

  head = if k >= i { k - i } else { k - i + block_size }
  if window.mismatches[head] != 0 { 0 } else { @flips[i][window.slots[head] & 63] }
}

// Returns the surplus of each of the window's swaps, in the lane of its head.
pub inline fn Swaps.surpluses_in(self, window: Window) -> Row { window.look_up(@surpluses) }

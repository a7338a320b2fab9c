// What the vector pass finds, said a byte at a time.

part of survey

// One of the others starts at `at`.
spec fn is_other(approved: Substitutions, text: Str, at: Int) -> Bool {
  starts_at(text, at)
    and (text[at] >= 0x80 or approved.notable.has(text[at]))
    and approved.swaps.size_at(text, at) == 0
    and approved.swaps.size_at(text, at - 1) == 0
}

spec fn are_others_of(mask: u64, approved: Substitutions, text: Str, start: Int) -> Bool {
  opaque

  every k in 0..block_size {
    has_bit(mask, k) == (k < stride and is_other(approved, text, start + k))
  }
}

spec fn has_no_mark(text: Str, end: Int) -> Bool {
  every at in 0..end { byte_at(text, at) != first_mark_byte }
}

// What a survey adds up. Those from `continuations` on are only counted among the others.
spec type Amount =
  | code_points
  | surplus
  | continuations
  | narrow_doubles
  | wide_doubles
  | wide
  | marks
  | carriage_returns

spec fn amount_at(amount: Amount, approved: Substitutions, text: Str, at: Int) -> Int {
  claim 0 <= result <= 3

  (other, alphabet) = (is_other(approved, text, at), approved.alphabet)
  match amount {
    :code_points => Int(starts_at(text, at))
    :surplus => approved.swaps.surplus_at(text, at)
    :continuations => if other { utf8_width(text[at]) - 1 } else { 0 }
    :narrow_doubles => Int(other and units.is_double_at(text, at, :narrow, alphabet))
    :wide_doubles => Int(other and units.is_double_at(text, at, :wide, alphabet))
    :wide => Int(other and units.is_wide_at(text, at, alphabet))
    :marks => Int(other and text[at] == first_mark_byte)
    :carriage_returns => Int(other and text[at] == '\r')
  }
}

spec fn amount_before(amount: Amount, approved: Substitutions, text: Str, end: Int) -> Int {
  decreases end
  claim 0 <= result <= 3 * max(end, 0)

  if end <= 0 { return 0 }
  amount_before(amount, approved, text, end - 1) + amount_at(amount, approved, text, end - 1)
}

pub spec fn Scan.is_new(self) -> Bool {
  every w in 0..max_windows { @others[w] == 0 }
}

pub spec fn Scan.is_done(self, approved: Substitutions) -> Bool {
  @code_points == amount_before(:code_points, approved, @text, @text.size)
    and @swapped_size == @text.size - amount_before(:surplus, approved, @text, @text.size)
    and (@has_mark or has_no_mark(@text, @text.size))
    and every w in 0..max_windows {
      are_others_of(@others[w], approved, @text, w * stride) and (@has_others or @others[w] == 0)
    }
}

spec fn row_total(row: Row, lanes: Int) -> Int {
  require lanes <= block_size
  decreases lanes

  if lanes <= 0 { 0 } else { row_total(row, lanes - 1) + row[lanes - 1] }
}

proof fn empty_row_adds_up(row: Row, lanes: Int) {
  require 0 <= lanes <= block_size, every k in 0..block_size { row[k] == 0 }
  claim row_total(row, lanes) == 0

  if lanes > 0 { empty_row_adds_up(row, lanes - 1) }
}

proof fn rows_add_up(both: Row, a: Row, b: Row, lanes: Int) {
  require 0 <= lanes <= block_size, every k in 0..block_size { both[k] == Int(a[k]) + b[k] }
  claim row_total(both, lanes) == row_total(a, lanes) + row_total(b, lanes)

  if lanes > 0 { rows_add_up(both, a, b, lanes - 1) }
}

proof fn surpluses_add_up(row: Row, approved: Substitutions, text: Str, start: Size, lanes: Int) {
  require 0 <= lanes <= block_size
  require every k in 0..block_size {
    row[k] == if k < stride { approved.swaps.surplus_at(text, start + k) } else { 0 }
  }

  claim amount_before(:surplus, approved, text, start + min(lanes, stride))
    == amount_before(:surplus, approved, text, start) + row_total(row, lanes)

  if lanes > 0 { surpluses_add_up(row, approved, text, start, lanes - 1) }
}

proof fn code_points_add_up(window: Window, approved: Substitutions, text: Str, start: Size) {
  require window.is_at(approved.swaps, text, start)
  claim amount_before(:code_points, approved, text, start + stride)
    == amount_before(:code_points, approved, text, start) + window.block.starts().count_ones()

  blocks.ones_are_counted(window.block.starts())
  starts_add_up(window.block.starts(), approved, text, start, block_size)
}

proof fn starts_add_up(starts: u64, approved: Substitutions, text: Str, start: Size, lanes: Int) {
  require 0 <= lanes <= block_size
  require every k in 0..block_size {
    has_bit(starts, k) == (k < stride and starts_at(text, start + k))
  }

  claim amount_before(:code_points, approved, text, start + min(lanes, stride))
    == amount_before(:code_points, approved, text, start) + blocks.ones_below(starts, lanes)

  if lanes > 0 { starts_add_up(starts, approved, text, start, lanes - 1) }
}

proof fn marks_are_noticed(window: Window, approved: Substitutions, text: Str, start: Size) {
  require window.is_at(approved.swaps, text, start)

  spec marks = window.block.equal_to(first_mark_byte)
  claim if marks == 0 and has_no_mark(text, start) { has_no_mark(text, start + stride) }

  prove every at in start..start + stride {
    has_bit(marks, at - start) == (byte_at(text, at) == first_mark_byte)
  }
}

proof fn others_are_found(
  window: Window,
  previous_heads: u64,
  approved: Substitutions,
  text: Str,
  start: Size,
) {
  require window.is_at(approved.swaps, text, start), previous_heads >> stride == 0
  require has_bit(previous_heads, stride - 1) == (approved.swaps.size_at(text, start - 1) > 0)
  claim are_others_of(others_in(window, previous_heads, approved), approved, text, start)
  claim window.heads >> stride == 0

  prove not has_bit(window.heads, 62) and not has_bit(window.heads, 63)
}

proof fn none_are_past_the_end(approved: Substitutions, text: Str, start: Int) {
  require start >= text.size
  claim are_others_of(0, approved, text, start)
}

// How many bytes from `at` on belong to a swap that starts before it.
spec fn carried_at(approved: Substitutions, text: Str, at: Int) -> Int {
  max(0, max(approved.swaps.size_at(text, at - 1) - 1, approved.swaps.size_at(text, at - 2) - 2))
}

// Neither amount is more than the bytes that it's counted from, and both stop at the text's end.
proof fn amounts_fit(approved: Substitutions, text: Str, end: Int) {
  require end >= 0
  decreases end

  spec code_points = amount_before(:code_points, approved, text, end)
  spec surplus = amount_before(:surplus, approved, text, end)
  claim code_points <= min(end, text.size)
    and surplus <= min(end + carried_at(approved, text, end), text.size)
  claim if end >= text.size {
    code_points == amount_before(:code_points, approved, text, text.size)
      and surplus == amount_before(:surplus, approved, text, text.size)
  }

  if end > 0 {
    amounts_fit(approved, text, end - 1)
    swaps.swaps_are_apart(approved.swaps, text, end - 1)
    swaps.found_swap_has_bytes(approved.swaps, text, end - 1)
  }
}

part of units

// Testing the code point at each offset is the same as testing the decoded text.
pub proof fn fits_as_decoded(text: [u8], at: Int, alphabet: Alphabet) {
  require is_utf8(text), text.is_boundary(at)
  decreases text.size - at
  claim (every i in at..text.size { not is_wide_at(text, i, alphabet) })
    == every c in utf8_chars(text[at..]) { alphabet.units(c) > 0 }

  if at < text.size { fits_as_decoded(text, at + utf8_width(text[at]), alphabet) }
}

// The block is the one at `at`, and the masks have its code points, and those of two units.
spec fn are_masks_of(
  block: Block,
  starts: u64,
  doubles: u64,
  text: [u8],
  at: Int,
  encoding: Encoding,
  alphabet: Alphabet,
) -> Bool {
  end = min(at + block_size, text.size)
  block.start <= at <= end <= block.start + block_size and every k in 0..block_size {
    i = block.start + k
    has_bit(starts, k) == (at <= i < end and utf8.starts_at(text, i))
      and has_bit(doubles, k) == (at <= i < end and is_double_at(text, i, encoding, alphabet))
  }
}

proof fn lanes_are_counted(
  block: Block,
  starts: u64,
  doubles: u64,
  text: [u8],
  at: Int,
  encoding: Encoding,
  alphabet: Alphabet,
  lane: Int,
) {
  require are_masks_of(block, starts, doubles, text, at, encoding, alphabet),
    0 <= lane <= block_size
  decreases lane

  spec end = max(at, min(block.start + lane, min(at + block_size, text.size)))
  claim ones_below(starts, lane) + ones_below(doubles, lane)
    == units_before(text, end, encoding, alphabet) - units_before(text, at, encoding, alphabet)

  if lane > 0 {
    lanes_are_counted(block, starts, doubles, text, at, encoding, alphabet, lane - 1)
  }
}

proof fn block_is_counted(
  block: Block,
  starts: u64,
  doubles: u64,
  text: [u8],
  at: Int,
  encoding: Encoding,
  alphabet: Alphabet,
) {
  require are_masks_of(block, starts, doubles, text, at, encoding, alphabet)

  spec end = min(at + block_size, text.size)
  claim starts.count_ones() + doubles.count_ones()
    == units_before(text, end, encoding, alphabet) - units_before(text, at, encoding, alphabet)

  lanes_are_counted(block, starts, doubles, text, at, encoding, alphabet, block_size)
  blocks.ones_are_counted(starts)
  blocks.ones_are_counted(doubles)
}

pub proof fn units_grow(text: [u8], low: Int, high: Int, encoding: Encoding, alphabet: Alphabet) {
  decreases max(high - low, 0)
  claim if low <= high {
    units_before(text, low, encoding, alphabet) <= units_before(text, high, encoding, alphabet)
  }

  if low < high { units_grow(text, low, high - 1, encoding, alphabet) }
}

pub proof fn reach_is_unique(
  text: [u8],
  start: Int,
  room: Int,
  encoding: Encoding,
  alphabet: Alphabet,
  end: Int,
) {
  require start >= 0, room >= 0, is_reach(text, start, room, encoding, alphabet, end)
  claim end == reach(text, start, room, encoding, alphabet)
}

// Each byte of a basic text is one narrow unit.
pub proof fn basic_units(text: [u8], alphabet: Alphabet) {
  require is_all_basic(text, alphabet.notable)
  claim encoding_of(text, alphabet) is :narrow
  claim every end in 0..text.size + 1 { units_before(text, end, :narrow, alphabet) == end }
}

// A code point's units are all counted at its first byte.
pub proof fn counts_next(text: [u8], at: Int, encoding: Encoding, alphabet: Alphabet) {
  require is_utf8(text), utf8.starts_at(text, at)
  claim units_before(text, at + utf8_width(text[at]), encoding, alphabet)
    == units_before(text, at, encoding, alphabet) + units_at(text, at, encoding, alphabet)
}

pub proof fn part_has_same_units(
  text: [u8],
  part: [u8],
  offset: Int,
  count: Int,
  encoding: Encoding,
  alphabet: Alphabet,
) {
  require is_utf8(part), appears_at(text, part, offset), 0 <= count <= part.size
  decreases count
  claim units_before(text, offset + count, encoding, alphabet)
    == units_before(text, offset, encoding, alphabet)
      + units_before(part, count, encoding, alphabet)

  if count > 0 {
    part_has_same_units(text, part, offset, count - 1, encoding, alphabet)
    utf8.part_has_same_point(text, part, offset, count - 1)
  }
}

pub proof fn wide_part_makes_wide(text: [u8], part: [u8], offset: Int, alphabet: Alphabet) {
  require is_utf8(part), appears_at(text, part, offset)
  claim if encoding_of(part, alphabet) is :wide { encoding_of(text, alphabet) is :wide }
}

pub proof fn parts_add_up(a: [u8], b: [u8], encoding: Encoding, alphabet: Alphabet) {
  require is_utf8(a), is_utf8(b)
  claim units_before(a + b, a.size + b.size, encoding, alphabet)
    == units_before(a, a.size, encoding, alphabet) + units_before(b, b.size, encoding, alphabet)
  claim if encoding_of(a, alphabet) is :wide or encoding_of(b, alphabet) is :wide {
    encoding_of(a + b, alphabet) is :wide
  }

  part_has_same_units(a + b, a, 0, a.size, encoding, alphabet)
  part_has_same_units(a + b, b, a.size, b.size, encoding, alphabet)
  wide_part_makes_wide(a + b, a, 0, alphabet)
}

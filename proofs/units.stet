part of units

// Testing the code point at each offset is the same as testing the decoded text.
pub proof fn fits_as_decoded(text: [u8], at: Int, alphabet: Alphabet) {
  require is_utf8(text), text.is_boundary(at)
  decreases text.size - at
  claim (every i in at..text.size { not is_wide_at(text, i, alphabet) })
    == every c in utf8_chars(text[at..]) { alphabet.units(c) > 0 }

  if at < text.size {
    utf8.is_whole(text, at)
    utf8.decodes_next(text, at, text.size)
    fits_as_decoded(text, at + utf8_width(text[at]), alphabet)
  }
}

// The block is the one at `at`, and the masks have its code points, and those of two units.
spec fn are_masks_of(
  block: Block,
  starts: u64,
  doubles: u64,
  text: [u8],
  at: Int,
  encoding: Encoding,
  alphabet: Alphabet,
) -> Bool {
  end = min(at + block_size, text.size)
  block.start <= at <= end <= block.start + block_size and every k in 0..block_size {
    i = block.start + k
    has_bit(starts, k) == (at <= i < end and utf8.starts_at(text, i))
      and has_bit(doubles, k) == (at <= i < end and is_double_at(text, i, encoding, alphabet))
  }
}

proof fn lanes_are_counted(
  block: Block,
  starts: u64,
  doubles: u64,
  text: [u8],
  at: Int,
  encoding: Encoding,
  alphabet: Alphabet,
  lane: Int,
) {
  require are_masks_of(block, starts, doubles, text, at, encoding, alphabet),
    0 <= lane <= block_size
  decreases lane

  spec end = max(at, min(block.start + lane, min(at + block_size, text.size)))
  claim ones_below(starts, lane) + ones_below(doubles, lane)
    == units_before(text, end, encoding, alphabet) - units_before(text, at, encoding, alphabet)

  if lane > 0 {
    lanes_are_counted(block, starts, doubles, text, at, encoding, alphabet, lane - 1)
  }
}

proof fn block_is_counted(
  block: Block,
  starts: u64,
  doubles: u64,
  text: [u8],
  at: Int,
  encoding: Encoding,
  alphabet: Alphabet,
) {
  require are_masks_of(block, starts, doubles, text, at, encoding, alphabet)

  spec end = min(at + block_size, text.size)
  claim starts.count_ones() + doubles.count_ones()
    == units_before(text, end, encoding, alphabet) - units_before(text, at, encoding, alphabet)

  lanes_are_counted(block, starts, doubles, text, at, encoding, alphabet, block_size)
  blocks.ones_are_counted(starts)
  blocks.ones_are_counted(doubles)
}

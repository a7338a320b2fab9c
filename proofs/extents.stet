// A survey's arithmetic gives the encoding and the units of both wordings.

part of survey

spec fn doubles_in(encoding: Encoding) -> Amount {
  if encoding is :wide { :wide_doubles } else { :narrow_doubles }
}

spec fn amount_in(amount: Amount, approved: Substitutions, text: Str, start: Int, end: Int) -> Int {
  amount_before(amount, approved, text, end) - amount_before(amount, approved, text, start)
}

// The units from `start` to `end`, once the swaps are made.
spec fn swapped_units(
  approved: Substitutions,
  text: Str,
  start: Int,
  end: Int,
  encoding: Encoding,
) -> Int {
  end
    - start
    - amount_in(:surplus, approved, text, start, end)
    - amount_in(:continuations, approved, text, start, end)
    + amount_in(doubles_in(encoding), approved, text, start, end)
}

// The continuation bytes from `start` to `end` that don't belong to the others.
spec fn spare_bytes(approved: Substitutions, text: Str, start: Int, end: Int) -> Int {
  end
    - start
    - amount_in(:code_points, approved, text, start, end)
    - amount_in(:continuations, approved, text, start, end)
}

spec fn Others.overhang(self, encoding: Encoding, has_mark: Bool) -> Int {
  doubles = if encoding is :wide { @wide_doubles } else { @narrow_doubles }
  (if doubles > 0 or @has_mark or has_mark { 1 } else { 0 }) + (if @has_return { 2 } else { 0 })
}

spec fn is_tame_between_swaps(
  approved: Substitutions,
  text: Str,
  encoding: Encoding,
  overhang: Int,
) -> Bool {
  every at in 0..text.size {
    approved.swaps.size_at(text, at) > 0
      or approved.swaps.size_at(text, at - 1) > 0
      or cuts.is_tame_at(text, at, encoding, overhang, approved.alphabet)
  }
}

proof fn amount_is_counted(approved: Substitutions, text: Str, at: Int, end: Int) {
  require 0 <= at < end
  decreases end
  claim every amount: Amount {
    amount_at(amount, approved, text, at) <= amount_before(amount, approved, text, end)
  }

  if at < end - 1 { amount_is_counted(approved, text, at, end - 1) }
}

proof fn other_is_tame(
  others: Others,
  approved: Substitutions,
  text: Str,
  at: Int,
  encoding: Encoding,
  has_mark: Bool,
) {
  require others.are_those_before(approved, text, text.size),
    encoding is :wide or not others.is_wide
  require 0 <= at < text.size
  claim approved.swaps.size_at(text, at) > 0
    or approved.swaps.size_at(text, at - 1) > 0
    or cuts.is_tame_at(text, at, encoding, others.overhang(encoding, has_mark), approved.alphabet)

  amount_is_counted(approved, text, at, text.size)
}

proof fn continuations_add_nothing(approved: Substitutions, text: Str, start: Int, end: Int) {
  require 0 <= start <= end, every i in start..end { is_continuation_byte(text, i) }
  decreases end
  claim every amount: Amount {
    amount_before(amount, approved, text, end) == amount_before(amount, approved, text, start)
  }

  if start < end {
    continuations_add_nothing(approved, text, start, end - 1)
    swaps.found_swap_has_bytes(approved.swaps, text, end - 1)
  }
}

proof fn character_adds_up(approved: Substitutions, text: Str, start: Int) {
  require is_character_at(approved, text, start)

  spec end = characters.character_end(text, start)
  spec is_joined = characters.is_sure_join(text, start + 1)
  claim end
    == if is_joined {
      start + 1 + utf8_width(text[start + 1])
    } else {
      start + utf8_width(text[start])
    }

  claim every amount: Amount {
    amount_before(amount, approved, text, end)
      == amount_before(amount, approved, text, start)
        + amount_at(amount, approved, text, start)
        + if is_joined { amount_at(amount, approved, text, start + 1) } else { 0 }
  }

  text_is_simple(approved, text)
  characters.simple_character_ends(text, start)
  continuations_add_nothing(approved, text, start + 1 + Int(is_joined), end)
}

proof fn replacement_is_measured(
  swap: swaps.Swap,
  encoding: Encoding,
  overhang: Int,
  alphabet: Alphabet,
  count: Int,
) {
  spec text = swap.replacement.bytes

  require substitutions.is_swappable(swap.character, text, alphabet), 0 <= count <= text.size
  decreases count

  claim every at in 0..count { cuts.is_tame_at(text, at, encoding, overhang, alphabet) }
  claim units.units_before(text, count, encoding, alphabet) == text[..count].char_count()

  if count > 0 {
    replacement_is_measured(swap, encoding, overhang, alphabet, count - 1)
    if starts_at(text, count - 1) { utf8.point_is_decoded(text, count - 1) }
  }
}

proof fn unchanged_character_is_counted(
  approved: Substitutions,
  text: Str,
  start: Int,
  encoding: Encoding,
) {
  require is_character_at(approved, text, start), approved.swaps.size_at(text, start) == 0

  spec end = characters.character_end(text, start)
  claim swapped_units(approved, text, start, end, encoding)
    == units.units_before(text, end, encoding, approved.alphabet)
      - units.units_before(text, start, encoding, approved.alphabet)

  character_adds_up(approved, text, start)
  swap_is_a_character(approved, text, start)
  units.counts_next(text, start, encoding, approved.alphabet)
  if characters.is_sure_join(text, start + 1) {
    units.counts_next(text, start + 1, encoding, approved.alphabet)
  }
}

proof fn character_is_measured(
  approved: Substitutions,
  text: Str,
  start: Int,
  encoding: Encoding,
  overhang: Int,
) {
  require is_character_at(approved, text, start),
    is_tame_between_swaps(approved, text, encoding, overhang)

  spec end = characters.character_end(text, start)
  spec written = written_for(approved, text, start)
  spec length = swapped_units(approved, text, start, end, encoding)
  spec has_wide = amount_in(:wide, approved, text, start, end) > 0
  claim cuts.is_measured(written, encoding, overhang, approved.alphabet, length, has_wide)

  character_adds_up(approved, text, start)
  swap_is_a_character(approved, text, start)
  if approved.swaps.swap_at(text, start) is some(swap) {
    replacement_is_measured(swap, encoding, overhang, approved.alphabet, written.size)
  } else {
    unchanged_character_is_counted(approved, text, start, encoding)
    utf8_part(text, start, end)
    units.part_has_same_units(text, written, start, written.size, encoding, approved.alphabet)
    prove every at in 0..written.size {
      cuts.is_tame_at(written, at, encoding, overhang, approved.alphabet)
    } by {
      cuts.part_is_as_tame(text, written, start, at, encoding, overhang, approved.alphabet)
    }

    utf8.part_has_same_point(text, written, start, 0)
    if written.size > 1 { utf8.part_has_same_point(text, written, start, 1) }
  }
}

proof fn rest_is_measured(
  approved: Substitutions,
  text: Str,
  start: Int,
  encoding: Encoding,
  overhang: Int,
) {
  require is_surveyable(approved, text), characters.is_simple_edge(text, start)
  require is_tame_between_swaps(approved, text, encoding, overhang)
  decreases text.size - start

  spec length = swapped_units(approved, text, start, text.size, encoding)
  spec has_wide = amount_in(:wide, approved, text, start, text.size) > 0
  claim cuts.is_measured(
    substituted(approved.all(), text, start),
    encoding,
    overhang,
    approved.alphabet,
    length,
    has_wide,
  )

  if start < text.size {
    end = characters.character_end(text, start)
    character_is_substituted(approved, text, start)
    character_is_measured(approved, text, start, encoding, overhang)
    rest_is_measured(approved, text, end, encoding, overhang)
    rest = substituted(approved.all(), text, end)
    cuts.measures_add_up(
      written_for(approved, text, start),
      rest,
      encoding,
      overhang,
      approved.alphabet,
    )
  }
}

proof fn swapped_is_measured(others: Others, approved: Substitutions, text: Str) {
  require others.are_those_before(approved, text, text.size)

  spec swapped = drafted(approved, text, text.size)
  spec encoding = units.encoding_of(swapped, approved.alphabet)
  claim is_utf8(swapped) and swapped == substituted(approved.all(), text, 0)
  claim rules.stays_apart(approved.all(), text, 0, 0, 0)
  claim (encoding is :wide) == others.is_wide
  claim units.total(swapped, approved.alphabet)
    == swapped_units(approved, text, 0, text.size, encoding)
  claim cuts.is_tame(swapped, encoding, others.overhang(encoding, false), approved.alphabet)

  expected = if others.is_wide { Encoding.wide } else { Encoding.narrow }
  all_others_are_tame(others, approved, text, expected, false)
  utf8.starts_on_a_boundary(text)  // So the first character starts at 0.
  draft_is_substituted(approved, text, 0)
  rest_is_measured(approved, text, 0, expected, others.overhang(expected, false))
  swaps_stay_apart(approved, text, 0, 0)
}

proof fn all_others_are_tame(
  others: Others,
  approved: Substitutions,
  text: Str,
  encoding: Encoding,
  has_mark: Bool,
) {
  require others.are_those_before(approved, text, text.size),
    encoding is :wide or not others.is_wide
  claim every at in 0..text.size {
    approved.swaps.size_at(text, at) > 0
      or approved.swaps.size_at(text, at - 1) > 0
      or cuts.is_tame_at(text, at, encoding, others.overhang(encoding, has_mark), approved.alphabet)
  } by {
    other_is_tame(others, approved, text, at, encoding, has_mark)
  }
}

spec fn has_no_swaps(approved: Substitutions, text: Str, start: Int) -> Bool {
  every at in start..text.size { approved.swaps.size_at(text, at) == 0 }
}

proof fn swaps_have_spare_bytes(approved: Substitutions, text: Str, start: Int) {
  require is_surveyable(approved, text), characters.is_simple_edge(text, start)
  decreases text.size - start

  spec spare = spare_bytes(approved, text, start, text.size)
  claim spare >= 0
  claim if spare == 0 {
    has_no_swaps(approved, text, start)
  } else {
    units.encoding_of(text, approved.alphabet) is :wide
  }

  if start < text.size {
    end = characters.character_end(text, start)
    swap_is_a_character(approved, text, start)
    swaps_have_spare_bytes(approved, text, end)
    character_adds_up(approved, text, start)
    if approved.swaps.swap_at(text, start) is some(swap) {
      substitutions.found_swap_is_approved(approved, text, start)
      units.wide_part_makes_wide(text, swap.character, start, approved.alphabet)
    }
  }
}

proof fn doubles_are_others(approved: Substitutions, text: Str, end: Int, encoding: Encoding) {
  require 0 <= end <= text.size, encoding is :wide or has_no_swaps(approved, text, 0)
  decreases end
  claim units.units_before(text, end, encoding, approved.alphabet)
    == amount_before(:code_points, approved, text, end)
      + amount_before(doubles_in(encoding), approved, text, end)

  if end > 0 {
    doubles_are_others(approved, text, end - 1, encoding)
    swaps.found_swap_has_bytes(approved.swaps, text, end - 1)
    swaps.found_swap_has_bytes(approved.swaps, text, end - 2)
  }
}

proof fn written_is_measured(others: Others, approved: Substitutions, text: Str, has_mark: Bool) {
  require others.are_those_before(approved, text, text.size),
    has_mark or has_no_mark(text, text.size)

  spec encoding = units.encoding_of(text, approved.alphabet)
  spec is_wide = others.is_wide or spare_bytes(approved, text, 0, text.size) > 0
  claim (encoding is :wide) == is_wide
  claim units.total(text, approved.alphabet)
    == amount_before(:code_points, approved, text, text.size)
      + amount_before(doubles_in(encoding), approved, text, text.size)
  claim cuts.is_tame(text, encoding, others.overhang(encoding, has_mark), approved.alphabet)

  expected = if is_wide { Encoding.wide } else { Encoding.narrow }
  utf8.starts_on_a_boundary(text)  // So the first character starts at 0.
  swaps_have_spare_bytes(approved, text, 0)
  doubles_are_others(approved, text, text.size, expected)
  prove every at in 0..text.size {
    cuts.is_tame_at(text, at, expected, others.overhang(expected, has_mark), approved.alphabet)
  } by {
    other_is_tame(others, approved, text, at, expected, has_mark)
    code_point_is_simple(approved, text, at)
    swaps.found_swap_has_bytes(approved.swaps, text, at)
    swaps.found_swap_has_bytes(approved.swaps, text, at - 1)
  }

  wide_other_makes_wide(approved, text, text.size)
}

proof fn wide_other_makes_wide(approved: Substitutions, text: Str, end: Int) {
  decreases max(end, 0)
  claim if amount_before(:wide, approved, text, end) > 0 {
    units.encoding_of(text, approved.alphabet) is :wide
  }

  if end > 0 { wide_other_makes_wide(approved, text, end - 1) }
}

// A text with no others is basic unless it has a swap.
proof fn simple_text_has_swaps(scan: Scan, approved: Substitutions) {
  require scan.is_done(approved),
    not scan.has_others,
    not units.is_all_basic(scan.text, approved.notable)

  spec text = scan.text
  claim spare_bytes(approved, text, 0, text.size) > 0

  no_others_add_up(scan, approved)
  utf8.starts_on_a_boundary(text)  // So the first character starts at 0.
  swaps_have_spare_bytes(approved, text, 0)
  if has_no_swaps(approved, text, 0) {
    swaps.found_swap_has_bytes(approved.swaps, text, -1)
    prove every at in 0..text.size { not is_other(approved, text, at) } by {
      noted_is_other(scan, approved, at)
    }

    characters.usual_is_ascii(text, approved.notable, 0, text.size)
  }
}

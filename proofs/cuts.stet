// Why a tame text's segments can be counted from its length.

part of cuts

spec fn units_from(text: [u8], start: Int, alphabet: Alphabet) -> Int {
  units.total(text, alphabet)
    - units.units_before(text, start, units.encoding_of(text, alphabet), alphabet)
}

proof fn cut_wastes_little(text: [u8], start: Int, room: Int, overhang: Int, alphabet: Alphabet) {
  spec encoding = units.encoding_of(text, alphabet)

  require is_utf8(text), is_tame(text, encoding, overhang, alphabet), 0 <= overhang < room
  require start < text.size, characters.is_simple_edge(text, start)

  spec end = segment_end(text, start, room, alphabet)
  spec used = units_from(text, start, alphabet) - units_from(text, end, alphabet)
  claim start < end <= text.size and characters.is_simple_edge(text, end) and used <= room
  claim end == text.size or (used >= room - overhang and units_from(text, start, alphabet) > room)

  limit = units.reach(text, start, room, encoding, alphabet)
  characters.simple_character_starts(text, start, limit)
  if limit < text.size {
    units.units_grow(text, limit + 1, text.size, encoding, alphabet)
  }
}

spec fn is_possible_count(count: Int, length: Int, overhang: Int, room: Int) -> Bool {
  count >= 1
    and length <= count * room
    and (count == 1 or (count - 2) * (room - overhang) + room < length)
}

proof fn count_is_bounded(text: [u8], start: Int, room: Int, overhang: Int, alphabet: Alphabet) {
  require is_utf8(text),
    is_tame(text, units.encoding_of(text, alphabet), overhang, alphabet),
    0 <= overhang < room
  require start < text.size, characters.is_simple_edge(text, start)
  decreases text.size - start
  claim segments_from(text, start, room, alphabet) is some(count)
    and is_possible_count(count, units_from(text, start, alphabet), overhang, room)

  cut_wastes_little(text, start, room, overhang, alphabet)
  end = segment_end(text, start, room, alphabet)
  if end < text.size { count_is_bounded(text, end, room, overhang, alphabet) }
}

pub proof fn sure_count_is_right(
  text: [u8],
  count: Int,
  overhang: Int,
  capacity: Capacity,
  alphabet: Alphabet,
) {
  require is_utf8(text),
    is_tame(text, units.encoding_of(text, alphabet), overhang, alphabet),
    overhang >= 0
  require capacity.single >= 1,
    is_sure_count(count, units.total(text, alphabet), overhang, capacity)
  claim segment_count(text, capacity, alphabet) == some(count)

  room = capacity.multipart
  if units.total(text, alphabet) > capacity.single {
    count_is_bounded(text, 0, room, overhang, alphabet)
    if segments_from(text, 0, room, alphabet) is some(actual) {
      scaling_keeps_order(count, actual, room - overhang)
    }
  }
}

pub proof fn part_is_as_tame(
  text: [u8],
  part: [u8],
  offset: Int,
  at: Int,
  encoding: units.Encoding,
  overhang: Int,
  alphabet: Alphabet,
) {
  require is_utf8(part),
    appears_at(text, part, offset),
    0 <= at < part.size,
    part[0] != characters.first_mark_byte
  claim is_tame_at(part, at, encoding, overhang, alphabet)
    == is_tame_at(text, offset + at, encoding, overhang, alphabet)
}

pub proof fn measures_add_up(
  a: [u8],
  b: [u8],
  encoding: units.Encoding,
  overhang: Int,
  alphabet: Alphabet,
) {
  require is_utf8(a),
    is_utf8(b),
    is_tame(a, encoding, overhang, alphabet),
    is_tame(b, encoding, overhang, alphabet)

  spec length = units.units_before(a, a.size, encoding, alphabet)
    + units.units_before(b, b.size, encoding, alphabet)
  spec has_wide = units.encoding_of(a, alphabet) is :wide or units.encoding_of(b, alphabet) is :wide
  claim is_measured(a + b, encoding, overhang, alphabet, length, has_wide)

  both = a + b
  units.parts_add_up(a, b, encoding, alphabet)
  prove every at in 0..both.size { is_tame_at(both, at, encoding, overhang, alphabet) } by {
    if at < a.size {
      part_is_as_tame(both, a, 0, at, encoding, overhang, alphabet)
    } else {
      part_is_as_tame(both, b, a.size, at - a.size, encoding, overhang, alphabet)
    }
  }
}

// No text fits in less room than its units take.
proof fn count_has_room(text: [u8], start: Int, room: Int, alphabet: Alphabet) {
  require 0 <= start <= text.size, room >= 0
  decreases text.size - start
  claim if segments_from(text, start, room, alphabet) is some(count) {
    units_from(text, start, alphabet) <= count * room
  }

  end = segment_end(text, start, room, alphabet)
  if start < end <= text.size { count_has_room(text, end, room, alphabet) }
}

// A text of at least `length` units takes at least as many segments as those would fill.
pub proof fn sure_count_is_least(
  text: [u8],
  count: Int,
  length: Int,
  capacity: Capacity,
  alphabet: Alphabet,
) {
  require 1 <= capacity.multipart <= capacity.single
  require length <= units.total(text, alphabet), is_sure_count(count, length, 0, capacity)
  claim if segment_count(text, capacity, alphabet) is some(actual) { actual >= count }

  count_has_room(text, 0, capacity.multipart, alphabet)
}

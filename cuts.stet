// Says where a message is cut. Only proofs use this.

part proofs/cuts

import ./alphabet { Alphabet }
import ./characters
import ./settings { Capacity }
import ./units
import ./utf8
import ./word_breaks

// Where the segment that starts at `start` ends, if it has room for so many units.
pub spec fn segment_end(text: [u8], start: Int, room: Int, alphabet: Alphabet) -> Int {
  limit = units.reach(text, start, room, units.encoding_of(text, alphabet), alphabet)
  characters.character_start(text, start, limit)
}

// Where that segment ends if it stops at its last word break. It's filled if it has none, or if the
// rest of the text fits.
pub spec fn word_end(text: [u8], start: Int, room: Int, alphabet: Alphabet) -> Int {
  end = segment_end(text, start, room, alphabet)
  if end == text.size { end } else { word_breaks.latest_break(text, start, end) else end }
}

// The size of each segment from `start` on, if they all end like that.
pub spec fn sizes_between_words(text: [u8], start: Int, room: Int, alphabet: Alphabet) -> [Int] {
  decreases text.size - start

  end = word_end(text, start, room, alphabet)
  if not (start < end <= text.size) { return [] }
  [end - start] + sizes_between_words(text, end, room, alphabet)
}

// How many segments the text takes from `start` on, or none if a character fits in no segment.
pub spec fn segments_from(text: [u8], start: Int, room: Int, alphabet: Alphabet) -> Int? {
  decreases text.size - start
  claim if result is some(count) { count >= Int(start < text.size) }

  if start >= text.size { return 0 }

  end = segment_end(text, start, room, alphabet)
  if end <= start or end > text.size { return none }
  1 + (try segments_from(text, end, room, alphabet))
}

pub spec fn segment_count(text: [u8], capacity: Capacity, alphabet: Alphabet) -> Int? {
  if units.total(text, alphabet) <= capacity.single { return 1 }
  segments_from(text, 0, capacity.multipart, alphabet)
}

// The text is simple, it fits the encoding, and no character has more than `overhang` units after
// its first. That's 1 for a mark or a code point of two units, and 2 more if there may be a CR LF.
pub spec fn is_tame(
  text: [u8],
  encoding: units.Encoding,
  overhang: Int,
  alphabet: Alphabet,
) -> Bool {
  every at in 0..text.size { is_tame_at(text, at, encoding, overhang, alphabet) }
}

pub spec fn is_tame_at(
  text: [u8],
  at: Int,
  encoding: units.Encoding,
  overhang: Int,
  alphabet: Alphabet,
) -> Bool {
  characters.is_simple_at(text, at)
    and (encoding is :wide or not units.is_wide_at(text, at, alphabet))
    and (utf8.byte_at(text, at) != characters.first_mark_byte
      or (encoding is :wide and overhang >= 1))
    and (not units.is_double_at(text, at, encoding, alphabet) or overhang == 1 or overhang == 3)
    and (utf8.byte_at(text, at) != '\r' or overhang >= 2)
}

// A text of `length` units needs this many segments if each is full, and no more if each but the
// last wastes `overhang` units.
pub spec fn is_sure_count(count: Int, length: Int, overhang: Int, capacity: Capacity) -> Bool {
  if length <= capacity.single { return count == 1 }

  overhang < capacity.multipart
    and count >= 1
    and (count - 1) * capacity.multipart < length
    and length + (count - 1) * overhang <= count * capacity.multipart
}

// The text is tame and has this many units. If `has_wide` is true, it doesn't fit the alphabet.
pub spec fn is_measured(
  text: [u8],
  encoding: units.Encoding,
  overhang: Int,
  alphabet: Alphabet,
  length: Int,
  has_wide: Bool,
) -> Bool {
  is_utf8(text)
    and is_tame(text, encoding, overhang, alphabet)
    and units.units_before(text, text.size, encoding, alphabet) == length
    and (not has_wide or units.encoding_of(text, alphabet) is :wide)
}

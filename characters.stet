// Finds the edges of characters. A character here is what a person sees, a Unicode grapheme
// cluster, so a vowel and its combining macron are one.

part proofs/characters

import masks
import unicode
import ./blocks { Block, ByteSet, block_size }
import ./utf8 { byte_at, point_at, starts_at }

// A character surely ends at `at`. The tests hold this and the next to Unicode's tables.
pub spec fn is_sure_edge(text: [u8], at: Int) -> Bool {
  previous = utf8.start_before(text, at)
  byte_at(text, at - 1) == '\n'
    or (not is_sure_join(text, at)
      and (byte_at(text, previous) == first_mark_byte or is_solitary(point_at(text, previous)))
      and is_solitary(point_at(text, at)))
}

// The code point at `at` is the LF of a CR LF, or a mark on printable ASCII.
pub spec fn is_sure_join(text: [u8], at: Int) -> Bool {
  (byte_at(text, at) == '\n' and byte_at(text, at - 1) == '\r')
    or (byte_at(text, at) == first_mark_byte and takes_marks(byte_at(text, at - 1)))
}

// Each code point stands alone or is a mark on printable ASCII, so Unicode's tables aren't needed.
pub spec fn is_simple(text: [u8]) -> Bool {
  every at in 0..text.size { is_simple_at(text, at) }
}

pub spec fn is_simple_at(text: [u8], at: Int) -> Bool {
  not starts_at(text, at)
    or if text[at] == first_mark_byte {
      takes_marks(byte_at(text, at - 1))
    } else {
      is_solitary(point_at(text, at))
    }
}

// In a simple text, these are the edges of its characters.
pub spec fn is_simple_edge(text: [u8], at: Int) -> Bool {
  text.is_boundary(at) and not is_sure_join(text, at)
}

// Given that a character starts at `earliest`, one starts at `at` too, or the text ends there.
pub spec fn is_edge(text: [u8], earliest: Int, at: Int) -> Bool {
  text.is_boundary(at)
    and (at == text.size
      or is_sure_edge(text, at)
      or any inside in at..text.size { unicode_start(text, earliest, inside) == at })
}

// Where the character that holds the code point at `at` starts.
pub spec fn character_start(text: [u8], earliest: Int, at: Int) -> Int {
  if at == earliest or at == text.size or is_sure_edge(text, at) { return at }
  if is_sure_join(text, at) and (at - 1 == earliest or is_sure_edge(text, at - 1)) { return at - 1 }
  unicode_start(text, earliest, at)
}

// No character spans `at`, unless it's a CR LF. One has to start at `earliest`.
pub spec fn is_parted(text: [u8], earliest: Int, at: Int) -> Bool {
  byte_at(text, at) == '\n' or character_start(text, earliest, at) == at
}

// What Stet's unicode package gives for a character's start, reading nothing before `earliest`.
spec fn unicode_start(text: [u8], earliest: Int, at: Int) -> Int {
  opaque

  if not (0 <= earliest <= at <= text.size <= Size.max_items() and is_utf8(text[earliest..])) {
    return earliest
  }

  earliest + unicode.grapheme_start(text[earliest..], at - earliest)
}

// Where the character that starts at `start` ends.
pub spec fn character_end(text: Str, start: Int) -> Int {
  opaque

  claim if starts_at(text, start) { start < result <= text.size and text.is_boundary(result) } by {
    utf8.is_whole(text, start)
    if starts_at(text, start + utf8_width(text[start])) {
      utf8.is_whole(text, start + utf8_width(text[start]))
    }
  }

  if not starts_at(text, start) { return start }

  second = start + utf8_width(text[start])
  next = if is_sure_join(text, second) { second + utf8_width(text[second]) } else { second }
  if next == text.size or is_sure_edge(text, next) { return next }

  // This is never true of a text that a program can hold.
  if text.size > Size.max_items() or not is_utf8(text[start..]) { return next }
  start + unicode.first_grapheme_size(text[start..])
}

// From `first` up to `end`, there are only whole characters of ASCII that isn't in the set.
pub spec fn is_usual_run(text: Str, ascii: ByteSet, first: Int, end: Int) -> Bool {
  0 <= first <= end <= text.size
    and (every i in first..end { text[i] < 0x80 and not ascii.has(text[i]) })
    and (first == end or end == text.size or character_end(text, end - 1) == end)
}

// Returns the start of the character that holds the code point at `at`, or `at` itself at the end
// of the text. A character has to start at `earliest`, and nothing before that is read, which keeps
// a long run of flags from being scanned again for each cut.
pub inline fn start_at(text: Str, earliest: Size, at: Size) -> Size {
  require earliest <= at <= text.size
  proved require text.is_boundary(earliest) and text.is_boundary(at)
  claim result == character_start(text, earliest, at)
  claim earliest <= result <= at and (result == earliest or is_edge(text, earliest, result))
  claim never panics
  claim terminates

  if at == earliest or at == text.size or has_sure_edge(text, at) { return at }
  if has_sure_join(text, at) and (at - 1 == earliest or has_sure_edge(text, at - 1)) {
    return at - 1
  }

  earliest + unicode.grapheme_start(text[earliest..], at - earliest)
}

pub inline fn parts_at(text: Str, earliest: Size, at: Size) -> Bool {
  require earliest <= at, text.is_boundary(earliest), text.is_boundary(at)
  claim result == is_parted(text, earliest, at)
  claim never panics
  claim terminates

  start_at(text, earliest, at) == at or text[at] == '\n'
}

// Calls `visit` with the start and the end of each character that isn't all ASCII, or that has a
// byte of `ascii`. The rest of the text is passed over a block at a time.
pub simd fn each_unusual(text: Str, ascii: ByteSet, visit: fn(Size, Size)) {
  proof utf8.starts_on_a_boundary(text)
  var visited: Size = 0
  for at in 0..text.size by block_size {
    invariant text.is_boundary(visited)
    invariant every i in visited..at { not is_unusual_at(text, ascii, i) }

    block = Block.load(text.bytes, at)
    var left = block.non_ascii_starts() | block.in_set(ascii)
    while left != 0 {
      invariant text.is_boundary(visited)
      invariant every k in 0..block_size {
        if has_bit(left, k) { starts_at(text, block.start + k) }
      }

      invariant every i in visited..at + block_size {
        if is_unusual_at(text, ascii, i) { has_bit(left, i - block.start) }
      }

      offset = block.start + masks.first_set_bit(left)
      prove has_bit(left, offset - block.start)
      prove every i in visited..offset { not is_unusual_at(text, ascii, i) }
      left = masks.clear_first_set_bit(left)

      // One character may have several of the block's bits.
      if offset >= visited {
        proof usual_is_ascii(text, ascii, visited, offset)
        (start, end) = character_at(text, visited, offset)
        prove is_usual_run(text, ascii, visited, start)
        visit(start, end)
        visited = end
      }
    }
  }

  proof usual_is_ascii(text, ascii, visited, text.size)
  prove is_usual_run(text, ascii, visited, text.size)
}

// Returns the start and the end of the character that holds the code point at `at`. A character has
// to start at `earliest`, with only ASCII from there to `at`. So only the byte before `at` can
// join.
inline fn character_at(text: Str, earliest: Size, at: Size) -> (Size, Size) {
  proved require earliest <= at
    and starts_at(text, at)
    and every i in earliest..at { text[i] < 0x80 }
  claim earliest <= result.0 <= at < result.1 and starts_at(text, result.0)
  claim result.1 == character_end(text, result.0)
  claim result.0 == earliest or character_end(text, result.0 - 1) == result.0
  claim never panics
  claim terminates

  if earliest < at {
    end = end_of(text, at - 1)
    if end > at { return (at - 1, end) }
  }

  (at, end_of(text, at))
}

// Returns the end of the character that starts at `start`.
pub inline fn end_of(text: Str, start: Size) -> Size {
  proved require starts_at(text, start)
  claim result == character_end(text, start)
  claim never panics
  claim terminates

  proof utf8.is_whole(text, start)
  proof utf8_chars_cut(text, start)
  var next = start + utf8.size_at(text, start)
  proof if next < text.size { utf8.is_whole(text, next) }
  if next < text.size and has_sure_join(text, next) { next += utf8.size_at(text, next) }
  if next == text.size or has_sure_edge(text, next) { return next }

  start + unicode.first_graphemes(text[start..], 1).size
}

// Returns true if the code point at `at` is surely in the same character as the byte before it.
inline fn has_sure_join(text: Str, at: Size) -> Bool {
  require 0 < at < text.size
  claim result == is_sure_join(text, at)

  (text[at] == '\n' and text[at - 1] == '\r')
    or (text[at] == first_mark_byte and takes_marks(text[at - 1]))
}

// Returns true if a character surely ends at `at`, going by the code point on each side. That
// settles nearly every edge in Tongan or English without Unicode's tables.
inline fn has_sure_edge(text: Str, at: Size) -> Bool {
  require 0 < at < text.size
  claim if starts_at(text, at) { result == is_sure_edge(text, at) }

  if text[at - 1] == '\n' { return true }
  if text[at - 1] == '\r' and text[at] == '\n' { return false }

  var previous = at - 1
  while not text.is_boundary(previous) {
    invariant 0 <= previous < at
      and utf8.start_before(text, previous + 1) == utf8.start_before(text, at)

    previous -= 1
  }

  (text[previous] == first_mark_byte or stands_alone(text, previous)) and stands_alone(text, at)
}

// Whether the code point at `at` is one that `is_solitary`.
inline fn stands_alone(text: Str, at: Size) -> Bool {
  proof if starts_at(text, at) { utf8.is_decoded(text, at) }
  text[at] < first_mark_byte or is_solitary(utf8.code_point_at(text, at))
}

// The first byte of the combining marks from U+0300 to U+033F, which include the macron.
pub const first_mark_byte: u8 = 0xcc

// Two of these never join, apart from CR LF.
pub inline fn is_solitary(code_point: Size) -> Bool {
  match code_point {
    0..=0x2ff => true  // Everything before the first combining mark.
    0x370..=0x482 => true  // Greek and Cyrillic.
    0x2010..=0x2027 => true  // Dashes and curly quotes.
    0x20a0..=0x20bf => true  // Currencies.
    0x2100..=0x2bff => true  // Symbols.
    0x1_f300..=0x1_f3fa | 0x1_f400..=0x1_faff => true  // Emoji, without the skin tones.
    else => false
  }
}

// Whether this byte is ASCII that a combining mark joins. A mark doesn't join a control.
pub inline fn takes_marks(byte: u8) -> Bool { ' ' <= byte <= '~' }

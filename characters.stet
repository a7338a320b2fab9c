// Finds the edges of characters. A character here is what a person sees, a Unicode grapheme
// cluster, so a vowel and its combining macron are one.

import unicode
import ./blocks { Block, ByteSet, block_size }
import ./utf8

// Returns the start of the character that holds the code point at `at`, or `at` itself at the end
// of the text. A character has to start at `earliest`, and nothing before that is read, which keeps
// a long run of flags from being scanned again for each cut.
pub inline fn start_at(text: Str, earliest: Size, at: Size) -> Size {
  require earliest <= at <= text.size

  if at == earliest or at == text.size or is_plain_edge(text, at) { return at }
  earliest + unicode.grapheme_start(text[earliest..], at - earliest)
}

// Calls `visit` with the start and the end of each character that isn't all ASCII, or that has a
// byte of `ascii`. The rest of the text is passed over a block at a time.
pub simd fn each_unusual(text: Str, ascii: ByteSet, visit: fn(Size, Size)) {
  var visited: Size = 0
  for at in 0..text.size by block_size {
    block = Block.load(text.bytes, at)
    block.each_offset(block.non_ascii_starts() | block.in_set(ascii), offset => {
      // One character may have several of the block's bits.
      if offset < visited { return }

      start = start_at(text, visited, offset)
      visited = end_of(text, start)
      visit(start, visited)
    })
  }
}

// Returns the end of the character that starts at `start`.
inline fn end_of(text: Str, start: Size) -> Size {
  next = start + utf8.size_at(text, start)
  if next == text.size or is_plain_edge(text, next) { return next }

  character = unicode.graphemes(text[start..]).first() else panic("there's text left")
  start + character.size
}

// Returns true if a character surely ends at `at`, going by the code point on each side. That
// settles nearly every edge in Tongan or English without Unicode's tables.
inline fn is_plain_edge(text: Str, at: Size) -> Bool {
  require 0 < at < text.size

  if text[at - 1] == '\r' and text[at] == '\n' { return false }

  var previous = at - 1
  while not text.is_boundary(previous) { previous -= 1 }
  stands_alone(text, previous) and stands_alone(text, at)
}

// Two of these never join, apart from CR LF. They're the code points before the first combining
// mark (U+0300, whose first byte is 0xcc), and the dashes and curly quotes.
inline fn stands_alone(text: Str, at: Size) -> Bool {
  text[at] < 0xcc or 0x2010 <= utf8.code_point_at(text, at) <= 0x2027
}

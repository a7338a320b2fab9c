// Finds the edges of characters. A character here is what a person sees, a Unicode grapheme
// cluster, so a vowel and its combining macron are one.

import unicode
import ./utf8

// Returns the start of the character that holds the code point at `at`, or `at` itself at the end
// of the text. A character has to start at `earliest`, and nothing before that is read, which keeps
// a long run of flags from being scanned again for each cut.
pub inline fn start_at(text: Str, earliest: Size, at: Size) -> Size {
  require earliest <= at <= text.size

  if at == earliest or at == text.size or is_plain_edge(text, at) { return at }
  earliest + unicode.grapheme_start(text[earliest..], at - earliest)
}

// Returns true if a character surely ends at `at`, going by the code point on each side. That
// settles nearly every edge in Tongan or English without Unicode's tables.
inline fn is_plain_edge(text: Str, at: Size) -> Bool {
  require 0 < at < text.size

  if text[at - 1] == '\r' and text[at] == '\n' { return false }

  var previous = at - 1
  while not text.is_boundary(previous) { previous -= 1 }
  stands_alone(text, previous) and stands_alone(text, at)
}

// Two of these never join, apart from CR LF. They're the code points before the first combining
// mark (U+0300, whose first byte is 0xcc), and the dashes and curly quotes.
inline fn stands_alone(text: Str, at: Size) -> Bool {
  text[at] < 0xcc or 0x2010 <= utf8.code_point_at(text, at) <= 0x2027
}

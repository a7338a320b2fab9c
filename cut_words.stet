// Measures the words that a split cuts. A word runs from one word break, or end of the text, to the
// next.

import ./alphabet { Alphabet }
import ./units
import ./word_breaks

spec fn is_word_edge(text: [u8], at: Int) -> Bool {
  at <= 0 or at >= text.size or word_breaks.is_break(text, 0, at)
}

// One of the segments ends inside the word that has the byte at `at`.
spec fn is_in_cut_word(text: [u8], segments: [Str], at: Int) -> Bool {
  if segments.is_empty() { return false }

  cut = segments.sum(segment => segment.size)
  is_in_cut_word(text, segments[..segments.size - 1], at)
    or every place in min(cut, at + 1)..max(cut, at) + 1 { not is_word_edge(text, place) }
}

// The units of the code points that start before `end` and are in such a word.
spec fn cut_units_before(text: [u8], segments: [Str], end: Int, alphabet: Alphabet) -> Int {
  decreases end

  if end <= 0 { return 0 }

  earlier = cut_units_before(text, segments, end - 1, alphabet)
  if not is_in_cut_word(text, segments, end - 1) { return earlier }
  earlier + units.units_at(text, end - 1, units.encoding_of(text, alphabet), alphabet)
}

pub spec fn cut_length(text: [u8], segments: [Str], alphabet: Alphabet) -> Int {
  cut_units_before(text, segments, text.size, alphabet)
}

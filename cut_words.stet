// Measures the words that a split cuts. A word runs from one word break, or end of the text, to the
// next.

part proofs/cut_words

import ./alphabet { Alphabet }
import ./units { Encoding }
import ./utf8
import ./word_breaks

spec fn is_word_edge(text: [u8], at: Int) -> Bool {
  at <= 0 or at >= text.size or word_breaks.is_break(text, 0, at)
}

// One of the segments ends inside the word that has the byte at `at`.
spec fn is_in_cut_word(text: [u8], segments: [Str], at: Int) -> Bool {
  if segments.is_empty() { return false }

  cut = segments.sum(segment => segment.size)
  is_in_cut_word(text, segments[..segments.size - 1], at)
    or every place in min(cut, at + 1)..max(cut, at) + 1 { not is_word_edge(text, place) }
}

// The units of the code points that start before `end` and are in such a word.
spec fn cut_units_before(text: [u8], segments: [Str], end: Int, alphabet: Alphabet) -> Int {
  decreases end
  claim 0 <= result <= 2 * max(end, 0)

  if end <= 0 { return 0 }

  earlier = cut_units_before(text, segments, end - 1, alphabet)
  if not is_in_cut_word(text, segments, end - 1) { return earlier }
  earlier + units.units_at(text, end - 1, units.encoding_of(text, alphabet), alphabet)
}

pub spec fn cut_length(text: [u8], segments: [Str], alphabet: Alphabet) -> Int {
  cut_units_before(text, segments, text.size, alphabet)
}

// Returns the total units of the words that a segment ends inside, with each word counted once.
pub simd fn measure(text: Str, segments: [Str], encoding: Encoding, alphabet: Alphabet) -> Int {
  require segments.sum(segment => segment.size) == text.size
  proved require encoding == units.encoding_of(text, alphabet)
  claim result == cut_length(text, segments, alphabet)
  claim never panics
  claim terminates

  proof utf8.starts_on_a_boundary(text)

  // The last word that was counted ends at `counted`.
  var length = 0, cut: Size = 0, counted: Size = 0
  for i, segment in segments {
    invariant cut == segments[..i].sum(each => each.size) and cut <= text.size
    invariant length == cut_length(text, segments[..i], alphabet)
    invariant is_word_edge(text, counted)
      and every at in counted..text.size { not is_in_cut_word(text, segments[..i], at) }

    invariant every at in cut..counted { not is_word_edge(text, at) }

    cut += segment.size
    if cut <= counted or cut == text.size { continue }

    start = word_breaks.last_break(text, 0, cut) else 0
    if start == cut { continue }

    counted = word_breaks.next_break(text, cut)
    word = text[start..counted]
    proof {
      word_is_added(text, segments[..i], segments[..i + 1], start, counted, text.size, alphabet)
      units.wide_part_makes_wide(text, word, start, alphabet)
      units.part_has_same_units(text, word, start, word.size, encoding, alphabet)
    }

    length += units.count(word, encoding, alphabet)
  }

  length
}

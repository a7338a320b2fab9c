// What one more cut adds to a cut length.

part of cut_words

// `more` cuts the words that `fewer` does, and the one from `start` up to `end`.
spec fn cuts_one_more(text: [u8], fewer: [Str], more: [Str], start: Int, end: Int) -> Bool {
  0 <= start <= end and every at in 0..text.size {
    if start <= at < end {
      is_in_cut_word(text, more, at) and not is_in_cut_word(text, fewer, at)
    } else {
      is_in_cut_word(text, more, at) == is_in_cut_word(text, fewer, at)
    }
  }
}

proof fn word_is_added(
  text: [u8],
  fewer: [Str],
  more: [Str],
  start: Int,
  end: Int,
  before: Int,
  alphabet: Alphabet,
) {
  require cuts_one_more(text, fewer, more, start, end), 0 <= before <= text.size
  decreases before

  spec encoding = units.encoding_of(text, alphabet)
  claim cut_units_before(text, more, before, alphabet)
    == cut_units_before(text, fewer, before, alphabet)
      + units.units_before(text, min(end, before), encoding, alphabet)
      - units.units_before(text, min(start, before), encoding, alphabet)

  if before > 0 {
    word_is_added(text, fewer, more, start, end, before - 1, alphabet)
  }
}

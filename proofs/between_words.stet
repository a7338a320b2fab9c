// What holds of a split between words, a segment at a time.

part of smsplan

// The segments are a sound split of the text, up to `end`.
spec fn Planner.is_split_up_to(self, text: Str, segments: [Str], end: Int) -> Bool {
  0 <= end <= text.size
    and segments.flat_map(segment => segment.bytes) == text.bytes[..end]
    and segments.sum(segment => segment.size) == end
    and (every segment in segments {
      not segment.is_empty()
        and rules.length(@given, units.encoding_of(text, @alphabet), segment) <= @room_in(text)
    })
    and are_cut_at_edges(text, segments)
    and @are_full_or_end_at_words(text, segments)
}

// Each segment ends at its last word break, or is filled if it has none.
spec fn Planner.is_ideal(self, text: Str, segments: [Str]) -> Bool {
  segments.map(segment => Int(segment.size))
    == cuts.sizes_between_words(text, 0, @room_in(text), @alphabet)
}

// If ending each segment at its last word break takes `count` segments, these are they.
spec fn Planner.is_ideal_if_it_can_be(self, text: Str, count: Int, segments: [Str]) -> Bool {
  ideal = cuts.sizes_between_words(text, 0, @room_in(text), @alphabet)
  ideal.size != count or ideal.sum() != text.size or @is_ideal(text, segments)
}

proof fn one_more_end(planner: Planner, text: Str, segments: [Str], next: Str) {
  spec start = segments.sum(segment => segment.size)
  spec room = planner.room_in(text)
  spec is_full = start + next.size == cuts.segment_end(text, start, room, planner.alphabet)
  spec is_at_word = start + next.size == cuts.word_end(text, start, room, planner.alphabet)
  claim planner.are_full(text, segments + [next]) == (planner.are_full(text, segments) and is_full)
  claim planner.are_full_or_end_at_words(text, segments + [next])
    == (planner.are_full_or_end_at_words(text, segments) and (is_full or is_at_word))
}

proof fn full_will_do(planner: Planner, text: Str, segments: [Str]) {
  require planner.are_full(text, segments)
  decreases segments.size
  claim planner.are_full_or_end_at_words(text, segments)

  if not segments.is_empty() { full_will_do(planner, text, segments[..segments.size - 1]) }
}

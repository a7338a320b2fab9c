// Splits a message between words, in no more segments than it needs.

part of smsplan

// Like `plan`, but each segment ends at the last word break that fits, unless that would cost the
// message an extra segment. A word break is a place with a space or a line feed on either side.
// If the words that this still cuts are longer in all than those that `plan` cuts, it's `plan`.
pub simd fn Planner.plan_between_words(self, text: Str) -> Plan fails CharacterTooLong {
  from text

  // No space is dropped, and nothing is added.
  claim if succeeds {
    result.segments.flat_map(segment => segment.bytes) == text.bytes
  }

  claim if succeeds and not text.is_empty() {
    every segment in result.segments { not segment.is_empty() }
  }

  claim if succeeds { result.encoding == rules.encoding(@given, text) }
  claim if succeeds {
    every segment in result.segments {
      rules.length(@given, result.encoding, segment)
        <= rules.room(@given, result.encoding, result.segments.size)
    }
  }

  claim if succeeds { are_cut_at_edges(text, result.segments) }

  // Each cut is at the last word break if that costs nothing. Otherwise some segments are filled.
  claim if succeeds and result.segments.size > 1 {
    @is_ideal_if_it_can_be(text, result.segments.size, result.segments)
      and @are_full_or_end_at_words(text, result.segments)
  }

  // Unless every cut is at the last word break, its cut length is no greater than that of `plan`.
  claim if succeeds and @plan(text) returns ordinary {
    @is_ideal(text, result.segments)
      or cut_words.cut_length(text, result.segments, @alphabet)
        <= cut_words.cut_length(text, ordinary.segments, @alphabet)
  }

  // Asking for it costs no segment, and stops no message.
  claim if succeeds { @cost(text).segments == result.segments.size }
  claim fails == (@plan(text) fails)
  claim never panics
  claim terminates

  ruler = @ruler_for(text)
  filled = @fill(text, ruler)
  if filled.segments.size == 1 { return filled }

  proof rules.same_encoding(@given, @alphabet, text)
  proof rules.same_length(@given, @alphabet, filled.encoding, text, 0, text.size)
  proof full_will_do(self, text, filled.segments)

  segments = @move_cuts(text, ruler, filled) else return filled
  Plan { encoding: filled.encoding, segments }
}

// Each segment takes as many characters as fit, or ends at the last word break among them.
spec fn Planner.are_full_or_end_at_words(self, text: Str, segments: [Str]) -> Bool {
  last = segments.last() else return true
  earlier = segments[..segments.size - 1]
  start = earlier.sum(segment => segment.size)
  @are_full_or_end_at_words(text, earlier)
    and (start + last.size == cuts.segment_end(text, start, @room_in(text), @alphabet)
      or start + last.size == cuts.word_end(text, start, @room_in(text), @alphabet))
}

// Splits the text between words, into as many segments as `filled` has. Returns none if `filled`
// has the smaller cut length, or if neither try takes just that many segments.
simd fn Planner.move_cuts(self, text: Str, ruler: Ruler, filled: Plan) -> List<Str>? {
  from text

  proved require @is_split_by(text, ruler)
  proved require @is_split_up_to(text, filled.segments, text.size)
  spec count = filled.segments.size
  claim if result is some(segments) {
    segments.size == count and @is_split_up_to(text, segments, text.size)
  }

  claim if result is some(segments) and not @is_ideal(text, segments) {
    cut_words.cut_length(text, segments, @alphabet)
      <= cut_words.cut_length(text, filled.segments, @alphabet)
  }

  claim @is_ideal_if_it_can_be(text, count, (result else filled.segments))
  claim never panics
  claim terminates

  var segments = List<Str>.filled(filled.segments.size, "")

  // Most messages have room to spare for every word break. Then a word is only cut if it's too long
  // for a segment, so `filled` cuts it too.
  if @split_at_words(text, ruler, :all, edit segments) { return segments }

  // No input is known to make this try fail. But a proof of that would need Unicode's tables to
  // give the same edges from anywhere in the text, and the unicode package doesn't claim so.
  ends = @earliest_ends(text, ruler, filled)
  if not @split_at_words(text, ruler, :no_earlier_than(ends), edit segments) { return none }

  moved = cut_words.measure(text, segments, ruler.encoding, @alphabet)
  ordinary = cut_words.measure(text, filled.segments, ruler.encoding, @alphabet)
  if moved > ordinary { none } else { segments }
}

// Which word breaks a try may use. The second case has an offset for each segment.
type UsableBreaks = all | no_earlier_than([Size])

// Ends each segment at its last word break, or fills it if that one isn't usable. Returns false
// unless the text takes just that many segments.
inline fn Planner.split_at_words(
  self,
  text: Str,
  ruler: Ruler,
  usable: UsableBreaks,
  edit segments: [Str],
) -> Bool {
  from text

  proved require @is_split_by(text, ruler) and not segments.is_empty()
  proved require if usable is :no_earlier_than(ends) { ends.size == segments.size }
  spec ideal = cuts.sizes_between_words(text, 0, ruler.room, @alphabet)
  claim segments.size == (old segments).size
  claim if result { @is_split_up_to(text, segments, text.size) }
  claim if usable is :all and result { @is_ideal(text, segments) }
  claim if usable is :all and ideal.size == segments.size and ideal.sum() == text.size { result }
  claim never panics
  claim terminates

  proof utf8.starts_on_a_boundary(text)
  var start: Size = 0
  for i in 0..segments.size {
    invariant text.is_boundary(start) and (start == text.size) == (i == segments.size)
    invariant @is_split_up_to(text, segments[..i], start)
    invariant if usable is :all {
      segments[..i].map(segment => Int(segment.size))
          + cuts.sizes_between_words(text, start, ruler.room, @alphabet)
        == ideal
    }

    spec full = cuts.segment_end(text, start, ruler.room, @alphabet)
    var end = @segment_end(text, start, ruler)
    is_last = i == segments.size - 1
    if end <= start or is_last != (end == text.size) { return false }

    earliest = match usable {
      :all => start
      :no_earlier_than(ends) => ends[i]
    }

    if not is_last
        and earliest < end
        and word_breaks.last_break(text, start, end) is some(at)
        and earliest <= at {
      end = at
    }

    proof units.units_grow(text, end, full, ruler.encoding, @alphabet)
    proof rules.same_length(@given, @alphabet, ruler.encoding, text, start, end)
    proof one_more_cut(text, segments[..i], text[start..end])
    proof one_more_end(self, text, segments[..i], text[start..end])
    spec earlier = segments[..i]
    segments[i] = text[start..end]
    prove segments[..i + 1] == earlier + [text[start..end]]
    start = end
  }

  true
}

// Returns how early each segment can end, if the rest of the text is to fit in those after it.
// That's where the cuts fall when the segments are filled from the last to the first.
inline fn Planner.earliest_ends(self, text: Str, ruler: Ruler, filled: Plan) -> List<Size> {
  proved require @is_split_by(text, ruler)
  proved require @is_split_up_to(text, filled.segments, text.size)
  claim result.size == filled.segments.size
  claim never panics
  claim terminates

  var ends = List<Size>.filled(filled.segments.size, text.size)
  var start = text.size - filled.segments[ends.size - 1].size
  for i in reverse 0..ends.size - 1 {
    invariant ends.size == filled.segments.size and start <= ends[i] <= text.size
    invariant start == filled.segments[..i].sum(segment => segment.size)
    invariant are_cut_at_edges(text, filled.segments[..i])

    // The cut can't move back past this segment's start, or the text would fit in fewer.
    start -= filled.segments[i].size
    ends[i] = @segment_start(text, start, ends[i + 1], ruler)
  }

  ends
}

// Returns where the fullest segment that ends at `end` starts, looking no further back than
// `first`.
inline fn Planner.segment_start(self, text: Str, first: Size, end: Size, ruler: Ruler) -> Size {
  proved require @is_split_by(text, ruler)
  proved require text.is_boundary(first) and first <= end <= text.size
  claim first <= result <= text.size
  claim never panics
  claim terminates

  if ruler.is_basic { return end - min(ruler.room, end - first) }

  left_out =
    units.last_left_out(text, first, end, ruler.room, ruler.encoding, @alphabet) else return first
  characters.end_of(text, characters.start_at(text, first, left_out))
}

// Splits a message between words, in no more segments than it needs.

part of smsplan

// Like `plan`, but each segment ends at the last word break that fits, unless that would cost the
// message an extra segment. A word break is a place with a space or a line feed on either side.
pub fn Planner.plan_between_words(self, text: Str) -> Plan fails CharacterTooLong {
  from text

  filled = @plan(text)
  if filled.segments.size == 1 { return filled }

  // No input is known to give none. But a proof of that would need Unicode's tables to give the
  // same edges from anywhere in the text, and the unicode package doesn't claim so.
  segments = @move_cuts(text, filled) else return filled
  Plan { encoding: filled.encoding, segments }
}

// Splits the text between words, into as many segments as `filled` has.
simd fn Planner.move_cuts(self, text: Str, filled: Plan) -> List<Str>? {
  from text

  encoding = filled.encoding
  room = match encoding {
    :narrow => @narrow.multipart
    :wide => @wide.multipart
  }

  is_plain = units.is_plain(text, @alphabet.notable)
  var segments = List<Str>.filled(filled.segments.size, "")

  // Most messages have room to spare for every word break.
  if @split_at_words(text, room, encoding, is_plain, [], edit segments) { return segments }

  ends = @earliest_ends(text, room, is_plain, filled)
  if @split_at_words(text, room, encoding, is_plain, ends, edit segments) { segments } else { none }
}

// Returns false unless the text takes just that many segments. If a segment is given an earliest
// end, and its last word break is before that, it's filled instead.
inline fn Planner.split_at_words(
  self,
  text: Str,
  room: Int,
  encoding: Encoding,
  is_plain: Bool,
  earliest_ends: [Size],
  edit segments: [Str],
) -> Bool {
  from text

  var start: Size = 0
  for i in 0..segments.size {
    var end = @segment_end(text, start, room, encoding, is_plain)
    is_last = i == segments.size - 1
    if end <= start or is_last != (end == text.size) { return false }

    earliest = earliest_ends.get(i) else start
    if not is_last
        and earliest < end
        and word_breaks.last_break(text, start, end) is some(at)
        and earliest <= at {
      end = at
    }

    segments[i] = text[start..end]
    start = end
  }

  true
}

// Returns how early each segment can end, if the rest of the text is to fit in those after it.
// That's where the cuts fall when the segments are filled from the last to the first.
inline fn Planner.earliest_ends(
  self,
  text: Str,
  room: Int,
  is_plain: Bool,
  filled: Plan,
) -> List<Size> {
  var ends = List<Size>.filled(filled.segments.size, text.size)
  var start = text.size - filled.segments[ends.size - 1].size
  for i in reverse 0..ends.size - 1 {
    // The cut can't move back past this segment's start, or the text would fit in fewer.
    start -= filled.segments[i].size
    ends[i] = @segment_start(text, start, ends[i + 1], room, filled.encoding, is_plain)
  }

  ends
}

// Returns where the fullest segment that ends at `end` starts, looking no further back than
// `first`.
inline fn Planner.segment_start(
  self,
  text: Str,
  first: Size,
  end: Size,
  room: Int,
  encoding: Encoding,
  is_plain: Bool,
) -> Size {
  if is_plain { return end - min(room, end - first) }

  left_out = units.last_left_out(text, first, end, room, encoding, @alphabet) else return first
  characters.end_of(text, characters.start_at(text, first, left_out))
}

// Splits a message between words, in no more segments than it needs.

part of smsplan

// Like `plan`, but each segment ends at the last word break that fits, unless that would cost the
// message an extra segment. A word break is a place with a space or a line feed on either side.
pub fn Planner.plan_between_words(self, text: Str) -> Plan fails CharacterTooLong {
  from text

  filled = @plan(text)
  if filled.segments.size == 1 { return filled }

  // Most messages have room to spare for every word break.
  if @split_at_words(text, filled, []) is some(plan) { return plan }

  // This always gives as many segments, but no proof says so, since that depends on Unicode's
  // tables giving the same edges from anywhere in the text.
  @split_at_words(text, filled, @earliest_ends(text, filled)) else filled
}

// Passes over a word break that's before its segment's earliest end, if it's given one. Returns
// none unless the text takes as many segments as it does in `filled`.
simd fn Planner.split_at_words(self, text: Str, filled: Plan, earliest_ends: [Size]) -> Plan? {
  from text

  encoding = filled.encoding
  room = @multipart(encoding)
  is_plain = units.is_plain(text, @alphabet.notable)
  var segments = List<Str>(), start: Size = 0
  while start < text.size {
    var end = @segment_end(text, start, room, encoding, is_plain)
    if end <= start { return none }

    earliest = earliest_ends.get(segments.size) else start
    if end < text.size and word_breaks.last_break(text, start, end) is some(at) and at >= earliest {
      end = at
    }

    segments.push(text[start..end])
    start = end
  }

  if segments.size == filled.segments.size { Plan { encoding, segments } } else { none }
}

// Returns how early each segment can end, if the rest of the text is to fit in those after it.
// That's where the cuts fall when the segments are filled from the last to the first.
simd fn Planner.earliest_ends(self, text: Str, filled: Plan) -> List<Size> {
  room = @multipart(filled.encoding)
  var ends = List<Size>.filled(filled.segments.size, text.size)
  var start = text.size - filled.segments[ends.size - 1].size
  for i in reverse 0..ends.size - 1 {
    // The cut can't leave this segment, or the text would fit in fewer.
    start -= filled.segments[i].size
    ends[i] = match units.last_left_out(
      text,
      start,
      ends[i + 1],
      room,
      filled.encoding,
      @alphabet,
    ) {
      some(at) => characters.end_of(text, characters.start_at(text, start, at))
      none => start
    }
  }

  ends
}

inline fn Planner.multipart(self, encoding: Encoding) -> Int {
  match encoding {
    :narrow => @narrow.multipart
    :wide => @wide.multipart
  }
}

// Splits a message between words, in no more segments than it needs.

part of smsplan

// Like `plan`, but each segment ends at the last word break that fits, unless that would cost the
// message an extra segment. A word break is a place with a space or a line feed on either side.
pub fn Planner.plan_between_words(self, text: Str) -> Plan fails CharacterTooLong {
  from text

  filled = @plan(text)
  if filled.segments.size == 1 { return filled }

  @split_at_words(text, filled) else filled
}

// Returns none unless that takes as many segments as `filled` has.
simd fn Planner.split_at_words(self, text: Str, filled: Plan) -> Plan? {
  from text

  room = match filled.encoding {
    :narrow => @narrow.multipart
    :wide => @wide.multipart
  }

  is_plain = units.is_plain(text, @alphabet.notable)
  var segments = List<Str>(), start: Size = 0
  while start < text.size {
    var end = @segment_end(text, start, room, filled.encoding, is_plain)
    if end <= start { return none }
    if end < text.size and word_breaks.last_break(text, start, end) is some(at) { end = at }

    segments.push(text[start..end])
    start = end
  }

  if segments.size == filled.segments.size {
    Plan { encoding: filled.encoding, segments }
  } else {
    none
  }
}

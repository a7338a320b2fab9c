// Splits a message into segments that are each as full as they can be, or just counts them.

part of smsplan

// The character at this byte offset doesn't fit in a segment, as with a letter under dozens of
// marks.
pub data CharacterTooLong { offset: Size, capacity: Int }

CharacterTooLong is Shown {
  fn text(self) -> Text {
    claim never panics

    "the character at byte {@offset} doesn't fit in a segment of {@capacity} units"
  }
}

// What a message takes to send.
pub data Cost { encoding: Encoding, units: Size, segments: Size }

// A message, ready to send. The segments borrow its text.
pub data Plan { encoding: Encoding, segments: List<Str> }

// This is none for a message that's refused.
spec fn Planner.segment_count(self, text: [u8]) -> Int? {
  opaque

  claim if result is some(count) { count >= 1 }

  cuts.segment_count(text, rules.capacity(@given, units.encoding_of(text, @alphabet)), @alphabet)
}

// The units that each segment may have, if the text has to be split.
spec fn Planner.room_in(self, text: [u8]) -> Int {
  rules.capacity(@given, units.encoding_of(text, @alphabet)).multipart
}

// The one model of a message's cost, which both the quick path and the slow one are proved to give.
spec fn Planner.is_cost_of(self, text: [u8], cost: Cost) -> Bool {
  cost.encoding == units.encoding_of(text, @alphabet)
    and cost.units == units.total(text, @alphabet)
    and @segment_count(text) is some(count)
    and cost.segments == count
}

// Splits `text`, just as it's written, into as few segments as will hold it.
pub fn Planner.plan(self, text: Str) -> Plan fails CharacterTooLong {
  from text

  claim if succeeds {
    result.segments.flat_map(segment => segment.bytes) == text.bytes
  }

  claim if succeeds and not text.is_empty() {
    every segment in result.segments { not segment.is_empty() }
  }

  claim if succeeds { result.encoding == rules.encoding(@given, text) }
  claim if succeeds {
    every segment in result.segments {
      rules.length(@given, result.encoding, segment)
        <= rules.room(@given, result.encoding, result.segments.size)
    }
  }

  claim if succeeds { are_cut_at_edges(text, result.segments) }
  claim if succeeds and result.segments.size > 1 { @are_full(text, result.segments) }
  claim if succeeds { @cost(text).segments == result.segments.size }
  claim if fails { @cost(text) fails }
  claim never panics
  claim terminates

  spec chosen = units.encoding_of(text, @alphabet)
  spec capacity = rules.capacity(@given, chosen)
  spec room = if units.total(text, @alphabet) <= capacity.single {
    capacity.single
  } else {
    capacity.multipart
  }

  proof rules.same_encoding(@given, @alphabet, text)

  var segments = List<Str>()
  found = @each_segment(text, (start, end) => {
    invariant every segment in segments { rules.length(@given, chosen, segment) <= room }
    invariant are_cut_at_edges(text, segments)
    invariant if units.total(text, @alphabet) > capacity.single { @are_full(text, segments) }

    proof rules.same_length(@given, @alphabet, chosen, text, start, end)

    // Each segment starts where those before it end.
    prove start == segments.sum(segment => segment.size)
    proof one_more_cut(text, segments, text[start..end])
    segments.push(text[start..end])
  })

  Plan { encoding: found.encoding, segments }
}

// Each segment ends where a character of the text does.
pub spec fn are_cut_at_edges(text: Str, segments: [Str]) -> Bool {
  last = segments.last() else return true
  earlier = segments[..segments.size - 1]
  start = earlier.sum(segment => segment.size)
  are_cut_at_edges(text, earlier) and characters.is_edge(text, start, start + last.size)
}

// Each segment takes as many characters as fit.
spec fn Planner.are_full(self, text: Str, segments: [Str]) -> Bool {
  last = segments.last() else return true
  earlier = segments[..segments.size - 1]
  start = earlier.sum(segment => segment.size)
  @are_full(text, earlier)
    and start + last.size == cuts.segment_end(text, start, @room_in(text), @alphabet)
}

// Counts the segments that `plan` would return, without allocating.
pub fn Planner.cost(self, text: Str) -> Cost fails CharacterTooLong {
  claim if succeeds { result.encoding == rules.encoding(@given, text) }
  claim if succeeds { result.units == rules.length(@given, result.encoding, text) }
  claim rules.fits_one_segment(@given, text) == (succeeds and result.segments == 1)
  claim if succeeds { @is_cost_of(text, result) } else { @segment_count(text) is none }
  claim never panics
  claim terminates

  proof rules.same_encoding(@given, @alphabet, text)
  proof rules.same_length(@given, @alphabet, rules.encoding(@given, text), text, 0, text.size)
  @each_segment(text, (_, _) => {})
}

// Calls `visit` with the offsets at which each segment starts and ends.
simd fn Planner.each_segment(self, text: Str, visit: fn(Size, Size)) -> Cost
    fails CharacterTooLong {
  claim if succeeds { @is_cost_of(text, result) } else { @segment_count(text) is none }
  claim if succeeds and result.segments == 1 {
    result.units <= rules.capacity(@given, result.encoding).single
  }

  // Each byte of a basic text is a character of one unit.
  is_basic = units.is_basic_ascii(text, @alphabet.notable)
  proof if is_basic { units.basic_units(text, @alphabet) }
  length = if is_basic {
    Length { encoding: :narrow, units: text.size }
  } else {
    units.measure(text, @alphabet)
  }

  capacity = match length.encoding {
    :narrow => @narrow
    :wide => @wide
  }

  proof utf8.starts_on_a_boundary(text)
  if length.units <= capacity.single {
    visit(0, text.size)
    return Cost { encoding: length.encoding, units: length.units, segments: 1 }
  }

  var start: Size = 0, segments: Size = 0
  while start < text.size {
    invariant text.is_boundary(start) and segments <= start and (segments == 0) == (start == 0)
    invariant segments != 1 or start < text.size
    invariant match cuts.segments_from(text, start, capacity.multipart, @alphabet) {
      some(left) => @segment_count(text) == some(segments + left)
      none => @segment_count(text) is none
    }

    end = @segment_end(text, start, capacity.multipart, length.encoding, is_basic)
    if end <= start {
      fail CharacterTooLong { offset: start, capacity: capacity.multipart }
    }

    visit(start, end)
    segments += 1
    start = end
  }

  Cost { encoding: length.encoding, units: length.units, segments }
}

// Returns `start` if not even one character fits in `room` units.
inline fn Planner.segment_end(
  self,
  text: Str,
  start: Size,
  room: Int,
  encoding: Encoding,
  is_basic: Bool,
) -> Size {
  proved require utf8.starts_at(text, start) and 1 <= room < units.total(text, @alphabet)
  proved require encoding == units.encoding_of(text, @alphabet)
  proved require if is_basic { units.is_all_basic(text, @alphabet.notable) }
  claim result == cuts.segment_end(text, start, room, @alphabet)
  claim start <= result <= text.size
    and (result == start or characters.is_edge(text, start, result))
  claim units.units_before(text, result, encoding, @alphabet)
    <= units.units_before(text, start, encoding, @alphabet) + room
  claim never panics
  claim terminates

  if is_basic {
    end = start + min(room, text.size - start)
    proof units.basic_units(text, @alphabet)
    proof units.reach_is_unique(text, start, room, encoding, @alphabet, end)
    return end
  }

  limit = units.furthest_end(text, start, room, encoding, @alphabet)
  end = characters.start_at(text, start, limit)
  proof units.reach_is_unique(text, start, room, encoding, @alphabet, limit)
  proof units.units_grow(text, end, limit, encoding, @alphabet)
  end
}

// Splits a message into segments that are each as full as they can be, or just counts them.

part of smsplan

// The character at this byte offset doesn't fit in a segment, as with a letter under dozens of
// marks.
pub data CharacterTooLong { offset: Size, capacity: Int }

CharacterTooLong is Shown {
  fn text(self) -> Text {
    claim never panics

    "the character at byte {@offset} doesn't fit in a segment of {@capacity} units"
  }
}

// What a message takes to send.
pub data Cost { encoding: Encoding, units: Size, segments: Size }

// A message, ready to send. The segments borrow its text.
pub data Plan { encoding: Encoding, segments: List<Str> }

// This is none for a message that's refused.
spec fn Planner.segment_count(self, text: [u8]) -> Int? {
  opaque

  claim if result is some(count) { count >= 1 }

  cuts.segment_count(text, rules.capacity(@given, units.encoding_of(text, @alphabet)), @alphabet)
}

// The units that each segment may have, if the text has to be split.
spec fn Planner.room_in(self, text: [u8]) -> Int {
  rules.capacity(@given, units.encoding_of(text, @alphabet)).multipart
}

// The one model of a message's cost, which both the quick path and the slow one are proved to give.
spec fn Planner.is_cost_of(self, text: [u8], cost: Cost) -> Bool {
  cost.encoding == units.encoding_of(text, @alphabet)
    and cost.units == units.total(text, @alphabet)
    and @segment_count(text) is some(count)
    and cost.segments == count
}

// Splits `text`, just as it's written, into as few segments as will hold it.
pub simd fn Planner.plan(self, text: Str) -> Plan fails CharacterTooLong {
  from text

  claim if succeeds {
    result.segments.flat_map(segment => segment.bytes) == text.bytes
  }

  claim if succeeds and not text.is_empty() {
    every segment in result.segments { not segment.is_empty() }
  }

  claim if succeeds { result.encoding == rules.encoding(@given, text) }
  claim if succeeds {
    every segment in result.segments {
      rules.length(@given, result.encoding, segment)
        <= rules.room(@given, result.encoding, result.segments.size)
    }
  }

  claim if succeeds { are_cut_at_edges(text, result.segments) }
  claim if succeeds and result.segments.size > 1 { @are_full(text, result.segments) }
  claim if succeeds { @cost(text).segments == result.segments.size }
  claim if fails { @cost(text) fails }
  claim never panics
  claim terminates

  @fill(text, @ruler_for(text))
}

// The ordinary split, which a split between words starts from too.
inline fn Planner.fill(self, text: Str, ruler: Ruler) -> Plan fails CharacterTooLong {
  from text

  proved require @is_ruler_of(text, ruler)

  spec room = if ruler.is_split {
    ruler.room
  } else {
    rules.capacity(@given, ruler.encoding).single
  }

  proof rules.same_encoding(@given, @alphabet, text)

  var segments = List<Str>()
  _ = @each_segment(text, ruler, (start, end) => {
    invariant every segment in segments { rules.length(@given, ruler.encoding, segment) <= room }
    invariant are_cut_at_edges(text, segments)
    invariant if ruler.is_split { @are_full(text, segments) }

    proof rules.same_length(@given, @alphabet, ruler.encoding, text, start, end)

    // Each segment starts where those before it end.
    prove start == segments.sum(segment => segment.size)
    proof one_more_cut(text, segments, text[start..end])
    segments.push(text[start..end])
  })

  Plan { encoding: ruler.encoding, segments }
}

// Each segment ends where a character of the text does.
pub spec fn are_cut_at_edges(text: Str, segments: [Str]) -> Bool {
  last = segments.last() else return true
  earlier = segments[..segments.size - 1]
  start = earlier.sum(segment => segment.size)
  are_cut_at_edges(text, earlier) and characters.is_edge(text, start, start + last.size)
}

// Each segment takes as many characters as fit.
spec fn Planner.are_full(self, text: Str, segments: [Str]) -> Bool {
  last = segments.last() else return true
  earlier = segments[..segments.size - 1]
  start = earlier.sum(segment => segment.size)
  @are_full(text, earlier)
    and start + last.size == cuts.segment_end(text, start, @room_in(text), @alphabet)
}

// Counts the segments that `plan` would return, without allocating.
pub simd fn Planner.cost(self, text: Str) -> Cost fails CharacterTooLong {
  claim if succeeds { result.encoding == rules.encoding(@given, text) }
  claim if succeeds { result.units == rules.length(@given, result.encoding, text) }
  claim rules.fits_one_segment(@given, text) == (succeeds and result.segments == 1)
  claim if succeeds { @is_cost_of(text, result) } else { @segment_count(text) is none }
  claim never panics
  claim terminates

  proof rules.same_encoding(@given, @alphabet, text)
  proof rules.same_length(@given, @alphabet, rules.encoding(@given, text), text, 0, text.size)
  ruler = @ruler_for(text)
  segments = @each_segment(text, ruler, (_, _) => {})
  Cost { encoding: ruler.encoding, units: ruler.units, segments }
}

// What it takes to find one message's cuts. It's worked out once for each call.
type Ruler {
  encoding: Encoding,
  // The units of the whole message, and whether that's too many for one segment.
  units: Size,
  is_split: Bool,
  // The units that each segment may have, if the message is split.
  room: Int,
  // Each byte is a character of one unit, so a cut can be found without reading the text.
  is_basic: Bool,
}

spec fn Planner.is_ruler_of(self, text: Str, ruler: Ruler) -> Bool {
  capacity = rules.capacity(@given, ruler.encoding)
  ruler.encoding == units.encoding_of(text, @alphabet)
    and ruler.units == units.total(text, @alphabet)
    and ruler.is_split == (ruler.units > capacity.single)
    and ruler.room == capacity.multipart
    and ruler.is_basic == units.is_all_basic(text, @alphabet.notable)
}

// The text has this ruler, and is too long for one segment.
spec fn Planner.is_split_by(self, text: Str, ruler: Ruler) -> Bool {
  @is_ruler_of(text, ruler) and ruler.is_split
}

inline fn Planner.ruler_for(self, text: Str) -> Ruler {
  claim @is_ruler_of(text, result)
  claim never panics
  claim terminates

  is_basic = units.is_basic_ascii(text, @alphabet.notable)
  proof if is_basic { units.basic_units(text, @alphabet) }
  length = if is_basic {
    Length { encoding: :narrow, units: text.size }
  } else {
    units.measure(text, @alphabet)
  }

  capacity = match length.encoding {
    :narrow => @narrow
    :wide => @wide
  }

  Ruler {
    encoding: length.encoding,
    units: length.units,
    is_split: length.units > capacity.single,
    room: capacity.multipart,
    is_basic,
  }
}

// Calls `visit` with the offsets at which each segment starts and ends, and returns how many there
// are.
inline fn Planner.each_segment(self, text: Str, ruler: Ruler, visit: fn(Size, Size)) -> Size
    fails CharacterTooLong {
  proved require @is_ruler_of(text, ruler)
  claim if succeeds {
    @segment_count(text) == some(Int(result))
  } else {
    @segment_count(text) is none
  }

  claim if succeeds and result == 1 { ruler.units <= rules.capacity(@given, ruler.encoding).single }

  proof utf8.starts_on_a_boundary(text)
  if not ruler.is_split {
    visit(0, text.size)
    return 1
  }

  var start: Size = 0, segments: Size = 0
  while start < text.size {
    invariant text.is_boundary(start) and segments <= start and (segments == 0) == (start == 0)
    invariant segments != 1 or start < text.size
    invariant match cuts.segments_from(text, start, ruler.room, @alphabet) {
      some(left) => @segment_count(text) == some(segments + left)
      none => @segment_count(text) is none
    }

    end = @segment_end(text, start, ruler)
    if end <= start {
      fail CharacterTooLong { offset: start, capacity: ruler.room }
    }

    visit(start, end)
    segments += 1
    start = end
  }

  segments
}

// Returns `start` if not even one character fits.
inline fn Planner.segment_end(self, text: Str, start: Size, ruler: Ruler) -> Size {
  proved require utf8.starts_at(text, start) and @is_split_by(text, ruler)
  claim result == cuts.segment_end(text, start, ruler.room, @alphabet)
  claim start <= result <= text.size
    and (result == start or characters.is_edge(text, start, result))
  claim units.units_before(text, result, ruler.encoding, @alphabet)
    <= units.units_before(text, start, ruler.encoding, @alphabet) + ruler.room
  claim never panics
  claim terminates

  if ruler.is_basic {
    end = start + min(ruler.room, text.size - start)
    proof units.basic_units(text, @alphabet)
    proof units.reach_is_unique(text, start, ruler.room, ruler.encoding, @alphabet, end)
    return end
  }

  limit = units.furthest_end(text, start, ruler.room, ruler.encoding, @alphabet)
  end = characters.start_at(text, start, limit)
  proof units.reach_is_unique(text, start, ruler.room, ruler.encoding, @alphabet, limit)
  proof units.units_grow(text, end, limit, ruler.encoding, @alphabet)
  end
}

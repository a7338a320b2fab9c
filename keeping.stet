// The parts of a message that have to be sent as they're written.

import ./alphabet { Alphabet }
import ./characters { first_mark_byte }
import ./utf8

// Byte offsets in the message as written. The byte at `end` isn't in the part.
pub data Part { start: Int, end: Int }

// The part at this place in the list, counting from 0, doesn't lie in its message.
pub data BadPart { place: Size }

BadPart is Shown {
  fn text(self) -> Text {
    claim never panics

    "the part at place {@place} has to have 0 <= start <= end <= the message's size"
  }
}

pub fn Part.lies_in(self, text: Str) -> Bool { 0 <= @start <= @end <= text.size }

// One of the bytes from `start` up to `end` is in a part.
pub spec fn is_kept(parts: [Part], start: Int, end: Int) -> Bool {
  any part in parts { max(part.start, start) < min(part.end, end) }
}

// A message's parts, ready to search.
pub type Kept {
  pub readonly parts: ProofOnly<List<Part>>,
  // The same bytes, in order. No span is empty or touches the next.
  spans: List<Part>,
}

pub inline fn Kept.nothing() -> Kept { Kept { parts: proof_only([]), spans: [] } }

pub fn Kept.of(text: Str, parts: [Part]) -> Kept fails BadPart {
  if parts.find_where(part => not part.lies_in(text)) is some(place) { fail BadPart { place } }

  var spans = List<Part>()
  for part in parts.sorted_by(part => part.start) {
    if edit spans.last() is some(last) and part.start <= last.end {
      last.end = max(last.end, part.end)
    } else if part.start < part.end {
      spans.push(part)
    }
  }

  Kept { parts: proof_only(parts), spans }
}

// Whether the character from `start` up to `end` is kept.
pub inline fn Kept.has(self, start: Size, end: Size) -> Bool {
  proved require start < end
  claim result == is_kept(@parts, start, end)

  next = @spans.partition_point(span => span.end <= start)
  next < @spans.size and @spans[next].start < end
}

// Whether a code point that's outside the alphabet starts in a part.
pub inline fn Kept.has_wide(self, text: Str, alphabet: Alphabet) -> Bool {
  for span in @spans {
    for at in span.start..span.end {
      if text.is_boundary(at) and alphabet.fit(utf8.code_point_at(text, at)) is :outside {
        return true
      }
    }
  }

  false
}

// Whether no part starts or ends inside a code point, or between a letter and its mark.
pub inline fn Kept.has_clean_edges(self, text: Str) -> Bool {
  @spans.all(span => is_clean_edge(text, span.start) and is_clean_edge(text, span.end))
}

inline fn is_clean_edge(text: Str, at: Int) -> Bool {
  text.is_boundary(at) and text.get(at) != first_mark_byte
}

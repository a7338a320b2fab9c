// The parts of a message that have to be sent as they're written.

import ./alphabet { Alphabet }
import ./characters { first_mark_byte }
import ./units
import ./utf8

// Byte offsets in the message as written. The byte at `end` isn't in the part.
pub data Part { start: Int, end: Int }

// The part at this place in the list, counting from 0, doesn't lie in its message.
pub data BadPart { place: Size }

BadPart is Shown {
  fn text(self) -> Text {
    claim never panics

    "the part at place {@place} has to have 0 <= start <= end <= the message's size"
  }
}

// The place in the list of the first part that's bad.
pub spec fn first_bad(parts: [Part], text: Str) -> Int? {
  parts.find_where(part => not (0 <= part.start <= part.end <= text.size))
}

// The byte at `at` is in a part.
pub spec fn covers(parts: [Part], at: Int) -> Bool {
  any part in parts { part.start <= at < part.end }
}

// So is one of the bytes from `start` up to `end`.
pub spec fn is_kept(parts: [Part], start: Int, end: Int) -> Bool {
  any at in start..end { covers(parts, at) }
}

// A message's parts, ready to search.
pub type KeptParts {
  pub readonly parts: ProofOnly<List<Part>>,
  // The same bytes, in order. No span is empty or touches the next.
  spans: List<Part>,
}
  claim are_in_order(@spans)
  claim every at: Int { covers(@spans, at) == covers(@parts, at) }

spec fn are_in_order(spans: [Part]) -> Bool {
  (every span in spans { 0 <= span.start < span.end }) and every i in 0..spans.size {
    every j in i + 1..spans.size { spans[i].end < spans[j].start }
  }
}

pub spec fn KeptParts.lies_in(self, text: Str) -> Bool {
  every span in @spans { span.end <= text.size }
}

pub inline fn KeptParts.nothing() -> KeptParts {
  claim result.parts == [] and every text: Text { result.lies_in(text) }

  KeptParts { parts: proof_only([]), spans: [] }
}

pub fn KeptParts.of(text: Str, parts: [Part]) -> KeptParts fails BadPart {
  claim if first_bad(parts, text) is some(first) {
    fails BadPart { place: first }
  } else {
    succeeds
  }

  claim if succeeds { result.parts == parts and result.lies_in(text) }
  claim never panics
  claim terminates

  for place, part in parts {
    if not (0 <= part.start <= part.end <= text.size) { fail BadPart { place } }
  }

  sorted = parts.sorted_by(part => part.start)
  var spans = List<Part>()
  for done, part in sorted {
    // A part can only meet the last span, since the spans are in order and none starts after it.
    invariant are_in_order(spans) and every span in spans { span.end <= text.size }
    invariant every span in spans { done > 0 and span.start <= sorted[done - 1].start }
    invariant every at: Int { covers(spans, at) == covers(sorted[..done], at) }

    if edit spans.last() is some(last) and part.start <= last.end {
      last.end = max(last.end, part.end)
    } else if part.start < part.end {
      spans.push(part)
    }
  }

  KeptParts { parts: proof_only(parts), spans }
}

// Whether a character that runs from `start` up to `end` is kept.
pub inline fn KeptParts.has(self, start: Size, end: Size) -> Bool {
  claim result == is_kept(@parts, start, end)

  next = @spans.partition_point(span => span.end <= start)
  if next == @spans.size or max(start, @spans[next].start) >= end { return false }

  prove covers(@spans, max(start, @spans[next].start))
  true
}

// A code point that's outside the alphabet starts in a part.
pub spec fn keeps_wide(parts: [Part], text: Str, alphabet: Alphabet) -> Bool {
  any at in 0..text.size { covers(parts, at) and units.is_wide_at(text, at, alphabet) }
}

pub inline fn KeptParts.has_wide(self, text: Str, alphabet: Alphabet) -> Bool {
  proved require @lies_in(text)
  claim result == keeps_wide(@parts, text, alphabet)
  claim never panics
  claim terminates

  for done, span in @spans {
    invariant every earlier in @spans[..done] {
      every at in earlier.start..earlier.end { not units.is_wide_at(text, at, alphabet) }
    }

    for at in span.start..span.end {
      invariant every earlier in span.start..at { not units.is_wide_at(text, earlier, alphabet) }

      proof if utf8.starts_at(text, at) { utf8.is_decoded(text, at) }
      if text.is_boundary(at) and alphabet.fit(utf8.code_point_at(text, at)) is :outside {
        return true
      }
    }
  }

  false
}

// What's kept doesn't start or end inside a code point, or between a letter and its mark.
pub spec fn are_cut_cleanly(parts: [Part], text: Str) -> Bool {
  every at in 1..text.size {
    is_clean_edge(text, at) or covers(parts, at - 1) == covers(parts, at)
  }
}

pub inline fn KeptParts.has_clean_edges(self, text: Str) -> Bool {
  claim if result { are_cut_cleanly(@parts, text) }
  claim never panics
  claim terminates

  @spans.all(span => is_clean_edge(text, span.start) and is_clean_edge(text, span.end))
}

inline fn is_clean_edge(text: Str, at: Int) -> Bool {
  text.is_boundary(at) and text.get(at) != first_mark_byte
}

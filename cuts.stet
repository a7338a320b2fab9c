// Says where a message is cut. Only proofs use this.

import ./alphabet { Alphabet }
import ./characters
import ./settings { Capacity }
import ./units

// Where the segment that starts at `start` ends, if it has room for so many units.
pub spec fn segment_end(text: [u8], start: Int, room: Int, alphabet: Alphabet) -> Int {
  limit = units.reach(text, start, room, units.encoding_of(text, alphabet), alphabet)
  characters.character_start(text, start, limit)
}

// How many segments the text takes from `start` on, or none if a character fits in no segment.
pub spec fn segments_from(text: [u8], start: Int, room: Int, alphabet: Alphabet) -> Int? {
  decreases text.size - start

  if start >= text.size { return 0 }

  end = segment_end(text, start, room, alphabet)
  if end <= start or end > text.size { return none }
  1 + (try segments_from(text, end, room, alphabet))
}

pub spec fn segment_count(text: [u8], capacity: Capacity, alphabet: Alphabet) -> Int? {
  if units.total(text, alphabet) <= capacity.single { return 1 }
  segments_from(text, 0, capacity.multipart, alphabet)
}

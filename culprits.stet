// Counts the characters that force a load's messages into the wide encoding.

import ./blocks { Row }
import ./character_map { CharacterMap }
import ./counts
import ./swaps { Slot, Swaps, slot_count }

// A character that forces the wide encoding, how many messages have it as they're written, and how
// often it appears in them.
pub data Culprit { character: Text, messages: Size, occurrences: Size }

// `last_message` is the number of the latest message that was counted, so that none counts twice.
type Sightings { culprit: Culprit, last_message: Int = 0 }

// A message adds at most 255 to a lane, so this many fit in 16 bits.
const batch_size = 256

pub type Tally {
  sightings: CharacterMap<Sightings>,
  message: Size = 0,
  // The swaps of the latest few messages are counted in vectors, with a lane for each slot.
  batched: Size = 0,
  batch_messages: [u16; slot_count] = [0; slot_count],
  batch_occurrences: [u16; slot_count] = [0; slot_count],
  // The slot that was the most common in the last batch.
  pub readonly favorite: Slot = 0,
}
  claim @batched <= batch_size
  claim every k in 0..slot_count {
    @batch_messages[k] <= @batched and @batch_occurrences[k] <= 255 * @batched
  }

pub fn Tally.new() -> Tally { Tally { sightings: CharacterMap.new() } }

// Call this before adding a message's characters one at a time.
pub inline fn Tally.start_message(edit self) { counts.add(edit @message, 1) }

pub inline fn Tally.add(edit self, character: Str) {
  claim never panics except [counts.add]

  if edit @sightings.get(character) is some(seen) {
    counts.add(edit seen.culprit.occurrences, 1)
    counts.add(edit seen.culprit.messages, Int(seen.last_message != @message))
    seen.last_message = @message
  } else {
    culprit = Culprit { character, messages: 1, occurrences: 1 }
    @sightings.add(character, Sightings { culprit, last_message: @message })
  }
}

// Adds all of one message's swaps, given how often it has each slot's.
pub inline fn Tally.add_swaps(edit self, seen: Row, swaps: Swaps) {
  claim never panics except [counts.add]

  if @batched == batch_size { @end_batch(swaps) }
  for k in 0..slot_count { @batch_occurrences[k] += u16(seen[k]) }
  for k in 0..slot_count { @batch_messages[k] += min(u16(seen[k]), 1) }
  @batched += 1
}

fn Tally.end_batch(edit self, swaps: Swaps) {
  claim @batched == 0
  claim never panics except [counts.add]

  for (slot, character) in swaps.placed {
    messages = Int(@batch_messages[slot])
    occurrences = Int(@batch_occurrences[slot])
    if edit @sightings.get(character) is some(seen) {
      counts.add(edit seen.culprit.messages, messages)
      counts.add(edit seen.culprit.occurrences, occurrences)
    } else if messages > 0 {
      @sightings.add(character, Sightings { culprit: Culprit { character, messages, occurrences } })
    }
  }

  @favorite = @batch_occurrences.find_max_by(count => count) else panic("there are slots")
  @batched = 0
  @batch_messages.fill(0)
  @batch_occurrences.fill(0)
}

// Those in the most messages come first, and ties are in code point order.
pub fn Tally.culprits(self, swaps: Swaps) -> List<Culprit> {
  var finished = copy self
  finished.end_batch(swaps)

  var culprits = finished.sightings.values.map(seen => seen.culprit)
  culprits.sort_by(culprit => (-culprit.messages, culprit.character[..]))
  culprits
}

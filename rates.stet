// Counts a message's segments from its length, without finding where they're cut.

import ./settings { Capacity }
import ./survey { Extent }

// More than a surveyed message can have, since no byte takes more than two units.
const most_units = 2 * survey.max_size + 1

// That's enough for an exact quotient of any two numbers up to `most_units`.
const fraction_bits = 31

// A capacity, ready to divide by.
pub type Rate { single: Int, multipart: u16, reciprocal: u32 }

pub fn Rate.of(capacity: Capacity) -> Rate {
  require capacity.multipart >= 1

  // Every larger capacity gives the same answers, since the message fits in one segment.
  multipart = u16(min(capacity.multipart, most_units))
  Rate { single: capacity.single, multipart, reciprocal: (u32(1) << fraction_bits) / multipart + 1 }
}

// Returns none if the number depends on where the cuts fall.
pub inline fn Rate.segments(self, extent: Extent) -> Size? {
  // Whether a message is split is hard to predict, so this doesn't branch on it.
  is_split = extent.units > @single
  last_unit = if is_split { extent.units - 1 } else { 0 }
  cuts = (last_unit * Int(@reciprocal)) >> fraction_bits

  // A cut that would fall inside a character leaves up to `overhang` units unused.
  may_overflow = extent.units + cuts * extent.overhang > (cuts + 1) * @multipart
  may_be_refused = extent.overhang >= @multipart
  if is_split & (may_overflow | may_be_refused) { none } else { cuts + 1 }
}

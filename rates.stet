// Counts a message's segments from its length, without finding where they're cut.

import ./cuts { is_sure_count }
import ./settings { Capacity }
import ./survey { Extent }

// More than a surveyed message can have, since no byte takes more than two units.
const most_units = 2 * survey.max_size + 1

// That's enough for an exact quotient of any two numbers up to `most_units`.
const fraction_bits = 31

// A capacity, ready to divide by.
pub type Rate {
  pub readonly capacity: ProofOnly<Capacity>,
  single: Int,
  multipart: u16,
  reciprocal: u32,
}
  claim @single == @capacity.single and @capacity.multipart <= @single
  claim 1 <= @multipart and @multipart == min(@capacity.multipart, most_units)
  claim @reciprocal == (1 << fraction_bits) / @multipart + 1

pub fn Rate.of(capacity: Capacity) -> Rate {
  require 1 <= capacity.multipart <= capacity.single
  claim result.capacity == capacity

  // Every larger capacity gives the same answers, since the message fits in one segment.
  multipart = u16(min(capacity.multipart, most_units))
  Rate {
    capacity: proof_only(capacity),
    single: capacity.single,
    multipart,
    reciprocal: (u32(1) << fraction_bits) / multipart + 1,
  }
}

// Returns none if the number depends on where the cuts fall.
pub inline fn Rate.segments(self, extent: Extent) -> Size? {
  claim if result is some(count) {
    is_sure_count(count, extent.units, extent.overhang, @capacity)
  }

  claim never panics

  // Whether a message is split is hard to predict, so this doesn't branch on it.
  is_split = extent.units > @single
  last_unit = if is_split { extent.units - 1 } else { 0 }
  cuts = (last_unit * Int(@reciprocal)) >> fraction_bits
  proof quotient_is_exact(last_unit, @multipart)

  // A cut that would fall inside a character leaves up to `overhang` units unused.
  may_overflow = extent.units + cuts * extent.overhang > (cuts + 1) * @multipart
  may_be_refused = extent.overhang >= @multipart
  if is_split & (may_overflow | may_be_refused) { none } else { cuts + 1 }
}

proof fn quotient_is_exact(units: Int, divisor: Int) {
  require 0 <= units <= most_units, 1 <= divisor <= most_units

  spec scaled = units * ((1 << fraction_bits) / divisor + 1)
  claim scaled >> fraction_bits == units / divisor

  one = 1 << fraction_bits

  // Rounding the reciprocal up adds too little to reach the next whole number.
  prove units * one <= scaled * divisor <= units * one + units * divisor
  prove units * divisor < one
}

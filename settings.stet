// What the carrier supplies.

// A segment's room, in units. A narrow character takes one unit, or two if it's a double-cost
// symbol. A wide one takes its UTF-16 code units.
pub data Capacity {
  // For a message that's sent as one segment.
  single: Int,
  // For each segment of a longer message, which loses some room to a header.
  multipart: Int,
}

pub data Settings {
  // Every letter, mark and symbol of the narrow encoding, in any order.
  alphabet: Text,
  // The symbols that take two units of the narrow encoding. They needn't be in `alphabet` too.
  double_cost: Text,
  narrow: Capacity,
  wide: Capacity,
}

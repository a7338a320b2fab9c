// The narrow alphabet, as tables for looking up a code point or a whole block of ASCII.

import ./blocks { ByteSet }

pub type Fit = outside | single | double

pub type Alphabet {
  // Two bits for each code point, up to the highest one in the alphabet. They hold its units, or 0.
  costs: List<u8>,
  pub readonly ascii_outside: ByteSet,
  pub readonly ascii_double: ByteSet,
  // The ASCII that isn't always a character of one unit. That's those two sets, and the CR of CR
  // LF.
  pub readonly notable: ByteSet,
}

// A symbol that's in both lists costs double.
pub fn Alphabet.new(single_cost: Str, double_cost: Str) -> Alphabet {
  var costs = List<u8>()
  for c in single_cost.chars { set_cost(edit costs, Int(c), 1) }
  for c in double_cost.chars { set_cost(edit costs, Int(c), 2) }
  costs.shrink_to_fit()

  ascii_outside = ByteSet.where_true(byte => fit_in(costs, byte) is :outside)
  ascii_double = ByteSet.where_true(byte => fit_in(costs, byte) is :double)
  notable = ByteSet.where_true(byte => byte == '\r' or fit_in(costs, byte) is not :single)
  Alphabet { costs, ascii_outside, ascii_double, notable }
}

fn set_cost(edit costs: List<u8>, code_point: Size, units: u8) {
  costs.grow_to(code_point / 4 + 1, 0)
  shift = code_point % 4 * 2
  costs[code_point / 4] = (costs[code_point / 4] & ~(u8(3) << shift)) | (units << shift)
}

inline fn fit_in(costs: [u8], code_point: Size) -> Fit {
  if code_point / 4 >= costs.size { return :outside }

  units = (costs[code_point / 4] >> (code_point % 4 * 2)) & 3
  fits_by_units[units]
}

const fits_by_units: [Fit; 3] = [:outside, :single, :double]

pub inline fn Alphabet.fit(self, code_point: Size) -> Fit { fit_in(@costs, code_point) }

pub inline fn Alphabet.has_all(self, text: Str) -> Bool {
  for c in text.chars {
    if @fit(Int(c)) is :outside { return false }
  }

  true
}

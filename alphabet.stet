// The narrow alphabet, as tables for looking up a code point or a whole block of ASCII.

import ./blocks { ByteSet }

pub type Fit = outside | single | double

pub type Alphabet {
  // Two bits for each code point, up to the highest one in the alphabet. They hold its units, or 0.
  costs: List<u8>,
  pub readonly ascii_outside: ByteSet,
  pub readonly ascii_double: ByteSet,
  // The ASCII that isn't always a character of one unit. That's those two sets, and the CR of CR
  // LF.
  pub readonly notable: ByteSet,
}
  claim every c in 0..4 * @costs.size { units_in(@costs, c) <= 2 }
  claim every byte: Ascii { @ascii_outside.has(byte) == (units_in(@costs, byte) == 0) }
  claim every byte: Ascii { @ascii_double.has(byte) == (units_in(@costs, byte) == 2) }
  claim every byte: Ascii {
    @notable.has(byte) == (byte == '\r' or units_in(@costs, byte) != 1)
  }

// A code point's narrow units, or 0 if it's outside the alphabet.
pub spec fn Alphabet.units(self, code_point: Int) -> Int {
  claim 0 <= result <= 2

  units_in(@costs, code_point)
}

spec fn units_in(costs: [u8], code_point: Int) -> Int {
  claim 0 <= result <= 3

  if 0 <= code_point < 4 * costs.size { pair_in(costs[code_point / 4], code_point % 4) } else { 0 }
}

spec fn pair_in(byte: u8, place: Int) -> Int {
  opaque

  require 0 <= place < 4
  claim 0 <= result <= min(byte, 3)

  (byte >> (place * 2)) & 3
}

pub spec fn Alphabet.is_made_of(self, single_cost: [u8], double_cost: [u8]) -> Bool {
  every c in 0..0x11_0000 {
    @units(c)
      == if utf8_chars(double_cost).has(c) { 2 } else { Int(utf8_chars(single_cost).has(c)) }
  }
}

// A symbol that's in both lists costs double.
pub fn Alphabet.new(single_cost: Str, double_cost: Str) -> Alphabet {
  claim result.is_made_of(single_cost, double_cost)
  claim never panics

  var costs = List<u8>()
  set_costs(edit costs, single_cost, 1)
  set_costs(edit costs, double_cost, 2)
  costs.shrink_to_fit()

  ascii_outside = ByteSet.where_true(byte => fit_in(costs, byte) is :outside)
  ascii_double = ByteSet.where_true(byte => fit_in(costs, byte) is :double)
  notable = ByteSet.where_true(byte => byte == '\r' or fit_in(costs, byte) is not :single)
  Alphabet { costs, ascii_outside, ascii_double, notable }
}

fn set_costs(edit costs: List<u8>, symbols: Str, units: u8) {
  require units <= 2
  claim every c: Size {
    units_in(costs, c) == if utf8_chars(symbols).has(c) { units } else { units_in(old costs, c) }
  }

  code_points = symbols.char_list().map(c => Int(c))
  for i, code_point in code_points {
    invariant every c: Size {
      units_in(costs, c) == if code_points[..i].has(c) { units } else { units_in(old costs, c) }
    }

    set_cost(edit costs, code_point, units)
  }
}

fn set_cost(edit costs: List<u8>, code_point: Size, units: u8) {
  require units <= 2
  claim every c: Size {
    units_in(costs, c) == if c == code_point { units } else { units_in(old costs, c) }
  }

  costs.grow_to(code_point / 4 + 1, 0)
  costs[code_point / 4] = with_pair(costs[code_point / 4], code_point % 4, units)
}

fn with_pair(byte: u8, place: Size, pair: u8) -> u8 {
  require place < 4, pair < 4
  claim every other in 0..4 {
    pair_in(result, other) == if other == place { pair } else { pair_in(byte, other) }
  }

  (byte & ~(u8(3) << (place * 2))) | (pair << (place * 2))
}

inline fn fit_in(costs: [u8], code_point: Size) -> Fit {
  claim Int(result) == units_in(costs, code_point)

  if code_point / 4 >= costs.size { return :outside }

  units = (costs[code_point / 4] >> (code_point % 4 * 2)) & 3
  fits_by_units[units]
}

const fits_by_units: [Fit; 3] = [:outside, :single, :double]

pub inline fn Alphabet.fit(self, code_point: Size) -> Fit {
  claim Int(result) == @units(code_point)

  fit_in(@costs, code_point)
}

pub inline fn Alphabet.has_all(self, text: Str) -> Bool {
  claim result == every c in utf8_chars(text) { @units(c) > 0 }
  claim never panics
  claim terminates

  for c in text.chars {
    if @fit(Int(c)) is :outside { return false }
  }

  true
}

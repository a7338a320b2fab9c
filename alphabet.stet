// The narrow alphabet, as tables for looking up a code point or a whole block of ASCII.

import ./blocks { ByteSet }

pub type Fit = outside | single | double

pub type Alphabet {
  // Indexed by code point, up to the highest one in the alphabet.
  fits: List<Fit>,
  pub readonly ascii_outside: ByteSet,
  pub readonly ascii_double: ByteSet,
  // The ASCII that isn't always a character of one unit. That's those two sets, and the CR of CR
  // LF.
  pub readonly notable: ByteSet,
}

// A symbol that's in both lists costs double.
pub fn Alphabet.new(single_cost: Str, double_cost: Str) -> Alphabet {
  var fits = List.filled(128, Fit.outside)
  for c in single_cost.chars { set_fit(edit fits, c, :single) }
  for c in double_cost.chars { set_fit(edit fits, c, :double) }

  ascii_outside = ByteSet.where_true(byte => fits[byte] is :outside)
  ascii_double = ByteSet.where_true(byte => fits[byte] is :double)
  notable = ByteSet.where_true(byte => byte == '\r' or fits[byte] is not :single)
  Alphabet { fits, ascii_outside, ascii_double, notable }
}

fn set_fit(edit fits: List<Fit>, c: Char, fit: Fit) {
  fits.grow_to(Int(c) + 1, :outside)
  fits[Int(c)] = fit
}

pub inline fn Alphabet.fit(self, code_point: Size) -> Fit {
  if code_point < @fits.size { @fits[code_point] } else { :outside }
}

pub inline fn Alphabet.has_all(self, text: Str) -> Bool {
  for c in text.chars {
    if @fit(Int(c)) is :outside { return false }
  }

  true
}

// The plain definitions that the package's claims are written in. They go a code point at a time,
// straight from the carrier's settings, and only proofs use them.

part proofs/rules

import unicode
import ./alphabet { Alphabet }
import ./settings { Settings }
import ./units { Encoding }

// The plain check.
pub spec fn encoding(given: Settings, text: [u8]) -> Encoding {
  fits = every c in utf8_chars(text) {
    utf8_chars(given.alphabet).has(c) or utf8_chars(given.double_cost).has(c)
  }

  if fits { :narrow } else { :wide }
}

// The plain version that the package is compared with. It works on one character at a time,
// straight from the settings, and calls none of the package's code.

import smsplan { Encoding, Settings }

fn is_listed(list: Str, c: Char) -> Bool { list.contains("{c}") }

pub fn fits_narrow(settings: Settings, text: Str) -> Bool {
  text.char_list().all(c => is_listed(settings.alphabet, c) or is_listed(settings.double_cost, c))
}

pub fn encoding(settings: Settings, text: Str) -> Encoding {
  if fits_narrow(settings, text) { :narrow } else { :wide }
}

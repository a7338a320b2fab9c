// The definitions that the package's claims are written in. They go a code point at a time,
// straight from the carrier's settings, and only proofs use them.

part proofs/rules

import unicode
import ./alphabet { Alphabet }
import ./characters { character_end }
import ./kept_parts { Part }
import ./settings { Capacity, Settings }
import ./substitutions
import ./units { Encoding }
import ./utf8

// The plain check.
pub spec fn encoding(given: Settings, text: [u8]) -> Encoding {
  fits = every c in utf8_chars(text) {
    utf8_chars(given.alphabet).has(c) or utf8_chars(given.double_cost).has(c)
  }

  if fits { :narrow } else { :wide }
}

pub spec fn length(given: Settings, chosen: Encoding, text: [u8]) -> Int {
  utf8_chars(text).sum(c => if is_double(given, chosen, c) { 2 } else { 1 })
}

spec fn is_double(given: Settings, chosen: Encoding, code_point: Int) -> Bool {
  match chosen {
    :narrow => utf8_chars(given.double_cost).has(code_point)
    :wide => code_point > 0xffff
  }
}

pub spec fn capacity(given: Settings, chosen: Encoding) -> Capacity {
  match chosen {
    :narrow => given.narrow
    :wide => given.wide
  }
}

pub spec fn fits_one_segment(given: Settings, text: [u8]) -> Bool {
  chosen = encoding(given, text)
  length(given, chosen, text) <= capacity(given, chosen).single
}

// The units that each of a message's segments may have, if it has this many.
pub spec fn room(given: Settings, chosen: Encoding, segments: Int) -> Int {
  if segments == 1 { capacity(given, chosen).single } else { capacity(given, chosen).multipart }
}

// Where each character from `start` on that fails the plain check starts.
pub spec fn wide_offsets(given: Settings, text: Str, start: Int) -> [Int] {
  decreases text.size - start

  if not utf8.starts_at(text, start) { return [] }

  end = character_end(text, start)
  later = wide_offsets(given, text, end)
  if encoding(given, text[start..end]) is :wide { [start] + later } else { later }
}

pub spec fn is_blank(text: [u8]) -> Bool {
  every byte in text { byte == ' ' or byte == '\n' or byte == '\r' }
}

// Each approved character's replacement.
pub type Approvals = SpecMap<Text, Text>

// The ways to reword a message, in the order that settles a tie. README.md calls them A, B and C.
pub type Rewording = made_narrow | made_narrow_and_short | made_short

// Whether a rewording makes this substitution, if it's approved.
pub spec fn makes(
  given: Settings,
  rewording: Rewording,
  character: [u8],
  replacement: [u8],
) -> Bool {
  opaque

  // A narrow character is only ever replaced by something shorter.
  claim if result and encoding(given, character) is :narrow {
    measure: Encoding = if rewording is :made_short { :wide } else { :narrow }
    length(given, measure, replacement) < length(given, measure, character)
  }

  is_wide = encoding(given, character) is :wide
  match rewording {
    :made_narrow => is_wide
    :made_narrow_and_short => is_wide
      or (encoding(given, replacement) is :narrow
        and length(given, :narrow, replacement) < length(given, :narrow, character))
    :made_short => length(given, :wide, replacement) < length(given, :wide, character)
  }
}

// The approvals that a rewording uses.
pub spec fn used_by(given: Settings, rewording: Rewording, approvals: Approvals) -> Approvals {
  opaque

  claim every character: Text {
    result.get(character) == match approvals.get(character) {
      some(replacement) if makes(given, rewording, character, replacement) => some(replacement)
      else => none
    }
  }

  approvals.filter((character, replacement) => makes(given, rewording, character, replacement))
}

// Leave to make these substitutions in a message, apart from in the parts that are kept.
pub spec data Permission { approvals: Approvals, parts: List<Part> }

// What replaces the character that starts at `start`, if it's approved and isn't kept.
pub spec fn Permission.replacement_at(self, text: Str, start: Int) -> Text? {
  require utf8.starts_at(text, start)

  end = character_end(text, start)
  if kept_parts.is_kept(@parts, start, end) { none } else { @approvals.get(text[start..end]) }
}

// The text from `start` on, with each of those replaced and every other character as it was.
pub spec fn substituted(allowed: Permission, text: Str, start: Int) -> [u8] {
  decreases text.size - start

  if not utf8.starts_at(text, start) { return [] }

  end = character_end(text, start)
  written = if allowed.replacement_at(text, start) is some(replacement) {
    replacement.bytes
  } else {
    text.bytes[start..end]
  }

  written + substituted(allowed, text, end)
}

// Where each character from `start` on that's replaced starts.
pub spec fn replaced_offsets(allowed: Permission, text: Str, start: Int) -> [Int] {
  decreases text.size - start

  if not utf8.starts_at(text, start) { return [] }

  later = replaced_offsets(allowed, text, character_end(text, start))
  if allowed.replacement_at(text, start) is none { later } else { [start] + later }
}

// No replacement from `start` on joins what's beside it. In the new text, the character at `start`
// is written at `at`, and the last replacement before it ends at `edge`.
pub spec fn stays_apart(allowed: Permission, text: Str, start: Int, edge: Int, at: Int) -> Bool {
  decreases text.size - start

  if not utf8.starts_at(text, start) { return true }

  end = character_end(text, start)
  replacement = allowed.replacement_at(text, start)
    else return stays_apart(allowed, text, end, edge, at + end - start)

  rewritten = substituted(allowed, text, 0)
  after = at + replacement.size
  characters.is_parted(rewritten, edge, at)
    and characters.is_parted(rewritten, at, after)
    and stays_apart(allowed, text, end, after, after)
}

// The plain version that the package is compared with. It works on one character at a time,
// straight from the settings, and calls none of the package's code.

import smsplan { Capacity, CharacterTooLong, Encoding, Part, Settings }
import unicode

fn is_listed(list: Str, c: Char) -> Bool { list.contains("{c}") }

pub fn fits_narrow(settings: Settings, text: Str) -> Bool {
  text.char_list().all(c => is_listed(settings.alphabet, c) or is_listed(settings.double_cost, c))
}

pub fn encoding(settings: Settings, text: Str) -> Encoding {
  if fits_narrow(settings, text) { :narrow } else { :wide }
}

pub fn units(settings: Settings, chosen: Encoding, text: Str) -> Int {
  match chosen {
    :narrow => text.char_list().sum(c => if is_listed(settings.double_cost, c) { 2 } else { 1 })
    :wide => text.to_utf16().size
  }
}

pub fn capacity(settings: Settings, chosen: Encoding) -> Capacity {
  match chosen {
    :narrow => settings.narrow
    :wide => settings.wide
  }
}

// Returns none if a character fits in no segment.
pub fn segments(settings: Settings, text: Str) -> List<Text>? {
  chosen = encoding(settings, text)
  room = capacity(settings, chosen)
  if units(settings, chosen, text) <= room.single { return [text] }

  var full = List<Text>(), current = "", used = 0
  for character in unicode.graphemes(text) {
    needed = units(settings, chosen, character)
    if needed > room.multipart { return none }
    if used + needed > room.multipart {
      full.push(replace(edit current, ""))
      used = 0
    }

    current.add(character)
    used += needed
  }

  full + [current]
}

// The text has to be one that isn't refused.
pub fn segment_count(settings: Settings, text: Str) -> Size {
  (segments(settings, text) else panic("it was accepted")).size
}

// How many of the characters from `first` on fit in a segment, given the units of each.
fn fitting(sizes: [Int], first: Int, room: Int) -> Int {
  var count = 0, used = 0
  for size in sizes[first..] {
    used += size
    if used > room { break }
    count += 1
  }

  count
}

// How many full segments the characters from `first` on take. Each of them has to fit in one.
fn needed_from(sizes: [Int], first: Int, room: Int) -> Int {
  var count = 0, at = first
  while at < sizes.size {
    at += fitting(sizes, at, room)
    count += 1
  }

  count
}

fn is_word_break(before: Str, after: Str) -> Bool {
  before.ends_with(" ")
    or before.ends_with("\n")
    or after.starts_with(" ")
    or after.starts_with("\n")
}

fn words(text: Str) -> List<Text> {
  var found = List<Text>()
  for character in unicode.graphemes(text) {
    if edit found.last() is some(word) and not is_word_break(word, character) {
      word.add(character)
    } else {
      found.push(character)
    }
  }

  found
}

// The total units of the words that a segment ends inside.
pub fn cut_length(settings: Settings, split: [Text]) -> Int {
  text = split.join("")
  var is_cut_at = List.filled(text.size + 1, false), end = 0
  for segment in split {
    end += segment.size
    is_cut_at[end] = true
  }

  chosen = encoding(settings, text)
  var length = 0, start = 0
  for word in words(text) {
    if is_cut_at[start + 1..start + word.size].has(true) { length += units(settings, chosen, word) }
    start += word.size
  }

  length
}

// Returns none if a character fits in no segment.
pub fn segments_between_words(settings: Settings, text: Str) -> List<Text>? {
  ordinary = try segments(settings, text)
  fewest = ordinary.size
  if fewest == 1 { return [text] }

  chosen = encoding(settings, text)
  room = capacity(settings, chosen).multipart
  characters = unicode.graphemes(text).list()
  sizes = characters.map(character => units(settings, chosen, character))
  var split = List<Text>(), first = 0
  while first < characters.size {
    full = first + fitting(sizes, first, room)
    var end = full
    if full < characters.size {
      for at in reverse first + 1..=full {
        if is_word_break(characters[at - 1], characters[at])
            and split.size + 1 + needed_from(sizes, at, room) <= fewest {
          end = at
          break
        }
      }
    }

    split.push(characters[first..end].join(""))
    first = end
  }

  if cut_length(settings, split) > cut_length(settings, ordinary) { ordinary } else { split }
}

// Returns the refusal for the first character that fits in no segment of a split message.
pub fn refusal(settings: Settings, text: Str) -> CharacterTooLong? {
  chosen = encoding(settings, text)
  room = capacity(settings, chosen).multipart
  var offset = 0
  for character in unicode.graphemes(text) {
    if units(settings, chosen, character) > room {
      return CharacterTooLong { offset, capacity: room }
    }

    offset += character.size
  }

  none
}

// Returns the offset and the text of each character that doesn't fit the narrow alphabet.
pub fn wide_characters(settings: Settings, text: Str) -> List<(Int, Text)> {
  var found = List<(Int, Text)>(), offset = 0
  for character in unicode.graphemes(text) {
    if not fits_narrow(settings, character) { found.push((offset, character)) }
    offset += character.size
  }

  found
}

// A text's characters, with a CR LF taken as two.
fn characters_in(text: Str) -> List<Text> {
  unicode.graphemes(text).list().flat_map(character => {
    parts: List<Text> = if character == "\r\n" { ["\r", "\n"] } else { [character] }
    parts
  })
}

fn is_shorter(settings: Settings, chosen: Encoding, character: Str, replacement: Str) -> Bool {
  units(settings, chosen, replacement) < units(settings, chosen, character)
}

// Returns the text with the approved characters that are wanted and aren't kept replaced, or none
// if two would join.
fn reworded(
  approved: Map<Text, Text>,
  text: Str,
  parts: [Part],
  is_wanted: fn(Str, Str) -> Bool,
) -> Text? {
  is_in_a_part = List.filled_by(text.size, at => parts.any(part => part.start <= at < part.end))
  var pieces = List<Text>(), offset = 0
  for character in unicode.graphemes(text) {
    is_kept = is_in_a_part[offset..offset + character.size].has(true)
    if approved.get(character) is some(replacement)
        and is_wanted(character, replacement)
        and not is_kept {
      pieces.push(replacement)
    } else {
      pieces.push(character)
    }

    offset += character.size
  }

  // It has to read as the same characters as its pieces do by themselves.
  whole = pieces.join("")
  if whole == text or characters_in(whole) == pieces.flat_map(piece => characters_in(piece)) {
    whole
  } else {
    none
  }
}

fn is_blank(text: Str) -> Bool { text.char_list().all(c => is_listed(" \n\r", c)) }

// Returns the text to send, or none if the original can't be split.
pub fn cheapest(
  settings: Settings,
  approved: Map<Text, Text>,
  text: Str,
  parts: [Part] = [],
) -> Text? {
  var best: Text = text, fewest = (try segments(settings, text)).size

  a = reworded(approved, text, parts, (character, _) => not fits_narrow(settings, character))
  b = reworded(approved, text, parts, (character, replacement) => {
    not fits_narrow(settings, character)
      or (fits_narrow(settings, replacement)
        and is_shorter(settings, :narrow, character, replacement))
  })

  c = reworded(
    approved,
    text,
    parts,
    (character, replacement) => is_shorter(settings, :wide, character, replacement),
  )

  var qualified = List<Text>()
  if a is some(wording) and fits_narrow(settings, wording) { qualified.push(wording) }
  if b is some(wording) and fits_narrow(settings, wording) { qualified.push(wording) }
  if c is some(wording) and not fits_narrow(settings, text) { qualified.push(wording) }

  qualified.retain(wording => not is_blank(wording))
  for wording in qualified {
    if segments(settings, wording) is some(split) and split.size < fewest {
      best = wording
      fewest = split.size
    }
  }

  best
}

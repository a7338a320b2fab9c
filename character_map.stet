// A map whose keys are characters. Tongan's long vowels and glottal stop take two bytes, and a code
// point that short is looked up in a table, with no hashing.

import ./utf8

const short_code_points = 0x800

pub type CharacterMap<T: Owned> {
  // In the order that they were added. The other two fields hold positions in this list.
  pub readonly values: List<T>,
  short: List<u32?>,
  long: Map<Text, Size>,
}

pub fn CharacterMap.new() -> CharacterMap<T> {
  CharacterMap { values: [], short: List.filled(short_code_points, none), long: Map() }
}

pub inline fn CharacterMap.get(self, character: Str) -> edit T? {
  position = match short_code_point(character) {
    some(code_point) => Int(try @short[code_point])
    none => try @long.get(character)
  }

  @values[position]
}

// The character mustn't be in the map yet.
pub fn CharacterMap.add(edit self, character: Str, take value: T) {
  match short_code_point(character) {
    some(code_point) => @short[code_point] = u32(@values.size)
    none => @long[character] = @values.size
  }

  @values.push(value)
}

inline fn short_code_point(character: Str) -> Size? {
  is_short = character.size == 1 or (character.size == 2 and character[0] >= 0x80)
  if is_short { utf8.code_point_at(character, 0) } else { none }
}

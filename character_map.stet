// A map whose keys are characters. Most have at most four bytes, and those are looked up as a
// number in a small table, which saves hashing them as text.

const slot_bits = 8

// A `key` of 0 means that no character has wanted the slot.
type Slot { key: u32 = 0, position: u32 = 0 }

pub type CharacterMap<T: Owned> {
  // In the order that they were added. The other two fields hold positions in this list.
  pub readonly values: List<T>,
  slots: [Slot; 1 << slot_bits],
  // The characters that are too long for a slot, or whose slot was taken.
  others: Map<Text, Size>,
}

pub fn CharacterMap.new() -> CharacterMap<T> {
  CharacterMap { values: [], slots: [Slot {}; 1 << slot_bits], others: Map() }
}

pub inline fn CharacterMap.get(self, character: Str) -> edit T? {
  if short_key(character) is some(key) {
    slot = @slots[slot_of(key)]
    if slot.key == key { return @values[slot.position] }
    if slot.key == 0 { return none }
  }

  @values[try @others.get(character)]
}

// The character mustn't be in the map yet.
pub fn CharacterMap.add(edit self, character: Str, take value: T) {
  if short_key(character) is some(key) and @slots[slot_of(key)].key == 0 {
    @slots[slot_of(key)] = Slot { key, position: u32(@values.size) }
  } else {
    @others[character] = @values.size
  }

  @values.push(value)
}

// Two characters never have the same key, and none has the key 0.
inline fn short_key(character: Str) -> u32? {
  if not 1 <= character.size <= 4 or character[0] == 0 { return none }

  var key: u32 = 0
  for byte in character.bytes { key = (key << 8) | byte }
  key
}

inline fn slot_of(key: u32) -> Size { Int((key *% 0x9e37_79b1) >> (32 - slot_bits)) }

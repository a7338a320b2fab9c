// A map whose keys are characters. Most have at most four bytes, and those are looked up as a
// number in a small table, which saves hashing them as text.

const slot_bits = 8

// A `key` of 0 means that no character has wanted the slot.
type Slot { key: u32 = 0, position: Size = 0 }

pub type CharacterMap<T: Owned> {
  // In the order that they were added. The other two fields hold positions in this list.
  pub readonly values: List<T>,
  slots: [Slot; 1 << slot_bits],
  // The characters that are too long for a slot, or whose slot was taken.
  others: Map<Text, Size>,
}
  claim every slot in @slots { slot.key == 0 or slot.position < @values.size }
  claim every character, position in @others {
    position < @values.size
      and (key_of(character) == 0 or @slots[slot_of(key_of(character))].key != 0)
  }

// What `get` finds.
pub spec fn CharacterMap.value_of(self, character: Str) -> T? {
  key = key_of(character)
  slot = @slots[slot_of(key)]
  @values.get(if key != 0 and slot.key == key { slot.position } else { try @others.get(character) })
}

pub fn CharacterMap.new() -> CharacterMap<T> {
  claim result.values.is_empty() and every character: Text { result.value_of(character) is none }

  CharacterMap { values: [], slots: [Slot {}; 1 << slot_bits], others: Map() }
}

pub inline fn CharacterMap.get(self, character: Str) -> edit T? {
  if short_key(character) is some(key) {
    slot = @slots[slot_of(key)]
    if slot.key == key { return @values[slot.position] }
    if slot.key == 0 { return none }
  }

  @values[try @others.get(character)]
}

// The character mustn't be in the map yet.
pub fn CharacterMap.add(edit self, character: Str, take value: T) {
  claim identical(@values, old @values + [value])
  claim if (old self).value_of(character) is none { identical(@value_of(character), some(value)) }
  claim every other: Text {
    other == character or identical(@value_of(other), (old self).value_of(other))
  } by {
    keys_differ(character, other)
  }

  claim never panics

  if short_key(character) is some(key) and @slots[slot_of(key)].key == 0 {
    @slots[slot_of(key)] = Slot { key, position: @values.size }
  } else {
    @others[character] = @values.size
  }

  @values.push(value)
}

// A short character's bytes as a number, or else 0.
spec fn key_of(character: [u8]) -> u32 {
  opaque

  if not 1 <= character.size <= 4 or character[0] == 0 { return 0 }
  u32(number_of(character, character.size))
}

spec fn number_of(bytes: [u8], count: Int) -> Int {
  require 0 <= count <= min(bytes.size, 4)

  match count {
    0 => 0
    1 => bytes[0]
    2 => Int(bytes[0]) * 0x100 + bytes[1]
    3 => Int(bytes[0]) * 0x1_0000 + Int(bytes[1]) * 0x100 + bytes[2]
    else => Int(bytes[0]) * 0x100_0000 + Int(bytes[1]) * 0x1_0000 + Int(bytes[2]) * 0x100 + bytes[3]
  }
}

proof fn keys_differ(a: [u8], b: [u8]) {
  claim if key_of(a) != 0 and key_of(a) == key_of(b) { a == b }
}

inline fn short_key(character: Str) -> u32? {
  claim result == if key_of(character) == 0 { none } else { some(key_of(character)) }

  if not 1 <= character.size <= 4 or character[0] == 0 { return none }

  var key: u32 = 0
  for i, byte in character.bytes {
    invariant key == number_of(character, i)

    key = (key << 8) | byte
  }

  key
}

inline fn slot_of(key: u32) -> Size { Int((key *% 0x9e37_79b1) >> (32 - slot_bits)) }

fn offsets(block: Block, mask: u64) -> List<Int> {
  lanes = List.filled_by(block_size, lane => lane)
  lanes.filter(lane => ((mask >> lane) & 1) == 1).map(lane => block.start + lane)
}

test "every byte is classified as it would be alone, in every lane" {
  set = ByteSet.where_true(byte => byte % 3 == 0)
  bytes = List.filled_by(257 * block_size, i => u8(i % 257 % 256))
  for at in 0..bytes.size by block_size {
    block = Block.load(bytes, at)
    all = List.filled_by(block_size, k => at + k)
    expect offsets(block, block.in_set(set))
      == all.filter(i => bytes[i] < 128 and bytes[i] % 3 == 0)
    expect offsets(block, block.unusual(set))
      == all.filter(i => bytes[i] >= 128 or bytes[i] % 3 == 0)
    expect offsets(block, block.unusual_starts(set))
      == all.filter(i => bytes[i] >= 0xc0 or (bytes[i] < 128 and bytes[i] % 3 == 0))
    expect offsets(block, block.starts()) == all.filter(i => not (0x80 <= bytes[i] <= 0xbf))
    expect offsets(block, block.non_ascii_starts()) == all.filter(i => bytes[i] >= 0xc0)
    expect offsets(block, block.four_byte_starts()) == all.filter(i => bytes[i] >= 0xf0)
  }
}

test "a block has no byte from before its offset, or from past the end" {
  everything = ByteSet.where_true(_ => true)
  for size in 1..=130 {
    bytes = List.filled(size, u8(0))
    for at in 0..size {
      block = Block.load(bytes, at)
      expected = List.filled_by(min(size - at, block_size), k => at + k)
      expect offsets(block, block.starts()) == expected
      expect offsets(block, block.in_set(everything)) == expected
    }
  }
}

test "a set can have either, both or neither of two bytes that share an offset" {
  members = each("", "!", "a", "!a")
  var set = ByteSet.new()
  for byte in members.bytes { set.add(byte) }
  for byte in 0..128 { expect set.has(u8(byte)) == members.has(u8(byte)) }
}

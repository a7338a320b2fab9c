test "code points of every size are decoded" (c: Char) { expect code_point_at("ā{c}", 2) == Int(c) }

test "the first and last code point of each size are decoded" {
  for code in [0, 0x7f, 0x80, 0x7ff, 0x800, 0xffff, 0x1_0000, 0x10_ffff] {
    expect code_point_at("{try Char.of(u32(code))}", 0) == code
  }
}

test "the lanes that are kept come out in order" (kept: u64) {
  var lanes = [u8(0); 64], out = [u8(0); reach]
  for k in 0..64 { lanes[k] = u8(100 + k) }

  size = pack(lanes, kept, edit out)
  expect out[..size] == lanes.filter(lane => ((kept >> (lane - 100)) & 1) == 1)
}

test "the lanes that are selected come out in order, and each can be found" (selected: u64) {
  lanes = List.filled_by(reach, k => u8(k))
  var out = [u8(0); reach]
  size = pack(lanes, selected.le_bytes(), edit out)
  expect out[..size] == lanes[..64].filter(lane => ((selected >> lane) & 1) == 1)
  for n, lane in out[..size] { expect nth_lane(selected, n) == lane }
}

test "a lane is found when all are selected, or only one" {
  for n in 0..64 {
    expect nth_lane(u64.max_value(), n) == n and nth_lane(u64(1) << n, 0) == n
  }
}

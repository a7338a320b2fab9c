part of packing

// The build checks the whole table, so proofs needn't follow the code that makes it.
const are_orders_right: Bool = check_orders()

fn check_orders() -> Bool {
  claim if result {
    every entry in 0..256 * 8 { is_right_order(entry) }
  }

  for entry in 0..256 * 8 {
    if not is_right_order(entry) { return false }
  }

  true
}

fn is_right_order(entry: Size) -> Bool {
  require entry < 256 * 8

  (bits, place, lane) = (u64(entry / 8), entry % 8, Int(orders[entry]))
  lane < 8
    and (place >= bits.count_ones()
      or (((bits >> lane) & 1) == 1 and (bits & blocks.lanes_below(lane)).count_ones() == place))
}

proof fn order_is_right(bits: u8, place: Int) {
  require 0 <= place < bits.count_ones()

  spec lane = Int(orders[Int(bits) * 8 + place])
  claim lane < 8 and has_bit(bits, lane) and ones_below(bits, lane) == place

  prove are_orders_right
  prove place < 8
  prove is_right_order(Int(bits) * 8 + place)
  blocks.low_ones_are_counted(bits, lane)
}

proof fn group_is_counted(selected: u64, group: Int, lane: Int) {
  require 0 <= group < 8, 0 <= lane <= 8
  decreases lane
  claim ones_below(selected, 8 * group + lane)
    == ones_below(selected, 8 * group) + ones_below(byte_of(selected, group), lane)

  if lane > 0 {
    group_is_counted(selected, group, lane - 1)
    group_has_bit(selected, group, lane - 1)
  }
}

proof fn group_has_bit(selected: u64, group: Int, lane: Int) {
  require 0 <= group < 8, 0 <= lane < 8
  claim has_bit(byte_of(selected, group), lane) == has_bit(selected, 8 * group + lane)
}

proof fn byte_is_counted(bits: u8) { claim bits.count_ones() == ones_below(bits, 8) }

proof fn totals_count_ones(selected: u64) {
  spec totals = running_totals(selected)
  claim every group in 0..8 {
    byte_of(totals, group - 1) <= byte_of(totals, group)
      and byte_of(totals, group) == ones_below(selected, 8 * group + 8)
  }

  claim byte_of(totals, 7) == selected.count_ones()
}

proof fn order_finds_lane(selected: u64, group: Int, place: Int) {
  require 0 <= group < 8,
    0 <= place < ones_below(selected, 8 * group + 8) - ones_below(selected, 8 * group)

  spec lane = orders[Int(byte_of(selected, group)) * 8 + place]
  claim place < 8
    and has_bit(selected, 8 * group + lane)
    and ones_below(selected, 8 * group + lane) == ones_below(selected, 8 * group) + place

  group_is_counted(selected, group, 8)
  order_is_right(byte_of(selected, group), place)
  group_is_counted(selected, group, lane)
}

proof fn selected_lane_has_place(lanes: [u8], selected: u64, count: Int, lane: Int) {
  require 0 <= lane < count <= lanes.size, has_bit(selected, lane)
  decreases count
  claim selected_lanes(lanes, 0, selected, count).get(ones_below(selected, lane)) == lanes[lane]

  if lane < count - 1 { selected_lane_has_place(lanes, selected, count - 1, lane) }
}

proof fn selected_lanes_grow(lanes: [u8], selected: u64, fewer: Int, count: Int) {
  require 0 <= fewer <= count
  decreases count
  claim selected_lanes(lanes, 0, selected, fewer)
    .is_prefix_of(selected_lanes(lanes, 0, selected, count))

  if fewer < count { selected_lanes_grow(lanes, selected, fewer, count - 1) }
}

proof fn group_is_packed(lanes: [u8], selected: u64, group: Int, out: [u8]) {
  spec bits = byte_of(selected, group)
  spec size = ones_below(selected, 8 * group)

  require lanes.size == reach, out.size == reach, 0 <= group < 8
  require out[..size] == selected_lanes(lanes, 0, selected, 8 * group)
  require every k in 0..8 {
    out[size + k] == lanes[group * 8 + (orders[Int(bits) * 8 + k] & 15)]
  }

  claim bits.count_ones() <= 8
    and out[..size + bits.count_ones()] == selected_lanes(lanes, 0, selected, 8 * group + 8)

  group_is_counted(selected, group, 8)
  byte_is_counted(bits)
  selected_lanes_grow(lanes, selected, 8 * group, 8 * group + 8)
  prove every i in size..size + bits.count_ones() {
    out[i] == selected_lanes(lanes, 0, selected, 8 * group + 8)[i]
  } by {
    order_finds_lane(selected, group, i - size)
    selected_lane_has_place(
      lanes,
      selected,
      8 * group + 8,
      8 * group + orders[Int(bits) * 8 + i - size],
    )
  }
}

pub proof fn same_lanes_are_selected(
  a: [u8],
  in_a: Int,
  b: [u8],
  in_b: Int,
  selected: u64,
  count: Int,
) {
  require every k in 0..count { a.get(in_a + k) == b.get(in_b + k) }
  decreases count
  claim selected_lanes(a, in_a, selected, count) == selected_lanes(b, in_b, selected, count)

  if count > 0 {
    same_lanes_are_selected(a, in_a, b, in_b, selected, count - 1)
  }
}

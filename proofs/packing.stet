part of packing

// The build checks the whole table, so proofs needn't follow the code that makes it.
const are_orders_right: Bool = check_orders()

fn check_orders() -> Bool {
  claim if result {
    every entry in 0..256 * 8 { is_right_order(entry) }
  }

  for entry in 0..256 * 8 {
    if not is_right_order(entry) { return false }
  }

  true
}

fn is_right_order(entry: Size) -> Bool {
  require entry < 256 * 8

  (bits, place, lane) = (u64(entry / 8), entry % 8, Int(orders[entry]))
  lane < 8
    and (place >= bits.count_ones()
      or (((bits >> lane) & 1) == 1 and (bits & blocks.lanes_below(lane)).count_ones() == place))
}

proof fn order_is_right(bits: u8, place: Int) {
  require 0 <= place < bits.count_ones()

  spec lane = Int(orders[Int(bits) * 8 + place])
  claim lane < 8 and has_bit(bits, lane) and ones_below(bits, lane) == place

  prove are_orders_right
  prove check_orders()
  prove place < 8
  prove is_right_order(Int(bits) * 8 + place)
  blocks.low_ones_are_counted(bits, lane)
}

proof fn group_is_counted(kept: u64, group: Int, lane: Int) {
  require 0 <= group < 8, 0 <= lane <= 8
  decreases lane
  claim ones_below(kept, 8 * group + lane)
    == ones_below(kept, 8 * group) + ones_below(byte_of(kept, group), lane)

  if lane > 0 {
    group_is_counted(kept, group, lane - 1)
    group_has_bit(kept, group, lane - 1)
  }
}

proof fn group_has_bit(kept: u64, group: Int, lane: Int) {
  require 0 <= group < 8, 0 <= lane < 8
  claim has_bit(byte_of(kept, group), lane) == has_bit(kept, 8 * group + lane)
}

proof fn byte_is_counted(bits: u8) {
  claim bits.count_ones() == ones_below(bits, 8)

  blocks.low_ones_are_counted(bits, 8)
  prove (u64(bits) & blocks.lanes_below(8)).count_ones() == bits.count_ones() by bits
}

proof fn bytes_add_up(sizes: u64) {
  require every group in 0..8 { byte_of(sizes, group) <= 8 }
  claim every group in 0..8 {
    Int(byte_of(sizes *% ones, group))
      == Int(byte_of(sizes *% ones, group - 1)) + byte_of(sizes, group)
  } by bits
}

proof fn total_counts_ones(kept: u64, group: Int) {
  require 0 <= group < 8
  decreases group
  claim byte_of(running_totals(kept), group) == ones_below(kept, 8 * group + 8)
  claim byte_of(running_totals(kept), group - 1) <= byte_of(running_totals(kept), group)

  if group > 0 { total_counts_ones(kept, group - 1) }
  bytes_add_up(group_sizes(kept))
  group_is_counted(kept, group, 8)
  byte_is_counted(byte_of(kept, group))
}

proof fn totals_count_ones(kept: u64) {
  spec totals = running_totals(kept)
  claim every group in 0..8 {
    byte_of(totals, group - 1) <= byte_of(totals, group)
      and byte_of(totals, group) == ones_below(kept, 8 * group + 8)
  } by {
    total_counts_ones(kept, group)
  }

  claim byte_of(totals, 7) == kept.count_ones() by {
    total_counts_ones(kept, 7)
    blocks.ones_are_counted(kept)
  }
}

proof fn order_finds_lane(kept: u64, group: Int, place: Int) {
  require 0 <= group < 8, 0 <= place < ones_below(kept, 8 * group + 8) - ones_below(kept, 8 * group)

  spec lane = orders[Int(byte_of(kept, group)) * 8 + place]
  claim place < 8
    and has_bit(kept, 8 * group + lane)
    and ones_below(kept, 8 * group + lane) == ones_below(kept, 8 * group) + place

  group_is_counted(kept, group, 8)
  byte_is_counted(byte_of(kept, group))
  order_is_right(byte_of(kept, group), place)
  group_is_counted(kept, group, lane)
  group_has_bit(kept, group, lane)
}

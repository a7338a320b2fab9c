part of blocks

pub proof fn ones_are_counted(mask: u64) { claim mask.count_ones() == ones_below(mask, block_size) }

pub proof fn low_ones_are_counted(mask: u64, lane: Int) {
  require 0 <= lane < block_size
  decreases lane
  claim (mask & lanes_below(lane)).count_ones() == ones_below(mask, lane)

  if lane > 0 {
    low_ones_are_counted(mask, lane - 1)
    one_more_lane(mask, lane - 1)
  }
}

proof fn one_more_lane(mask: u64, lane: Int) {
  require 0 <= lane < 63
  claim (mask & lanes_below(lane + 1)).count_ones()
    == (mask & lanes_below(lane)).count_ones() + Int(has_bit(mask, lane))
}

pub proof fn ones_grow(mask: u64, low: Int, high: Int) {
  require low <= high
  decreases high - low
  claim ones_below(mask, low) <= ones_below(mask, high)

  if low < high { ones_grow(mask, low, high - 1) }
}

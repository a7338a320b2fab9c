// Fills each segment with all but `waste` of its units.
fn filled(units: Int, capacity: Capacity, waste: Int) -> Int {
  if units <= capacity.single { return 1 }
  1 + (units - capacity.multipart).ceil_div(capacity.multipart - waste)
}

test "a count is given just when it doesn't depend on where the cuts fall" {
  multipart = each(1, 2, 3, 4, 7, 67, 153, most_units - 1, most_units, 1 << 40)
  capacity = Capacity { single: multipart + each(0, 3), multipart }
  rate = Rate.of(capacity)
  for overhang in 0..=3 {
    for units in 0..most_units {
      fewest = filled(units, capacity, 0)
      is_sure =
        fewest == 1 or (overhang < multipart and filled(units, capacity, overhang) == fewest)
      counted = rate.segments(Extent { encoding: :wide, units, overhang })
      if is_sure { expect counted == fewest } else { expect counted is none }
    }
  }
}

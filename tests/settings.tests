// How the carrier's lists of symbols and its capacities are read.

import smsplan { BadCapacity, Capacity, Planner, Settings }
import ../demo/carrier

test "a space in a list of symbols is a symbol too" {
  planner = Planner.new(Settings { ..carrier.gsm(), double_cost: "[ ] €" })
  expect planner.cost("malo ".repeat(30)).units == 180
}

test "a letter that's listed with a separate mark is two symbols" {
  planner = Planner.new(Settings { ..carrier.gsm(), double_cost: "a\u{304}" })
  expect planner.cost("a").units == 2
  expect planner.encoding("o\u{304}") == :narrow
}

test "capacities that are empty or swapped are refused" {
  (single, multipart) = each((0, 0), (160, 0), (-1, -5), (153, 160))
  capacity = Capacity { single, multipart }
  expect Planner.new(Settings { ..carrier.gsm(), narrow: capacity }) fails BadCapacity {
    encoding: :narrow,
    ..,
  }

  expect Planner.new(Settings { ..carrier.gsm(), wide: capacity }) fails BadCapacity {
    encoding: :wide,
    ..,
  }
}

test "a refusal says which capacities are wrong" {
  refusal = BadCapacity { encoding: :wide, capacity: Capacity { single: 67, multipart: 70 } }
  expect "{refusal}"
    == "the wide capacities have to be 1 <= multipart <= single, but multipart is 70 and single is 67"
}

test "the largest capacities can be used" {
  huge = Capacity { single: Int.max_value(), multipart: Int.max_value() }
  planner = Planner.new(Settings { ..carrier.gsm(), narrow: huge, wide: huge })
  expect planner.cost(each("a", "ā").repeat(1000)).segments == 1
}

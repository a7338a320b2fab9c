import sim

const text: Text = "0123456789"

fn parts_of(offsets: [(Int, Int)]) -> List<Part> {
  offsets.map(((start, end)) => Part { start, end })
}

test "a stretch is kept just if one of its bytes is in a part" (_run: u64) {
  parts = List.filled_by(Sim.below(6), _ => {
    start = Sim.below(text.size + 1)
    Part { start, end: min(start + Sim.below(sim.one_of([2, 4, 11])), text.size) }
  })

  kept = KeptParts.of(text, parts)
  is_in_a_part = List.filled_by(text.size, at => parts.any(part => part.start <= at < part.end))
  for start in 0..text.size {
    for end in start + 1..=text.size {
      expect kept.has(start, end) == is_in_a_part[start..end].has(true)
    }
  }
}

test "an empty part keeps nothing, even inside a character" {
  expect not KeptParts.of("ā", parts_of([(0, 0), (1, 1), (2, 2)])).has(0, 2)
  expect not KeptParts.nothing().has(0, 2)
}

test "the first bad part is refused, by its place in the list" {
  bad = each((-1, 0), (-1, -1), (3, 2), (5, 11), (11, 11), (Int.min_value(), Int.max_value()))
  expect KeptParts.of(text, parts_of([(0, 10), (10, 10), bad, (-2, 0)])) fails BadPart { place: 2 }
}

test "a refused part says why" {
  expect "{BadPart { place: 1 }}"
    == "the part at place 1 has to have 0 <= start <= end <= the message's size"
}

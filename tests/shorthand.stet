// Short ways to write the planners, texts and costs that the tests use. This isn't a .tests file,
// so that test/at_scale.stet can import it too.

import smsplan { Cost, Encoding, Planner, Settings }
import ../demo/carrier

pub fn planner_with(settings: Settings, approved: Map<Text, Text>) -> Planner {
  var planner = Planner.new(settings)
  for character, replacement in approved { planner.approve(character, replacement) }
  planner
}

// A planner with the GSM settings and these approvals.
pub fn approving(pairs: [(Text, Text)]) -> Planner {
  planner_with(carrier.gsm(), Map.of_pairs(pairs))
}

pub fn x(count: Size) -> Text { "x".repeat(count) }

// Enough to take a wide message past one segment.
pub const filler: Text = ".".repeat(80)

pub fn one_segment(encoding: Encoding, units: Size) -> Cost {
  Cost { encoding, units, segments: 1 }
}

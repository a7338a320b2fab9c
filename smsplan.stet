// Works out how many segments a text message needs, and which characters force it into the wide
// encoding.

pub module

import ./alphabet { Alphabet }
import ./settings
import ./units

pub type Settings = settings.Settings
pub type Capacity = settings.Capacity
pub type Encoding = units.Encoding

pub data BadCapacity { encoding: Encoding, capacity: Capacity }

BadCapacity is Shown {
  fn text(self) -> Text {
    "the {@encoding} capacities have to be 1 <= multipart <= single, "
      + "but multipart is {@capacity.multipart} and single is {@capacity.single}"
  }
}

// One carrier's settings, ready for use. Make it once, and use it for every message.
pub type Planner { alphabet: Alphabet, narrow: Capacity, wide: Capacity }
  where is_usable(narrow) and is_usable(wide)

// A header can only take room away, so a larger `multipart` means that the two were swapped.
fn is_usable(capacity: Capacity) -> Bool { 1 <= capacity.multipart <= capacity.single }

pub fn Planner.new(given: Settings) -> Planner fails BadCapacity {
  claim succeeds
    == (1 <= given.narrow.multipart <= given.narrow.single
      and 1 <= given.wide.multipart <= given.wide.single)

  if not is_usable(given.narrow) {
    fail BadCapacity { encoding: :narrow, capacity: given.narrow }
  }

  if not is_usable(given.wide) { fail BadCapacity { encoding: :wide, capacity: given.wide } }

  alphabet = Alphabet.new(given.alphabet, given.double_cost)
  Planner { alphabet, narrow: given.narrow, wide: given.wide }
}

// Returns :narrow if every character of `text` is in the narrow alphabet.
pub fn Planner.encoding(self, text: Str) -> Encoding { units.measure(text, @alphabet).encoding }

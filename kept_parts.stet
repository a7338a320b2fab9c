// Wordings that keep parts of a message, such as a name or a link, as they're written.

part of smsplan

pub type Part = keeping.Part
pub type BadPart = keeping.BadPart

// A `Wording`, and how many segments more it takes than the cheapest one with nothing kept. That
// price is negative in the rare case where keeping helps.
pub data KeptWording { text: Text, cost: Cost, saved: Size, price: Int }

// Like `cheapest`, but it never replaces a character that has a byte in one of the parts. They may
// come in any order, and may touch or overlap.
pub fn Planner.cheapest_keeping(self, text: Str, parts: [Part]) -> KeptWording
    fails BadPart | CharacterTooLong {
  kept = Kept.of(text, parts)
  unkept = @cheapest(text)

  as_written = @cost(text)
  var rewritten = "", scratch = ""
  (cost, _) = @rewrite(text, kept, as_written, edit rewritten, edit scratch)
  saved = as_written.segments - cost.segments
  price = cost.segments - unkept.cost.segments
  KeptWording { text: if saved > 0 { rewritten } else { text }, cost, saved, price }
}

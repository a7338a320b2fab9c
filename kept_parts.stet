// Wordings that keep parts of a message, such as a name or a link, as they're written.

part of smsplan

pub type Part = keeping.Part
pub type BadPart = keeping.BadPart

// A `Wording`, and how many segments more it takes than the cheapest one with nothing kept. That
// price is negative in the rare case where keeping helps.
pub data KeptWording { text: Text, cost: Cost, saved: Size, price: Int }

// Like `cheapest`, but it never replaces a character that has a byte in one of the parts. They may
// come in any order, and may touch or overlap.
pub fn Planner.cheapest_keeping(self, text: Str, parts: [Part]) -> KeptWording
    fails BadPart | CharacterTooLong {
  kept = Kept.of(text, parts)
  unkept = @cheapest(text)

  var rewritten = "", scratch = ""
  cost = match @quick_keeping(text, kept) {
    some(:makes_no_difference) => return KeptWording {
      text: take unkept.text,
      cost: unkept.cost,
      saved: unkept.saved,
      price: 0,
    }
    some(:leaves_as_written(as_written)) => as_written
    none => @rewrite(text, kept, @cost(text), edit rewritten, edit scratch).0
  }

  price = cost.segments - unkept.cost.segments
  saved = unkept.saved - price
  KeptWording { text: if saved > 0 { rewritten } else { text }, cost, saved, price }
}

// What keeping some parts does to a message's cheapest wording.
type Keeping = makes_no_difference | leaves_as_written(Cost)

// In a message that a survey accepts, each approved character is wide. So either none of them is
// kept, or the message has to stay wide. Returns none if a survey can't settle it.
simd fn Planner.quick_keeping(self, text: Str, kept: Kept) -> Keeping? {
  if @approved.is_empty() or units.is_plain(text, @approved.notable) { return :makes_no_difference }

  found = try survey.of(text, @alphabet, @approved)
  if not kept.has_wide(text, @alphabet) {
    return if kept.has_clean_edges(text) { :makes_no_difference } else { none }
  }

  // That leaves only making it short.
  as_written = try @quick_cost(found.as_written)
  at_best = try @quick_cost(found.shortest())
  if at_best.segments < as_written.segments { none } else { :leaves_as_written(as_written) }
}

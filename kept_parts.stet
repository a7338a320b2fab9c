// Wordings that keep parts of a message, such as a name or a link, as they're written.

part of smsplan

pub type Part = keeping.Part
pub type BadPart = keeping.BadPart

// A `Wording`, and how many segments more it takes than the cheapest one with nothing kept. That
// price is negative in the rare case where keeping helps.
pub data KeptWording { text: Text, cost: Cost, saved: Size, price: Int }

// Like `cheapest`, but it never replaces a character that has a byte in one of the parts. They may
// come in any order, and may touch or overlap.
pub fn Planner.cheapest_keeping(self, text: Str, parts: [Part]) -> KeptWording
    fails BadPart | CharacterTooLong {
  // The first bad part is refused, and otherwise just the messages that `cost` refuses.
  claim if keeping.first_bad(parts, text) is some(first) { fails BadPart { place: first } }
  claim if @cost(text) fails { fails }
  claim if keeping.first_bad(parts, text) is none and @cost(text) returns cost {
    succeeds and result.saved == cost.segments - result.cost.segments
  }

  claim if succeeds { result.text == @text_to_send(text, parts) }
  claim if succeeds and result.saved == 0 { result.text == text }
  claim if succeeds { @cost(result.text) never fails }
  claim if succeeds and @cost(result.text) returns cost { result.cost == cost }
  claim if succeeds and @cheapest(text) returns unkept {
    result.price == result.cost.segments - unkept.cost.segments
  }

  // No message is changed into a blank one.
  claim if succeeds and rules.is_blank(result.text) { result.text == text }

  // Each part's bytes go out together, as they were written.
  claim if succeeds {
    every part in parts {
      any at in 0..result.text.size + 1 {
        appears_at(result.text, text.bytes[part.start..part.end], at)
      }
    }
  }

  // No rewording that qualifies takes fewer segments.
  claim every rewording: Rewording {
    if succeeds
        and @qualifies(rewording, text, parts)
        and @segment_count(@reworded(rewording, text, parts)) is some(segments) {
      result.cost.segments <= segments
    }
  }

  claim if succeeds {
    result.saved == @saving(text, parts) and @is_cost_of(@text_to_send(text, parts), result.cost)
  }

  claim never panics
  claim terminates

  kept = Kept.of(text, parts)
  unkept = @cheapest(text)
  spec sent = @text_to_send(text, parts)
  prove every part in parts {
    any at in 0..sent.size + 1 { appears_at(sent, text.bytes[part.start..part.end], at) }
  } by {
    part_is_sent(self, text, parts, part)
  }

  var rewritten = "", scratch = ""
  cost = match @quick_effect_of_parts(text, kept) {
    some(:makes_no_difference) => return KeptWording {
      text: take unkept.text,
      cost: unkept.cost,
      saved: unkept.saved,
      price: 0,
    }
    some(:leaves_as_written(as_written)) => as_written
    none => @slow_cheapest(text, kept, @cost(text), edit rewritten, edit scratch).0
  }

  price = cost.segments - unkept.cost.segments
  saved = unkept.saved - price
  KeptWording { text: if saved > 0 { rewritten } else { text }, cost, saved, price }
}

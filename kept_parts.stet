// Wordings that keep parts of a message, such as a name or a link, as they're written.

part of smsplan

pub type Part = keeping.Part
pub type BadPart = keeping.BadPart

// A `Wording`, and how many segments more it takes than the cheapest one with nothing kept. That
// price is negative in the rare case where keeping helps.
pub data KeptWording { text: Text, cost: Cost, saved: Size, price: Int }

// Like `cheapest`, but it never replaces a character that has a byte in one of the parts. They may
// come in any order, and may touch or overlap.
pub fn Planner.cheapest_keeping(self, text: Str, parts: [Part]) -> KeptWording
    fails BadPart | CharacterTooLong {
  // The first bad part is refused, and otherwise just the messages that `cost` refuses.
  claim if keeping.first_bad(parts, text) is some(first) { fails BadPart { place: first } }
  claim if @cost(text) fails { fails }
  claim if keeping.first_bad(parts, text) is none and @cost(text) returns cost {
    succeeds and result.saved == cost.segments - result.cost.segments
  }

  claim if succeeds { result.text == @text_to_send(text, parts) }
  claim if succeeds and result.saved == 0 { result.text == text }
  claim if succeeds { @cost(result.text) never fails }
  claim if succeeds and @cost(result.text) returns cost { result.cost == cost }
  claim if succeeds and @cheapest(text) returns unkept {
    result.price == result.cost.segments - unkept.cost.segments
  }

  // No message is changed into a blank one.
  claim if succeeds and rules.is_blank(result.text) { result.text == text }

  // Each part's bytes go out together, as they were written.
  claim if succeeds {
    every part in parts {
      any at in 0..result.text.size + 1 {
        appears_at(result.text, text.bytes[part.start..part.end], at)
      }
    }
  }

  // No rewording that qualifies takes fewer segments.
  claim every rewording: Rewording {
    if succeeds
        and @qualifies(rewording, text, parts)
        and @segment_count(@reworded(rewording, text, parts)) is some(segments) {
      result.cost.segments <= segments
    }
  }

  claim if succeeds {
    result.saved == @saving(text, parts) and @is_cost_of(@text_to_send(text, parts), result.cost)
  }

  claim never panics
  claim terminates

  kept = Kept.of(text, parts)
  unkept = @cheapest(text)
  spec sent = @text_to_send(text, parts)
  prove every part in parts {
    any at in 0..sent.size + 1 { appears_at(sent, text.bytes[part.start..part.end], at) }
  } by {
    part_is_sent(self, text, parts, part)
  }

  var rewritten = "", scratch = ""
  cost = match @quick_keeping(text, kept) {
    some(:makes_no_difference) => return KeptWording {
      text: take unkept.text,
      cost: unkept.cost,
      saved: unkept.saved,
      price: 0,
    }
    some(:leaves_as_written(as_written)) => as_written
    none => @rewrite(text, kept, @cost(text), edit rewritten, edit scratch).0
  }

  price = cost.segments - unkept.cost.segments
  saved = unkept.saved - price
  KeptWording { text: if saved > 0 { rewritten } else { text }, cost, saved, price }
}

// What keeping some parts does to a message's cheapest wording.
type Keeping = makes_no_difference | leaves_as_written(Cost)

// In a message that a survey accepts, each approved character is wide. So either none of them is
// kept, or the message has to stay wide. Returns none if a survey can't settle it.
simd fn Planner.quick_keeping(self, text: Str, kept: Kept) -> Keeping? {
  proved require kept.lies_in(text)
  claim match result {
    some(:makes_no_difference) => @saving(text, kept.parts) == @saving(text, [])
      and @text_to_send(text, kept.parts) == @text_to_send(text, [])
    some(:leaves_as_written(cost)) => @saving(text, kept.parts) == 0 and @is_cost_of(text, cost)
    none => true
  }

  claim never panics
  claim terminates

  if @approved.is_empty() or units.is_plain(text, @approved.notable) {
    // Nothing is saved, with the parts or without them.
    proof nothing_approved_saves_nothing(self, text, kept.parts)
    proof nothing_approved_saves_nothing(self, text, [])
    return :makes_no_difference
  }

  found = try survey.of(text, @alphabet, @approved)
  if not kept.has_wide(text, @alphabet) {
    if not kept.has_clean_edges(text) { return none }
    proof {
      narrow_parts_change_nothing(self, :made_narrow, text, kept.parts)
      narrow_parts_change_nothing(self, :made_narrow_and_short, text, kept.parts)
      narrow_parts_change_nothing(self, :made_short, text, kept.parts)
    }

    return :makes_no_difference
  }

  // That leaves only making it short.
  as_written = try @quick_cost(found.as_written)
  at_best = try @quick_cost(found.shortest())
  proof sure_cost_is_right(self, text, found.as_written, as_written)
  proof wide_part_limits_saving(self, text, kept.parts, found, as_written, at_best)
  if at_best.segments < as_written.segments { none } else { :leaves_as_written(as_written) }
}

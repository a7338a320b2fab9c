// The calls that find a message's cheapest wording, with or without parts that are kept as written.
// choice.stet says what they choose. Each tries the quick path, and then the slow one.

part of smsplan

pub type Part = kept_parts.Part
pub type BadPart = kept_parts.BadPart

// The text to send, what it takes, and how many segments fewer that is than the original.
pub data Wording { text: Text, cost: Cost, saved: Size }

// A `Wording`, and how many segments more it takes than the cheapest one with nothing kept. That
// price is negative in the rare case where keeping helps.
pub data KeptWording { text: Text, cost: Cost, saved: Size, price: Int }

// Returns whichever takes the fewest segments, of `text` as it's written, made narrow, made narrow
// and short, or made short. A tie goes to the first of those. README.md has the rule for each.
pub fn Planner.cheapest(self, text: Str) -> Wording fails CharacterTooLong {
  // Only approved characters change, and only if that saves a segment.
  claim if succeeds { result.text == @text_to_send(text, []) }
  claim if succeeds and result.saved == 0 { result.text == text }
  claim if succeeds and result.saved > 0 {
    result.text == @reworded(@choice(text, []), text, [])
      and @qualifies(@choice(text, []), text, [])
  }

  claim if succeeds and @approvals().is_empty() { result.text == text }

  // No message is changed into a blank one.
  claim if succeeds and rules.is_blank(result.text) { result.text == text }

  // The cost and the saving are what `cost` gives, and it refuses the same messages.
  claim if succeeds { @cost(result.text) never fails }
  claim if succeeds and @cost(result.text) returns cost { result.cost == cost }
  claim if @cost(text) returns cost {
    succeeds and result.saved == cost.segments - result.cost.segments
  }

  claim if @cost(text) fails { fails }

  // No rewording that qualifies takes fewer segments. No other mix of substitutions is tried.
  claim every rewording: Rewording {
    if succeeds
        and @qualifies(rewording, text, [])
        and @segment_count(@reworded(rewording, text, [])) is some(segments) {
      result.cost.segments <= segments
    }
  }

  claim if succeeds { @is_cheapest(text, result) } else { @segment_count(text) is none }
  claim never panics
  claim terminates

  if @approved.is_empty() {
    proof utf8.starts_on_a_boundary(text)  // So the first character starts at 0.
    proof substitutions.nothing_is_substituted(@approved.used_by(@choice(text, []), []), text, 0)
    return Wording { text, cost: @cost(text), saved: 0 }
  }

  if @quick_cheapest(text) is some(wording) { return wording }

  as_written = @cost(text)
  var rewritten = "", scratch = ""
  (cost, _) = @slow_cheapest(text, KeptParts.nothing(), as_written, edit rewritten, edit scratch)
  saved = as_written.segments - cost.segments
  if saved > 0 { Wording { text: rewritten, cost, saved } } else { Wording { text, cost, saved } }
}

// Like `cheapest`, but it never replaces a character that has a byte in one of the parts. They may
// come in any order, and may touch or overlap.
pub fn Planner.cheapest_keeping(self, text: Str, parts: [Part]) -> KeptWording
    fails BadPart | CharacterTooLong {
  // The first bad part is refused, and otherwise just the messages that `cost` refuses.
  claim if kept_parts.first_bad(parts, text) is some(first) { fails BadPart { place: first } }
  claim if @cost(text) fails { fails }
  claim if kept_parts.first_bad(parts, text) is none and @cost(text) returns cost {
    succeeds and result.saved == cost.segments - result.cost.segments
  }

  claim if succeeds { result.text == @text_to_send(text, parts) }
  claim if succeeds and result.saved == 0 { result.text == text }
  claim if succeeds { @cost(result.text) never fails }
  claim if succeeds and @cost(result.text) returns cost { result.cost == cost }
  claim if succeeds and @cheapest(text) returns unkept {
    result.price == result.cost.segments - unkept.cost.segments
  }

  // No message is changed into a blank one.
  claim if succeeds and rules.is_blank(result.text) { result.text == text }

  // Each part's bytes go out together, as they were written.
  claim if succeeds {
    every part in parts {
      any at in 0..result.text.size + 1 {
        appears_at(result.text, text.bytes[part.start..part.end], at)
      }
    }
  }

  // No rewording that qualifies takes fewer segments.
  claim every rewording: Rewording {
    if succeeds
        and @qualifies(rewording, text, parts)
        and @segment_count(@reworded(rewording, text, parts)) is some(segments) {
      result.cost.segments <= segments
    }
  }

  claim if succeeds {
    result.saved == @saving(text, parts) and @is_cost_of(@text_to_send(text, parts), result.cost)
  }

  claim never panics
  claim terminates

  kept = KeptParts.of(text, parts)
  unkept = @cheapest(text)
  spec sent = @text_to_send(text, parts)
  prove every part in parts {
    any at in 0..sent.size + 1 { appears_at(sent, text.bytes[part.start..part.end], at) }
  } by {
    part_is_sent(self, text, parts, part)
  }

  var rewritten = "", scratch = ""
  cost = match @quick_effect_of_parts(text, kept) {
    some(:makes_no_difference) => return KeptWording {
      text: take unkept.text,
      cost: unkept.cost,
      saved: unkept.saved,
      price: 0,
    }
    some(:leaves_as_written(as_written)) => as_written
    none => @slow_cheapest(text, kept, @cost(text), edit rewritten, edit scratch).0
  }

  price = cost.segments - unkept.cost.segments
  saved = unkept.saved - price
  KeptWording { text: if saved > 0 { rewritten } else { text }, cost, saved, price }
}

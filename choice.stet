// Says which wording is sent. Only claims use this, and both the quick path and the slow one are
// proved to follow it.

part of smsplan

// The text that `cheapest_keeping` returns, or that `cheapest` does if there are no parts.
pub spec fn Planner.text_to_send(self, text: Str, parts: [Part]) -> [u8] {
  if @saving(text, parts) > 0 { @reworded(@choice(text, parts), text, parts) } else { text.bytes }
}

// The text with just a rewording's substitutions made.
spec fn Planner.reworded(self, rewording: Rewording, text: Str, parts: [Part]) -> [u8] {
  rules.substituted(@approved.used_by(rewording, parts), text, 0)
}

// The text, or what the rewording makes of it, has the encoding that the rewording is for.
spec fn Planner.suits(self, rewording: Rewording, text: Str, parts: [Part]) -> Bool {
  match rewording {
    :made_narrow | :made_narrow_and_short =>
      units.encoding_of(@reworded(rewording, text, parts), @alphabet) is :narrow
    :made_short => units.encoding_of(text, @alphabet) is :wide
  }
}

// The rewording suits the text, isn't blank, and joins no two characters.
spec fn Planner.qualifies(self, rewording: Rewording, text: Str, parts: [Part]) -> Bool {
  @suits(rewording, text, parts)
    and not rules.is_blank(@reworded(rewording, text, parts))
    and rules.stays_apart(@approved.used_by(rewording, parts), text, 0, 0, 0)
}

// How many segments a rewording saves, or else 0.
spec fn Planner.saving_by(self, rewording: Rewording, text: Str, parts: [Part]) -> Int {
  opaque

  claim result >= 0

  if not @qualifies(rewording, text, parts) { return 0 }

  as_written = @segment_count(text) else return 0
  reworded = @segment_count(@reworded(rewording, text, parts)) else return 0
  max(as_written - reworded, 0)
}

// Of the first `count` rewordings, the earliest of those that save the most.
spec fn Planner.choice_among(self, count: Int, text: Str, parts: [Part]) -> Rewording {
  a = @saving_by(:made_narrow, text, parts)
  b = if count > 1 { @saving_by(:made_narrow_and_short, text, parts) } else { 0 }
  c = if count > 2 { @saving_by(:made_short, text, parts) } else { 0 }
  if a >= b and a >= c {
    :made_narrow
  } else if b >= c {
    :made_narrow_and_short
  } else {
    :made_short
  }
}

// The rewording that's sent, unless it saves nothing.
spec fn Planner.choice(self, text: Str, parts: [Part]) -> Rewording {
  @choice_among(3, text, parts)
}

spec fn Planner.saving(self, text: Str, parts: [Part]) -> Int {
  @saving_by(@choice(text, parts), text, parts)
}

spec fn Planner.is_cheapest(self, text: Str, wording: Wording) -> Bool {
  wording.saved == @saving(text, [])
    and wording.text == @text_to_send(text, [])
    and @is_cost_of(@text_to_send(text, []), wording.cost)
}

// The slow way to choose a wording, which works for any message. It writes out each rewording in
// turn, and counts its segments.

part of smsplan

// Returns the cheapest wording's cost. If that saves a segment, it also returns which rewording it
// is, and leaves its text in `out`.
fn Planner.slow_cheapest(
  self,
  text: Str,
  kept: KeptParts,
  as_written: Cost,
  edit out: Text,
  edit scratch: Text,
) -> (Cost, Rewording?) {
  proved require @is_cost_of(text, as_written) and kept.lies_in(text)
  claim result.1
    == if @saving(text, kept.parts) > 0 { some(@choice(text, kept.parts)) } else { none }
  claim @is_cost_of(@text_to_send(text, kept.parts), result.0)
  claim if @saving(text, kept.parts) > 0 { out == @text_to_send(text, kept.parts) }
  claim never panics
  claim terminates

  var best = as_written, chosen: Rewording? = none
  for tried, rewording in Rewording.all {
    invariant if tried > 0
        and @saving_by(@choice_among(tried, text, kept.parts), text, kept.parts) > 0 {
      out == @reworded(@choice_among(tried, text, kept.parts), text, kept.parts)
        and @is_cost_of(out, best)
        and chosen == @choice_among(tried, text, kept.parts)
    } else {
      best == as_written and chosen is none
    }

    if best.segments > 1
        and @try_rewording(rewording, text, kept, as_written, edit scratch) is some(cost)
        and cost.segments < best.segments
        and not substitutions.is_blank(scratch)
        and @approved.stay_apart(rewording, text, kept, scratch) {
      best = cost
      chosen = rewording
      swap(edit out, edit scratch)
    }
  }

  (best, chosen)
}

// Leaves a rewording's text in `out`, and returns its cost. Returns none if it has nothing new to
// try, has the wrong encoding or can't be split. The caller has to check that it isn't blank and
// joins nothing.
inline fn Planner.try_rewording(
  self,
  rewording: Rewording,
  text: Str,
  kept: KeptParts,
  as_written: Cost,
  edit out: Text,
) -> Cost? {
  proved require @is_cost_of(text, as_written) and kept.lies_in(text)
  claim match result {
    some(cost) => out == @reworded(rewording, text, kept.parts)
      and @is_cost_of(out, cost)
      and @suits(rewording, text, kept.parts)
    none => @saving_by(rewording, text, kept.parts) == 0
      or (rewording is :made_narrow_and_short
        and @saving_by(rewording, text, kept.parts) == @saving_by(:made_narrow, text, kept.parts))
  }

  claim never panics
  claim terminates

  proof skips_lose_nothing(self, text, kept.parts)
  proof if kept_parts.keeps_wide(kept.parts, text, @alphabet) {
    kept_wide_stays_wide(self, rewording, text, kept.parts)
  }

  may_help = match rewording {
    :made_narrow => as_written.encoding is :wide and not kept.has_wide(text, @alphabet)
    :made_narrow_and_short => @approved.saves_narrow_units and not kept.has_wide(text, @alphabet)
    :made_short => as_written.encoding is :wide and @approved.saves_wide_units
  }

  if not may_help or not @approved.apply(rewording, text, kept, edit out) { return none }

  cost = @cost(out) catch CharacterTooLong(_) { return none }
  if cost.encoding is :narrow or rewording is :made_short { cost } else { none }
}

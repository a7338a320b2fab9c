// What a wording changes in its message.

part of smsplan

pub type Change = substitutions.Change

// The text with these changes made, and every other byte as it was.
pub spec fn with_changes(text: Str, changes: [Change]) -> [u8] {
  substitutions.with_changes(text.bytes, changes)
}

// Lists what `cheapest` changes in `text`, in order, or what `cheapest_keeping` does if it's given
// these parts. The list borrows from the text and the planner.
pub fn Planner.changes(self, text: Str, parts: [Part] = []) -> List<Change>
    fails BadPart | CharacterTooLong {
  from self, text

  // It refuses what `cheapest_keeping` does.
  claim if kept_parts.first_bad(parts, text) is some(first) {
    fails BadPart { place: first }
  } else {
    fails == (@cost(text) fails)
  }

  // Making the changes gives the wording, and they're in order.
  claim if succeeds { with_changes(text, result) == @text_to_send(text, parts) }
  claim if succeeds {
    every i in 1..result.size { result[i - 1].end() <= result[i].offset }
  }

  claim if succeeds and @text_to_send(text, parts) == text.bytes { result.is_empty() }

  // Each is of a character that's really there, was approved and has no byte in a part.
  claim if succeeds {
    every change in result {
      appears_at(text, change.character, change.offset)
        and @approvals().get(change.character) == change.replacement
        and not kept_parts.is_kept(parts, change.offset, change.end())
    }
  }

  // They're of just the characters that the chosen rewording replaces, and each is whole.
  claim if succeeds and @saving(text, parts) > 0 {
    result.map(change => Int(change.offset))
      == rules.replaced_offsets(@approved.used_by(@choice(text, parts), parts), text, 0)
  }

  claim if succeeds {
    every change in result {
      change.end() == characters.character_end(text, change.offset)
    }
  }

  claim never panics
  claim terminates

  kept = KeptParts.of(text, parts)
  var rewritten = "", scratch = ""
  (_, chosen) = @slow_cheapest(text, kept, @cost(text), edit rewritten, edit scratch)
  @approved.changes(chosen else return [], text, kept)
}

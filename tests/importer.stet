// What a program that imports the package can claim of its own code. It sees only the public names,
// and `stet prove` checks it with the rest.

import smsplan { BadPart, CharacterTooLong, Part, Planner }

pub fn reword(planner: Planner, text: Str) -> Text fails CharacterTooLong {
  claim if succeeds { result == planner.text_to_send(text, []) }

  // Only approved characters were changed.
  claim if succeeds { planner.changes(text, []) never fails }
  claim if succeeds and planner.changes(text, []) returns changes {
    result == smsplan.with_changes(text, changes) and every change in changes {
      planner.approvals().get(change.character) == change.replacement
    }
  }

  planner.cheapest(text).text
}

pub fn reword_keeping(planner: Planner, text: Str, name: Part) -> Text
    fails BadPart | CharacterTooLong {
  claim if succeeds { result == planner.text_to_send(text, [name]) }

  // Only approved characters were changed, and no kept one was.
  claim if succeeds { planner.changes(text, [name]) never fails }
  claim if succeeds and planner.changes(text, [name]) returns changes {
    result == smsplan.with_changes(text, changes) and every change in changes {
      planner.approvals().get(change.character) == change.replacement
        and every at in change.offset..change.end() { not (name.start <= at < name.end) }
    }
  }

  // So the name goes out as it's written.
  claim if succeeds {
    any at in 0..result.size + 1 { appears_at(result, text.bytes[name.start..name.end], at) }
  }

  planner.cheapest_keeping(text, [name]).text
}

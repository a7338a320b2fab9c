// The substitutions that have been approved. Nothing else in the package writes new text.

import unicode
import ./blocks { ByteSet }
import ./character_map { CharacterMap }
import ./characters

pub type BadSubstitution = not_one_character(Text) | has_another_replacement(Text)

BadSubstitution is Shown {
  fn text(self) -> Text {
    match self {
      :not_one_character(given) =>
        "a substitution replaces one character, and \"{given}\" isn't one"
      :has_another_replacement(character) => "\"{character}\" already has another replacement"
    }
  }
}

pub type Substitutions {
  replacements: CharacterMap<Text>,
  // The first byte of each approved character that's all ASCII. The search stops at all the others.
  ascii: ByteSet,
}

pub fn Substitutions.new() -> Substitutions {
  Substitutions { replacements: CharacterMap.new(), ascii: ByteSet.new() }
}

pub fn Substitutions.is_empty(self) -> Bool { @replacements.values.is_empty() }

pub fn Substitutions.approve(edit self, character: Str, replacement: Str) fails BadSubstitution {
  if unicode.grapheme_count(character) != 1 { fail :not_one_character(character) }
  if @replacements.get(character) is some(earlier) {
    if earlier != replacement { fail :has_another_replacement(character) }
    return
  }

  @replacements.add(character, replacement)
  if character.bytes.is_ascii() { @ascii.add(character[0]) }
}

// Sets `out` to `text` with every approved substitution made. If there's none to make, it returns
// false and copies nothing.
pub fn Substitutions.apply(self, text: Str, edit out: Text) -> Bool {
  if @is_empty() { return false }

  out.clear()
  var copied: Size = 0
  characters.each_unusual(text, @ascii, (start, end) => {
    replacement = @replacements.get(text[start..end]) else return
    out.add(text[copied..start])
    out.add(replacement)
    copied = end
  })

  if copied == 0 { return false }
  out.add(text[copied..])
  true
}

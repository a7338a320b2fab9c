// Works out how many segments a text message needs, and which characters force it into the wide
// encoding. This file has the planner itself, and each of its larger jobs has a file of its own.

pub module

part between_words
part changes
part cheapest
part choice
part load
part quick_path
part slow_path
part splitting
part proofs/between_words
part proofs/choice
part proofs/quick_path
part proofs/slow_path
part proofs/splitting

import unicode
import ./alphabet { Alphabet }
import ./characters
import ./counts
import ./culprits { Tally }
import ./cut_words
import ./cuts
import ./kept_parts { KeptParts }
import ./rates { Rate }
import ./rules { Rewording }
import ./settings
import ./substitutions { Substitutions }
import ./survey { Draft, Extent, Scan, Survey }
import ./units { Length }
import ./utf8
import ./word_breaks

pub type Settings = settings.Settings
pub type Capacity = settings.Capacity
pub type Encoding = units.Encoding
pub type BadSubstitution = substitutions.BadSubstitution

pub data BadCapacity { encoding: Encoding, capacity: Capacity }

BadCapacity is Shown {
  fn text(self) -> Text {
    claim never panics

    "the {@encoding} capacities have to be 1 <= multipart <= single, "
      + "but multipart is {@capacity.multipart} and single is {@capacity.single}"
  }
}

// A character that forces its message into the wide encoding, and the byte offset where it starts.
pub data WideCharacter { offset: Size, character: Str }

spec fn WideCharacter.is_whole_in(self, text: Str) -> Bool {
  utf8.starts_at(text, @offset)
    and @character == text[@offset..characters.character_end(text, @offset)]
}

// One carrier's settings, ready for use. Make it once, and use it for every message.
pub type Planner {
  // What it was made from. Only claims can read this, and it takes no memory.
  pub readonly given: ProofOnly<Settings>,
  alphabet: Alphabet,
  narrow: Capacity,
  wide: Capacity,
  rates: [Rate; 2],
  approved: Substitutions,
} where is_usable(narrow) and is_usable(wide)
  claim @alphabet.is_made_of(@given.alphabet, @given.double_cost)
  claim identical(@approved.alphabet, @alphabet) and @approved.given == @given
  claim @narrow == @given.narrow and @wide == @given.wide
  claim @rates[0].capacity == @narrow and @rates[1].capacity == @wide

// Each approved character's replacement.
pub spec fn Planner.approvals(self) -> rules.Approvals { @approved.approvals }

// A header can only take room away, so a larger `multipart` means that the two were swapped.
fn is_usable(capacity: Capacity) -> Bool { 1 <= capacity.multipart <= capacity.single }

pub fn Planner.new(given: Settings) -> Planner fails BadCapacity {
  claim succeeds
    == (1 <= given.narrow.multipart <= given.narrow.single
      and 1 <= given.wide.multipart <= given.wide.single)
  claim if succeeds { result.approvals().is_empty() }
  claim if succeeds { result.given == given }
  claim never panics

  if not is_usable(given.narrow) {
    fail BadCapacity { encoding: :narrow, capacity: given.narrow }
  }

  if not is_usable(given.wide) { fail BadCapacity { encoding: :wide, capacity: given.wide } }

  alphabet = Alphabet.new(given.alphabet, given.double_cost)
  Planner {
    given: proof_only(given),
    alphabet,
    narrow: given.narrow,
    wide: given.wide,
    rates: [Rate.of(given.narrow), Rate.of(given.wide)],
    approved: Substitutions.new(given, alphabet),
  }
}

// Lets `cheapest` replace one character, exactly as it's spelled here, with any text. So approving
// "ā" doesn't cover "Ā", an "a" with a combining macron, or an "ā" that has a further mark.
pub fn Planner.approve(edit self, character: Str, replacement: Str) fails BadSubstitution {
  claim @given == old @given
  claim succeeds
    == (unicode.grapheme_count(character) == 1
      and (not (old self).approvals().has(character)
        or (old self).approvals().get(character) == replacement))
  claim if fails { identical(self, old self) } else { @approvals().get(character) == replacement }
  claim every other: Text {
    other == character or @approvals().get(other) == (old self).approvals().get(other)
  }

  // Approving a narrow character never loses what making a message narrow saved.
  claim if rules.encoding(@given, character) is :narrow {
    every text: Text {
      @saving(text, []) >= (old self).saving_by(:made_narrow, text, [])
    }
  }

  claim never panics

  @approved.approve(character, replacement, @alphabet)
  proof if rules.encoding(@given, character) is :narrow {
    prove every text: Text {
      @saving(text, []) >= (old self).saving_by(:made_narrow, text, [])
    } by {
      narrow_approval_loses_no_saving(old self, self, character, text)
    }
  }
}

// Returns :narrow if every character of `text` is in the narrow alphabet.
pub fn Planner.encoding(self, text: Str) -> Encoding {
  claim result == rules.encoding(@given, text)
  claim never panics
  claim terminates

  proof rules.same_encoding(@given, @alphabet, text)
  units.measure(text, @alphabet).encoding
}

// Lists each place where `text` has a character that doesn't fit the narrow alphabet. A letter with
// a combining mark is listed whole.
pub fn Planner.wide_characters(self, text: Str) -> List<WideCharacter> {
  from text

  claim result.map(wide => Int(wide.offset)) == rules.wide_offsets(@given, text, 0)
  claim every wide in result { wide.is_whole_in(text) }
  claim never panics
  claim terminates

  var found = List<WideCharacter>()
  spec var visited = 0
  characters.each_unusual(text, @alphabet.ascii_outside, (start, end) => {
    invariant found.map(wide => Int(wide.offset)) + rules.wide_offsets(@given, text, visited)
      == rules.wide_offsets(@given, text, 0)
    invariant every wide in found { wide.is_whole_in(text) }

    character = text[start..end]
    proof rules.usual_run_is_narrow(@given, @alphabet, text, visited, start)
    proof rules.same_fit(@given, @alphabet, character)
    if not @alphabet.has_all(character) { found.push(WideCharacter { offset: start, character }) }
    spec visited = end
  })

  proof rules.usual_run_is_narrow(@given, @alphabet, text, visited, text.size)
  found
}

// Works out how many segments a text message needs, and which characters force it into the wide
// encoding.

pub module

part between_words
part changes
part choice
part kept_parts
part load
part quick_path
part slow_path
part splitting
part proofs/between_words
part proofs/kept_parts
part proofs/planner
part proofs/quick_path
part proofs/slow_path
part proofs/splitting

import unicode
import ./alphabet { Alphabet }
import ./characters
import ./counts
import ./culprits { Tally }
import ./cut_words
import ./cuts
import ./keeping { Kept }
import ./rates { Rate }
import ./rules { Rewording }
import ./settings
import ./substitutions { Substitutions }
import ./survey { Draft, Extent, Scan, Survey }
import ./units { Length }
import ./utf8
import ./word_breaks

pub type Settings = settings.Settings
pub type Capacity = settings.Capacity
pub type Encoding = units.Encoding
pub type BadSubstitution = substitutions.BadSubstitution

pub data BadCapacity { encoding: Encoding, capacity: Capacity }

BadCapacity is Shown {
  fn text(self) -> Text {
    claim never panics

    "the {@encoding} capacities have to be 1 <= multipart <= single, "
      + "but multipart is {@capacity.multipart} and single is {@capacity.single}"
  }
}

// A character that forces its message into the wide encoding, and the byte offset where it starts.
pub data WideCharacter { offset: Size, character: Str }

spec fn WideCharacter.is_whole_in(self, text: Str) -> Bool {
  utf8.starts_at(text, @offset)
    and @character == text[@offset..characters.character_end(text, @offset)]
}

// The text to send, what it takes, and how many segments fewer that is than the original.
pub data Wording { text: Text, cost: Cost, saved: Size }

// One carrier's settings, ready for use. Make it once, and use it for every message.
pub type Planner {
  // What it was made from. Only claims can read this, and it takes no memory.
  pub readonly given: ProofOnly<Settings>,
  alphabet: Alphabet,
  narrow: Capacity,
  wide: Capacity,
  rates: [Rate; 2],
  approved: Substitutions,
} where is_usable(narrow) and is_usable(wide)
  claim @alphabet.is_made_of(@given.alphabet, @given.double_cost)
  claim identical(@approved.alphabet, @alphabet) and @approved.given == @given
  claim @narrow == @given.narrow and @wide == @given.wide
  claim @rates[0].capacity == @narrow and @rates[1].capacity == @wide

// Each approved character's replacement.
pub spec fn Planner.approvals(self) -> rules.Approvals { @approved.approvals }

// A header can only take room away, so a larger `multipart` means that the two were swapped.
fn is_usable(capacity: Capacity) -> Bool { 1 <= capacity.multipart <= capacity.single }

pub fn Planner.new(given: Settings) -> Planner fails BadCapacity {
  claim succeeds
    == (1 <= given.narrow.multipart <= given.narrow.single
      and 1 <= given.wide.multipart <= given.wide.single)
  claim if succeeds { result.approvals().is_empty() }
  claim if succeeds { result.given == given }
  claim never panics

  if not is_usable(given.narrow) {
    fail BadCapacity { encoding: :narrow, capacity: given.narrow }
  }

  if not is_usable(given.wide) { fail BadCapacity { encoding: :wide, capacity: given.wide } }

  alphabet = Alphabet.new(given.alphabet, given.double_cost)
  Planner {
    given: proof_only(given),
    alphabet,
    narrow: given.narrow,
    wide: given.wide,
    rates: [Rate.of(given.narrow), Rate.of(given.wide)],
    approved: Substitutions.new(given, alphabet),
  }
}

// Lets `cheapest` replace one character, exactly as it's spelled here, with any text. So approving
// "ā" doesn't cover "Ā", an "a" with a combining macron, or an "ā" that has a further mark.
pub fn Planner.approve(edit self, character: Str, replacement: Str) fails BadSubstitution {
  claim @given == old @given
  claim succeeds
    == (unicode.grapheme_count(character) == 1
      and (not (old self).approvals().has(character)
        or (old self).approvals().get(character) == replacement))
  claim if fails { identical(self, old self) } else { @approvals().get(character) == replacement }
  claim every other: Text {
    other == character or @approvals().get(other) == (old self).approvals().get(other)
  }

  // Approving a narrow character never loses what making a message narrow saved.
  claim if rules.encoding(@given, character) is :narrow {
    every text: Text {
      @saving(text, []) >= (old self).saving_by(:made_narrow, text, [])
    }
  }

  claim never panics

  @approved.approve(character, replacement, @alphabet)
  proof if rules.encoding(@given, character) is :narrow {
    prove every text: Text {
      @saving(text, []) >= (old self).saving_by(:made_narrow, text, [])
    } by {
      narrow_approval_keeps_saving(old self, self, character, text)
    }
  }
}

// Returns :narrow if every character of `text` is in the narrow alphabet.
pub fn Planner.encoding(self, text: Str) -> Encoding {
  claim result == rules.encoding(@given, text)
  claim never panics
  claim terminates

  proof rules.same_encoding(@given, @alphabet, text)
  units.measure(text, @alphabet).encoding
}

// Lists each place where `text` has a character that doesn't fit the narrow alphabet. A letter with
// a combining mark is listed whole.
pub fn Planner.wide_characters(self, text: Str) -> List<WideCharacter> {
  from text

  claim result.map(wide => Int(wide.offset)) == rules.wide_offsets(@given, text, 0)
  claim every wide in result { wide.is_whole_in(text) }
  claim never panics
  claim terminates

  var found = List<WideCharacter>()
  spec var visited = 0
  characters.each_unusual(text, @alphabet.ascii_outside, (start, end) => {
    invariant found.map(wide => Int(wide.offset)) + rules.wide_offsets(@given, text, visited)
      == rules.wide_offsets(@given, text, 0)
    invariant every wide in found { wide.is_whole_in(text) }

    character = text[start..end]
    proof rules.usual_run_is_narrow(@given, @alphabet, text, visited, start)
    proof rules.same_fit(@given, @alphabet, character)
    if not @alphabet.has_all(character) { found.push(WideCharacter { offset: start, character }) }
    spec visited = end
  })

  proof rules.usual_run_is_narrow(@given, @alphabet, text, visited, text.size)
  found
}

// Returns whichever takes the fewest segments, of `text` as it's written, made narrow, made narrow
// and short, or made short. A tie goes to the first of those. README.md has the rule for each.
pub fn Planner.cheapest(self, text: Str) -> Wording fails CharacterTooLong {
  // Only approved characters change, and only if that saves a segment.
  claim if succeeds { result.text == @text_to_send(text, []) }
  claim if succeeds and result.saved == 0 { result.text == text }
  claim if succeeds and result.saved > 0 {
    result.text == @reworded(@choice(text, []), text, [])
      and @qualifies(@choice(text, []), text, [])
  }

  claim if succeeds and @approvals().is_empty() { result.text == text }

  // No message is changed into a blank one.
  claim if succeeds and rules.is_blank(result.text) { result.text == text }

  // The cost and the saving are what `cost` gives, and it refuses the same messages.
  claim if succeeds { @cost(result.text) never fails }
  claim if succeeds and @cost(result.text) returns cost { result.cost == cost }
  claim if @cost(text) returns cost {
    succeeds and result.saved == cost.segments - result.cost.segments
  }

  claim if @cost(text) fails { fails }

  // No rewording that qualifies takes fewer segments. No other mix of substitutions is tried.
  claim every rewording: Rewording {
    if succeeds
        and @qualifies(rewording, text, [])
        and @segment_count(@reworded(rewording, text, [])) is some(segments) {
      result.cost.segments <= segments
    }
  }

  claim if succeeds { @is_cheapest(text, result) } else { @segment_count(text) is none }
  claim never panics
  claim terminates

  if @approved.is_empty() {
    proof utf8.starts_on_a_boundary(text)  // So the first character starts at 0.
    proof substitutions.nothing_is_substituted(@approved.used_by(@choice(text, []), []), text, 0)
    return Wording { text, cost: @cost(text), saved: 0 }
  }

  if @quick_cheapest(text) is some(wording) { return wording }

  as_written = @cost(text)
  var rewritten = "", scratch = ""
  (cost, _) = @slow_cheapest(text, Kept.nothing(), as_written, edit rewritten, edit scratch)
  saved = as_written.segments - cost.segments
  if saved > 0 { Wording { text: rewritten, cost, saved } } else { Wording { text, cost, saved } }
}

// The substitutions that have been approved. All of the new text that the package writes is theirs.

part proofs/substitutions

import unicode
import ./blocks { ByteSet }
import ./character_map { CharacterMap }
import ./characters
import ./alphabet { Alphabet }
import ./kept_parts { KeptParts, Part }
import ./rules { Approvals, Permission, Rewording, substituted }
import ./settings { Settings }
import ./swaps { Swap, Swaps, slot_count }
import ./units
import ./utf8

pub type BadSubstitution = not_one_character(Text) | has_another_replacement(Text)

BadSubstitution is Shown {
  fn text(self) -> Text {
    claim never panics

    match self {
      :not_one_character(given) =>
        "a substitution replaces one character, and \"{given}\" isn't one"
      :has_another_replacement(character) => "\"{character}\" already has another replacement"
    }
  }
}

// The character that starts at this byte offset of the message as written, and what's sent in its
// place.
pub data Change { offset: Size, character: Str, replacement: Str }

pub spec fn Change.end(self) -> Int { @offset + @character.size }

// The last change is made first, so that it moves none of the others.
pub spec fn with_changes(text: [u8], changes: [Change]) -> [u8] {
  decreases changes.size

  last = changes.last() else return text
  if last.end() > text.size { return [] }
  with_changes(text[..last.offset], changes[..changes.size - 1])
    + last.replacement
    + text[last.end()..]
}

// The change is of a whole character that's in the text, is approved and isn't kept.
pub spec fn is_allowed(change: Change, allowed: Permission, text: Str) -> Bool {
  appears_at(text, change.character, change.offset)
    and change.end() == characters.character_end(text, change.offset)
    and allowed.approvals.get(change.character) == change.replacement
    and not kept_parts.is_kept(allowed.parts, change.offset, change.end())
}

// An approved replacement, and how it compares with its character.
type Replacement { text: Text, is_for_wide: Bool, saves_narrow_units: Bool, saves_wide_units: Bool }

fn Replacement.new(
  character: Str,
  text: Str,
  alphabet: Alphabet,
  given: ProofOnly<Settings>,
) -> Replacement {
  proved require alphabet.is_made_of(given.alphabet, given.double_cost)
  claim result.text == text
  claim every rewording: Rewording {
    result.is_made_by(rewording) == rules.makes(given, rewording, character, text)
  }

  claim never panics

  proof {
    rules.same_encoding(given, alphabet, character)
    rules.same_encoding(given, alphabet, text)
    rules.same_length(given, alphabet, :narrow, character, 0, character.size)
    rules.same_length(given, alphabet, :narrow, text, 0, text.size)
  }

  (before, after) = (units.measure(character, alphabet), units.measure(text, alphabet))
  are_narrow = before.encoding is :narrow and after.encoding is :narrow
  Replacement {
    text,
    is_for_wide: before.encoding is :wide,
    saves_narrow_units: are_narrow and after.units < before.units,
    saves_wide_units: wide_units(text) < wide_units(character),
  }
}

fn wide_units(text: Str) -> Int {
  text.char_list().sum(c => if Int(c) > 0xffff { 2 } else { 1 })
}

inline fn Replacement.is_made_by(self, rewording: Rewording) -> Bool {
  match rewording {
    :made_narrow => @is_for_wide
    :made_narrow_and_short => @is_for_wide or @saves_narrow_units
    :made_short => @saves_wide_units
  }
}

pub type Substitutions {
  pub readonly given: ProofOnly<Settings>,
  pub readonly approvals: ProofOnly<Approvals>,
  pub readonly alphabet: ProofOnly<Alphabet>,
  replacements: CharacterMap<Replacement>,
  // Whether a narrow character's replacement saves narrow units, and whether any saves wide ones.
  pub readonly saves_narrow_units: Bool = false,
  pub readonly saves_wide_units: Bool = false,
  // The first byte of each approved character that's all ASCII. The search stops at all the others.
  pub readonly ascii: ByteSet,
  // Those bytes, and the alphabet's notable ones.
  pub readonly notable: ByteSet,
  // The first substitutions that can be swaps, and the table of those that found a slot.
  candidates: List<Swap> = [],
  pub readonly swaps: Swaps = Swaps.new([]),
  // Whether one of those saves wide units, and whether one removes its character.
  pub readonly has_shorter_swap: Bool = false,
  pub readonly has_empty_swap: Bool = false,
}
  claim @alphabet.is_made_of(@given.alphabet, @given.double_cost)
  claim every character: Text {
    match @replacements.value_of(character) {
      some(replacement) => @approvals.get(character) == replacement.text
      none => not @approvals.has(character)
    }
  }
  claim every character: Text {
    if @replacements.value_of(character) is some(replacement) {
      every rewording: Rewording {
        replacement.is_made_by(rewording)
          == rules.makes(@given, rewording, character, replacement.text)
      }
    }
  }
  claim every character: Text {
    if @replacements.value_of(character) is some(replacement) {
      (@saves_narrow_units or not replacement.saves_narrow_units)
        and (@saves_wide_units or not replacement.saves_wide_units)
    }
  }
  claim @has_shorter_swap or every swap in @candidates {
    not rules.makes(@given, :made_short, swap.character, swap.replacement)
  }
  claim @has_empty_swap or every swap in @candidates { not swap.replacement.is_empty() }
  claim @replacements.values.size == @approvals.size()
  claim stops_at_all(@ascii, @approvals)
  claim every byte: Ascii {
    if @ascii.has(byte) { @notable.has(byte) }
  }
  claim @swaps.is_table_of(@candidates) and @candidates.size <= @approvals.size()
  claim every swap in @candidates {
    swap.is_simple() and @approvals.get(swap.character) == swap.replacement
  }
  claim if @candidates.size == @approvals.size() {
    every character: Text {
      if @approvals.has(character) {
        any swap in @candidates { swap.character == character }
      }
    }
  }
  claim every byte: Ascii {
    if @alphabet.notable.has(byte) { @notable.has(byte) }
  }
  claim every swap in @candidates { is_swappable(swap.character, swap.replacement, @alphabet) }

// A survey counts on a swap's character being wide and not joining its neighbors, and on each code
// point of the replacement being a character of one narrow unit.
pub spec fn is_swappable(character: [u8], replacement: [u8], alphabet: Alphabet) -> Bool {
  opaque

  characters.is_solitary(utf8.point_at(character, 0))
    and units.encoding_of(character, alphabet) is :wide
    and every c in utf8_chars(replacement) {
      0 <= c < 0x11_0000 and c != '\r' and characters.is_solitary(c) and alphabet.units(c) == 1
    }
}

spec fn stops_at_all(ascii: ByteSet, approvals: Approvals) -> Bool {
  every character: Text {
    if approvals.has(character) and (every byte in character.bytes { byte < 0x80 }) {
      character.size > 0 and ascii.has(character[0])
    }
  }
}

pub fn Substitutions.new(given: Settings, alphabet: Alphabet) -> Substitutions {
  proved require alphabet.is_made_of(given.alphabet, given.double_cost)
  claim result.approvals.is_empty() and identical(result.alphabet, alphabet)
  claim result.given == given

  Substitutions {
    given: proof_only(given),
    approvals: proof_only(SpecMap<Text, Text>()),
    alphabet: proof_only(alphabet),
    replacements: CharacterMap.new(),
    ascii: ByteSet.new(),
    notable: alphabet.notable,
  }
}

pub fn Substitutions.is_empty(self) -> Bool { @replacements.values.is_empty() }

// Every approved character is in the table of swaps.
pub spec fn Substitutions.has_only_swaps(self) -> Bool {
  @candidates.size == @approvals.size() and every swap in @candidates { @swaps.has(swap) }
}

pub inline fn Substitutions.are_all_swaps(self) -> Bool {
  claim if result { @has_only_swaps() }

  @swaps.placed.size == @replacements.values.size
}

pub inline fn Substitutions.has(self, character: Str) -> Bool {
  claim result == @approvals.has(character)
  claim never panics

  @replacements.get(character) is not none
}

// Every approval, with nothing kept.
pub spec fn Substitutions.all(self) -> Permission {
  Permission { approvals: @approvals, parts: [] }
}

// The approvals that a rewording uses, outside these parts.
pub spec fn Substitutions.used_by(self, rewording: Rewording, parts: [Part]) -> Permission {
  Permission { approvals: rules.used_by(@given, rewording, @approvals), parts }
}

// What a rewording puts in place of a character that runs from `start` up to `end` in its message.
inline fn Substitutions.replacement(
  self,
  rewording: Rewording,
  character: Str,
  kept: KeptParts,
  start: Size,
  end: Size,
) -> Str? {
  from self

  claim match @used_by(rewording, kept.parts).approvals.get(character) {
    some(replacement) if not kept_parts.is_kept(kept.parts, start, end) => result == replacement
    else => result is none
  }

  claim never panics

  replacement = try @replacements.get(character)
  if replacement.is_made_by(rewording) and not kept.has(start, end) {
    replacement.text
  } else {
    none
  }
}

pub fn Substitutions.approve(edit self, character: Str, replacement: Str, alphabet: Alphabet)
    fails BadSubstitution {
  proved require identical(@alphabet, alphabet)
  claim identical(@alphabet, alphabet) and @given == old @given
  claim succeeds
    == (unicode.grapheme_count(character) == 1
      and (not (old @approvals).has(character) or (old @approvals).get(character) == replacement))
  claim if fails { identical(self, old self) } else { @approvals.get(character) == replacement }
  claim every other: Text {
    other == character or @approvals.get(other) == (old @approvals).get(other)
  }

  claim never panics

  if unicode.grapheme_count(character) != 1 { fail :not_one_character(character) }
  if @replacements.get(character) is some(earlier) {
    if earlier.text != replacement { fail :has_another_replacement(character) }
    return
  }

  entry = Replacement.new(character, replacement, alphabet, @given)
  is_shorter = entry.saves_wide_units
  @saves_narrow_units |= entry.saves_narrow_units
  @saves_wide_units |= is_shorter
  @replacements.add(character, entry)
  @approvals = proof_only(@approvals.with_entry(character, replacement))
  if character.bytes.is_ascii() {
    @ascii.add(character[0])
    @notable.add(character[0])
  } else if @candidates.size < slot_count and can_swap(character, replacement, alphabet) {
    @candidates.push(Swap { character, replacement })
    @swaps = Swaps.new(@candidates)
    @has_shorter_swap |= is_shorter
    @has_empty_swap |= replacement.is_empty()
  }
}

fn can_swap(character: Str, replacement: Str, alphabet: Alphabet) -> Bool {
  claim if result {
    2 <= character.size <= 3
      and replacement.size <= character.size
      and Swap { character, replacement }.is_simple()
      and is_swappable(character, replacement, alphabet)
  }

  claim never panics

  if not 2 <= character.size <= 3 { return false }

  proof units.fits_as_decoded(character, 0, alphabet)
  prove character[0..] == character
  is_marked = characters.takes_marks(character[0]) and character[1] == characters.first_mark_byte
  (is_marked or utf8.size_at(character, 0) == character.size)
    and characters.is_solitary(utf8.code_point_at(character, 0))
    and not alphabet.has_all(character)
    and replacement.size <= character.size
    and replacement.char_list()
      .all(c => c != '\r' and characters.is_solitary(Int(c)) and alphabet.fit(Int(c)) is :single)
}

// Sets `out` to `text` with a rewording's substitutions made. If there's none to make, it returns
// false and copies nothing.
pub fn Substitutions.apply(
  self,
  rewording: Rewording,
  text: Str,
  kept: KeptParts,
  edit out: Text,
) -> Bool {
  spec used = @used_by(rewording, kept.parts)
  claim substituted(used, text, 0) == if result { out.bytes } else { text.bytes }
  claim never panics
  claim terminates

  if @is_empty() {
    proof nothing_is_substituted(used, text, 0)
    return false
  }

  out.clear()
  var copied: Size = 0
  spec var visited = 0
  proof search_stops_at_all(self, rewording, kept.parts)
  characters.each_unusual(text, @ascii, (start, end) => {
    invariant is_partly_applied(used, text, out, copied, visited)

    proof usual_run_is_unchanged(used, @ascii, text, out, copied, visited, start)
    proof character_is_applied(used, text, out, copied, start)
    spec visited = end
    replacement = @replacement(rewording, text[start..end], kept, start, end) else return
    out.add(text[copied..start])
    out.add(replacement)
    copied = end
  })

  proof usual_run_is_unchanged(used, @ascii, text, out, copied, visited, text.size)
  if copied == 0 { return false }
  out.add(text[copied..])
  true
}

// Lists the substitutions that `apply` makes.
pub fn Substitutions.changes(
  self,
  rewording: Rewording,
  text: Str,
  kept: KeptParts,
) -> List<Change> {
  from self, text

  spec used = @used_by(rewording, kept.parts)
  claim with_changes(text, result) == substituted(used, text, 0)
  claim result.map(change => Int(change.offset)) == rules.replaced_offsets(used, text, 0)
  claim every change in result { is_allowed(change, used, text) }
  claim every i in 1..result.size { result[i - 1].end() <= result[i].offset }
  claim never panics
  claim terminates

  // The latest change ends at `passed`.
  var changes = List<Change>()
  spec var passed = 0
  spec var visited = 0
  proof utf8.starts_on_a_boundary(text)
  proof search_stops_at_all(self, rewording, kept.parts)
  characters.each_unusual(text, @ascii, (start, end) => {
    invariant 0 <= passed <= text.size
      and is_partly_applied(
        used,
        text,
        with_changes(text.bytes[..passed], changes),
        passed,
        visited,
      )
    invariant changes.map(change => Int(change.offset))
        + rules.replaced_offsets(used, text, visited)
      == rules.replaced_offsets(used, text, 0)
    invariant every change in changes { change.end() <= passed and is_allowed(change, used, text) }
    invariant every i in 1..changes.size { changes[i - 1].end() <= changes[i].offset }

    spec before = with_changes(text.bytes[..passed], changes)
    proof usual_run_is_unchanged(used, @ascii, text, before, passed, visited, start)
    proof character_is_applied(used, text, before, passed, start)
    proof usual_run_has_no_change(used, @ascii, text, visited, start)
    spec visited = end
    replacement = @replacement(rewording, text[start..end], kept, start, end) else return
    change = Change { offset: start, character: text[start..end], replacement }
    proof change_is_made(text, changes, passed, change)
    changes.push(change)
    spec passed = end
  })

  spec before = with_changes(text.bytes[..passed], changes)
  proof usual_run_is_unchanged(used, @ascii, text, before, passed, visited, text.size)
  proof usual_run_has_no_change(used, @ascii, text, visited, text.size)
  proof rest_is_unchanged(text, changes, passed)
  changes
}

// Given what `apply` made of `text`, returns false if a replacement has joined a character beside
// it, or has let two join by being empty. That would change a character that wasn't approved.
pub fn Substitutions.stay_apart(
  self,
  rewording: Rewording,
  text: Str,
  kept: KeptParts,
  rewritten: Str,
) -> Bool {
  spec used = @used_by(rewording, kept.parts)
  proved require rewritten == substituted(used, text, 0)
  claim result == rules.stays_apart(used, text, 0, 0, 0)
  claim never panics
  claim terminates

  // The latest replacement ends at `edge`, and what it replaced ends at `passed`.
  var is_apart = true, edge: Size = 0, passed: Size = 0
  spec var visited = 0
  proof utf8.starts_on_a_boundary(text)
  proof utf8.starts_on_a_boundary(rewritten)
  characters.each_unusual(text, @ascii, (start, end) => {
    invariant rewritten.is_boundary(edge)
    invariant is_partly_applied(used, text, rewritten.bytes[..edge], passed, visited)
    invariant rules.stays_apart(used, text, 0, 0, 0)
      == (is_apart and rules.stays_apart(used, text, visited, edge, edge + visited - passed))

    spec before = rewritten.bytes[..edge]
    proof usual_run_is_unchanged(used, @ascii, text, before, passed, visited, start)
    proof usual_run_joins_nothing(used, @ascii, text, edge, passed, visited, start)
    proof character_is_applied(used, text, before, passed, start)
    proof piece_starts_on_a_boundary(used, text, before, passed, start)
    spec visited = end
    replacement = @replacement(rewording, text[start..end], kept, start, end) else return
    spec written = before + text[passed..start] + replacement
    proof piece_starts_on_a_boundary(used, text, written, end, end)
    prove rewritten.bytes[..written.size] == written
    at = edge + start - passed
    is_apart = is_apart
      and characters.parts_at(rewritten, edge, at)
      and characters.parts_at(rewritten, at, at + replacement.size)
    edge = at + replacement.size
    passed = end
  })

  proof usual_run_joins_nothing(used, @ascii, text, edge, passed, visited, text.size)
  is_apart
}

const blanks = ascii_set(" \n\r")

// Unlike `Str.is_blank`, this is false of a tab or a no-break space.
pub inline fn is_blank(text: Str) -> Bool {
  claim result == rules.is_blank(text)

  text.bytes.skip(0, blanks) == text.size
}

// Whether `text` would be blank with every approved substitution made.
pub inline fn Substitutions.leave_blank(self, text: Str) -> Bool {
  claim result == rules.is_blank(substituted(@all(), text, 0))
  claim never panics
  claim terminates

  // Most messages start with an ASCII letter that has no mark and no replacement.
  starts_visibly = text.size > 1
    and ' ' < text[0] < 0x80
    and text[1] < characters.first_mark_byte
    and not @ascii.has(text[0])
  not starts_visibly and @leave_each_blank(text)
}

// Goes a character at a time, and stops at the first that isn't left blank.
fn Substitutions.leave_each_blank(self, text: Str) -> Bool {
  claim result == rules.is_blank(substituted(@all(), text, 0))
  claim never panics
  claim terminates

  proof utf8.starts_on_a_boundary(text)
  var start: Size = 0
  while start < text.size {
    decreases text.size - start
    invariant text.is_boundary(start)
    invariant rules.is_blank(substituted(@all(), text, 0))
      == rules.is_blank(substituted(@all(), text, start))

    end = characters.end_of(text, start)
    character = text[start..end]
    written = if @replacements.get(character) is some(found) { found.text[..] } else { character }
    if not is_blank(written) { return false }
    start = end
  }

  true
}

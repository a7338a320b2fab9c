// Totals for a bulk notice.

part of smsplan

pub data Totals { narrow_messages: Size = 0, wide_messages: Size = 0, segments: Size = 0 }

pub fn Totals.messages(self) -> Int { @narrow_messages + @wide_messages }

fn Totals.add(edit self, cost: Cost) {
  match cost.encoding {
    :narrow => @narrow_messages += 1
    :wide => @wide_messages += 1
  }

  @segments += cost.segments
}

// A character that forces the wide encoding, how many messages have it as they're written, and how
// often it appears in them.
pub data Culprit { character: Text, messages: Size, occurrences: Size }

// `last_message` is the number of the latest message that was counted, so that none counts twice.
type Sightings { culprit: Culprit, last_message: Int }

// Add each personalized message in turn. None is kept, so a load can be of any size.
pub type Load {
  planner: Planner,
  pub readonly as_written: Totals = Totals {},
  // What's sent if each message is given its `cheapest` wording.
  pub readonly with_substitutions: Totals = Totals {},
  // How many messages that changes.
  pub readonly rewritten_messages: Size = 0,
  sightings: CharacterMap<Sightings>,
  scratch: Text = "",
}
  // Both totals are of the same messages, and each message that's changed saves a segment.
  claim @with_substitutions.narrow_messages + @with_substitutions.wide_messages
    == @as_written.narrow_messages + @as_written.wide_messages
  claim @with_substitutions.segments + @rewritten_messages <= @as_written.segments

// The load keeps its own copy of the planner, so approve substitutions first.
pub fn Load.new(take planner: Planner) -> Load { Load { planner, sightings: CharacterMap.new() } }

// A message that's refused isn't counted at all.
pub fn Load.add(edit self, text: Str) fails CharacterTooLong {
  claim if fails { identical(self, old self) }
  claim if succeeds {
    @as_written.segments == old @as_written.segments + @planner.cost(text).segments
  }

  claim if succeeds {
    @with_substitutions.segments
      == old @with_substitutions.segments + @planner.cheapest(text).cost.segments
  }

  as_written = @planner.cost(text)
  rewritten = @planner.rewrite(text, as_written, edit @scratch)

  @as_written.add(as_written)
  @with_substitutions.add(rewritten else as_written)
  if rewritten is not none { @rewritten_messages += 1 }
  if as_written.encoding is :wide {
    count_culprits(edit @sightings, @planner, text, @as_written.wide_messages)
  }
}

fn count_culprits(
  edit sightings: CharacterMap<Sightings>,
  planner: Planner,
  text: Str,
  message: Int,
) {
  planner.each_wide_character(text, (start, end) => {
    character = text[start..end]
    if edit sightings.get(character) is some(seen) {
      seen.culprit.occurrences += 1
      seen.culprit.messages += Int(seen.last_message != message)
      seen.last_message = message
    } else {
      culprit = Culprit { character, messages: 1, occurrences: 1 }
      sightings.add(character, Sightings { culprit, last_message: message })
    }
  })
}

// How many segments the approved substitutions save.
pub fn Load.saved(self) -> Int { @as_written.segments - @with_substitutions.segments }

// Lists the characters that forced the wide encoding, with those in the most messages first. Ties
// are in code point order.
pub fn Load.culprits(self) -> List<Culprit> {
  var culprits = @sightings.values.map(seen => seen.culprit)
  culprits.sort_by(culprit => (-culprit.messages, culprit.character[..]))
  culprits
}

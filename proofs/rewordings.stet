// What each rewording makes of a text that a survey accepts.

part of survey

proof fn swaps_make_narrow(
  approved: Substitutions,
  rewording: rules.Rewording,
  text: Str,
  start: Int,
) {
  require is_surveyable(approved, text), characters.is_simple_edge(text, start)
  require rewording is not :made_short
  decreases text.size - start
  claim rules.agree_on(approved.all(), approved.used_by(rewording, []), text, start)

  if start < text.size {
    end = characters.character_end(text, start)
    swap_is_a_character(approved, text, start)
    swaps_make_narrow(approved, rewording, text, end)
    if approved.swaps.swap_at(text, start) is some(swap) {
      substitutions.found_swap_is_approved(approved, text, start)
      rules.same_encoding(approved.given, approved.alphabet, swap.character)
      prove text[start..end] == swap.character
      prove rules.makes(approved.given, rewording, swap.character, swap.replacement)
    } else {
      only_swaps_are_approved(approved, text, start)
    }
  }
}

proof fn shorter_swap_saves_little(approved: Substitutions, swap: swaps.Swap) {
  require swap.is_simple(),
    substitutions.is_swappable(swap.character, swap.replacement, approved.alphabet)
  require rules.makes(approved.given, :made_short, swap.character, swap.replacement)

  spec saved =
    wide_units(swap.character, approved.alphabet) - wide_units(swap.replacement, approved.alphabet)
  claim 0 < 3 * saved <= 2 * swap.surplus()
  claim swap.replacement.is_empty() or swap.character[1] == first_mark_byte

  rules.same_length(
    approved.given,
    approved.alphabet,
    :wide,
    swap.character,
    0,
    swap.character.size,
  )
  rules.same_length(
    approved.given,
    approved.alphabet,
    :wide,
    swap.replacement,
    0,
    swap.replacement.size,
  )
  utf8.is_whole(swap.character, 0)
  if swap.character[1] == first_mark_byte { utf8.is_whole(swap.character, 1) }
  prove wide_units(swap.character, approved.alphabet)
    == 1 + Int(swap.character[1] == first_mark_byte)
}

spec fn may_save(approved: Substitutions, has_mark: Bool) -> Bool {
  approved.has_shorter_swap and (approved.has_empty_swap or has_mark)
}

// A stretch of text is `written`, or `swapped` with all of its swaps made, or `short` with just the
// shorter ones.
spec fn is_shortened(
  approved: Substitutions,
  has_mark: Bool,
  written: [u8],
  swapped: [u8],
  short: [u8],
  surplus: Int,
) -> Bool {
  opaque

  saved = wide_units(written, approved.alphabet) - wide_units(short, approved.alphabet)
  is_utf8(written)
    and is_utf8(short)
    and 0 <= 3 * saved <= 2 * surplus
    and (short == written or (saved > 0 and may_save(approved, has_mark)))
    and (short == swapped or units.encoding_of(short, approved.alphabet) is :wide)
}

// What the character that starts at `start` becomes when the text is made short.
spec fn shortened_at(approved: Substitutions, text: Str, start: Int) -> [u8] {
  require starts_at(text, start)

  end = characters.character_end(text, start)
  if approved.used_by(:made_short, []).approvals.get(text[start..end]) is some(replacement) {
    return replacement.bytes
  }

  text.bytes[start..end]
}

proof fn character_is_shortened(approved: Substitutions, text: Str, has_mark: Bool, start: Int) {
  require is_character_at(approved, text, start), has_mark or has_no_mark(text, text.size)

  spec end = characters.character_end(text, start)
  claim is_shortened(
    approved,
    has_mark,
    text.bytes[start..end],
    written_for(approved, text, start),
    shortened_at(approved, text, start),
    amount_in(:surplus, approved, text, start, end),
  )

  swap_is_a_character(approved, text, start)
  prove amount_in(:surplus, approved, text, start, end)
      == approved.swaps.surplus_at(text, start) by {
    character_adds_up(approved, text, start)
  }

  utf8_part(text, start, end)
  if approved.swaps.swap_at(text, start) is some(swap) {
    substitutions.found_swap_is_approved(approved, text, start)
    substitutions.found_swap_is_flagged(approved, text, start)
    prove text[start..end] == swap.character
    if rules.makes(approved.given, :made_short, swap.character, swap.replacement) {
      shorter_swap_saves_little(approved, swap)
      prove shortened_at(approved, text, start) == swap.replacement.bytes
    } else {
      prove shortened_at(approved, text, start) == swap.character.bytes
    }
  } else {
    only_swaps_are_approved(approved, text, start)
    prove shortened_at(approved, text, start) == text.bytes[start..end]
  }
}

proof fn rest_is_shortened(approved: Substitutions, text: Str, has_mark: Bool, start: Int) {
  require is_surveyable(approved, text), characters.is_simple_edge(text, start)
  require has_mark or has_no_mark(text, text.size)
  decreases text.size - start

  spec used = approved.used_by(:made_short, [])
  claim is_shortened(
    approved,
    has_mark,
    text.bytes[start..],
    substituted(approved.all(), text, start),
    substituted(used, text, start),
    amount_in(:surplus, approved, text, start, text.size),
  )

  if start < text.size {
    end = characters.character_end(text, start)
    character_is_substituted(approved, text, start)
    character_is_shortened(approved, text, has_mark, start)
    rest_is_shortened(approved, text, has_mark, end)
    (first, rest) = (shortened_at(approved, text, start), substituted(used, text, end))
    prove substituted(used, text, start) == first + rest
    prove text.bytes[start..] == text.bytes[start..end] + text.bytes[end..]
    units.parts_add_up(first, rest, :wide, approved.alphabet)
    units.parts_add_up(text.bytes[start..end], text.bytes[end..], :wide, approved.alphabet)
    utf8_join(first, rest)
    utf8_join(text.bytes[start..end], text.bytes[end..])
  }
}

proof fn rewordings_are_surveyed(approved: Substitutions, text: Str, has_mark: Bool) {
  require is_surveyable(approved, text), has_mark or has_no_mark(text, text.size)

  spec surplus = amount_before(:surplus, approved, text, text.size)
  claim stands_for_rewordings(
    approved,
    text,
    if may_save(approved, has_mark) { 2 * surplus / 3 } else { 0 },
  )

  utf8.starts_on_a_boundary(text)                     // So the first character starts at 0.
  swaps_make_narrow(approved, :made_narrow, text, 0)  // A makes every swap, and so does B.
  swaps_make_narrow(approved, :made_narrow_and_short, text, 0)
  rules.agreement_rewords_alike(approved.all(), approved.used_by(:made_narrow, []), text)

  // So B gives the same text as A.
  rules.agreement_rewords_alike(approved.all(), approved.used_by(:made_narrow_and_short, []), text)
  rest_is_shortened(approved, text, has_mark, 0)
}

// Each swap has a wide code point, so clean parts that have none keep no swap.
pub proof fn no_swap_is_kept(
  approved: Substitutions,
  rewording: rules.Rewording,
  text: Str,
  parts: [Part],
  start: Int,
) {
  require is_surveyable(approved, text), characters.is_simple_edge(text, start)
  require kept_parts.are_cut_cleanly(parts, text),
    not kept_parts.keeps_wide(parts, text, approved.alphabet)
  decreases text.size - start
  claim rules.agree_on(
    approved.used_by(rewording, parts),
    approved.used_by(rewording, []),
    text,
    start,
  )

  if start < text.size {
    end = characters.character_end(text, start)
    swap_is_a_character(approved, text, start)
    no_swap_is_kept(approved, rewording, text, parts, end)
    if approved.swaps.swap_at(text, start) is some(swap) {
      swap_is_not_kept(approved, text, parts, start, swap)
    } else {
      only_swaps_are_approved(approved, text, start)
    }
  }
}

proof fn swap_is_not_kept(
  approved: Substitutions,
  text: Str,
  parts: [Part],
  start: Int,
  swap: swaps.Swap,
) {
  require approved.swaps.swap_at(text, start) == swap
  require kept_parts.are_cut_cleanly(parts, text),
    not kept_parts.keeps_wide(parts, text, approved.alphabet)
  claim not kept_parts.is_kept(parts, start, start + swap.character.size)

  substitutions.found_swap_is_approved(approved, text, start)
  swaps.found_swap_has_bytes(approved.swaps, text, start)

  // Its bytes are kept all together or not at all.
  prove kept_parts.covers(parts, start) == kept_parts.covers(parts, start + 1)
  prove swap.character.size == 2
    or kept_parts.covers(parts, start + 1) == kept_parts.covers(parts, start + 2)
  prove every i in 0..swap.character.size {
    if units.is_wide_at(swap.character, i, approved.alphabet) {
      not kept_parts.covers(parts, start)
    }
  } by {
    utf8.part_has_same_point(text, swap.character, start, i)
  }
}

// Making a text short only makes shorter replacements, so keeping some can't make it shorter still.
proof fn rest_is_no_shorter(approved: Substitutions, text: Str, parts: [Part], start: Int) {
  decreases text.size - start

  spec kept = approved.used_by(:made_short, parts)
  spec unkept = approved.used_by(:made_short, [])
  claim wide_units(substituted(kept, text, start), approved.alphabet)
    >= wide_units(substituted(unkept, text, start), approved.alphabet)

  if starts_at(text, start) {
    (end, alphabet) = (characters.character_end(text, start), approved.alphabet)
    rest_is_no_shorter(approved, text, parts, end)
    rules.first_piece_is_text(unkept, text, start)
    (first, shorter) = (rules.piece_at(kept, text, start), rules.piece_at(unkept, text, start))
    prove wide_units(first, alphabet) >= wide_units(shorter, alphabet) by {
      if first != shorter {
        prove rules.makes(approved.given, :made_short, first, shorter)
        rules.same_length(approved.given, alphabet, :wide, first, 0, first.size)
        rules.same_length(approved.given, alphabet, :wide, shorter, 0, shorter.size)
      }
    }

    units.parts_add_up(first, substituted(kept, text, end), :wide, alphabet)
    units.parts_add_up(shorter, substituted(unkept, text, end), :wide, alphabet)
  }
}

pub proof fn keeping_is_no_shorter(
  approved: Substitutions,
  text: Str,
  parts: [Part],
  found: Survey,
) {
  require found.is_of(text, approved), found.as_written.encoding is :wide

  spec short = substituted(approved.used_by(:made_short, parts), text, 0)
  claim units.units_before(short, short.size, :wide, approved.alphabet) >= found.shortest().units

  rest_is_no_shorter(approved, text, parts, 0)
}

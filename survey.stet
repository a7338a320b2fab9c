// The quick way to measure a message, both as it's written and with its substitutions made.
//
// One pass of vector code deals with the basic ASCII and the swaps, and notes where the *others*
// are. Those are then taken one at a time. A survey gives up on a message with anything that could
// join its neighbor in an unforeseen way, or with an approved character that isn't a swap.

part proofs/draft, proofs/extents, proofs/others, proofs/rewordings, proofs/scan, proofs/surveyed

import masks
import ./alphabet { Alphabet }
import ./blocks { Block, Row, block_size }
import ./characters { first_mark_byte }
import ./cuts
import ./kept_parts { Part }
import ./packing
import ./rules { substituted }
import ./slot_counter { SlotCounter }
import ./substitutions { Substitutions }
import ./swaps { Slot, Window, stride }
import ./units { Encoding }
import ./utf8 { byte_at, starts_at }

const max_windows = 12

// A longer message isn't surveyed, so that the scratch space fits on the stack and is quick to
// clear.
pub const max_size = max_windows * stride

// A count of a surveyed message's bytes or code points.
pub type Count = Int where 0 <= it <= max_size

// No character has more than `overhang` units after its first.
pub data Extent { encoding: Encoding, units: Units, overhang: Overhang }

pub spec fn Extent.is_of(self, text: [u8], alphabet: Alphabet) -> Bool {
  is_utf8(text)
    and @encoding == units.encoding_of(text, alphabet)
    and @units == units.total(text, alphabet)
    and cuts.is_tame(text, @encoding, @overhang, alphabet)
}

// No byte takes more than two units.
pub type Units = Int where 0 <= it <= 2 * max_size
pub type Overhang = Int where 0 <= it <= 3

pub inline fn Extent.of_basic(size: Count) -> Extent {
  Extent { encoding: :narrow, units: size, overhang: 0 }
}

// Making any of the message's swaps saves at most `wide_saving` wide units.
pub data Survey { as_written: Extent, swapped: Extent, wide_saving: Count }

// No wording that's made short and is still wide has fewer units than this.
pub inline fn Survey.shortest(self) -> Extent {
  Extent { encoding: :wide, units: max(@as_written.units - @wide_saving, 0), overhang: 0 }
}

// The extents are those of the text and of its draft, which has just the approved changes.
pub spec fn Survey.is_of(self, text: Str, approved: Substitutions) -> Bool {
  swapped = substituted(approved.all(), text, 0)
  drafted(approved, text, text.size) == swapped
    and rules.stays_apart(approved.all(), text, 0, 0, 0)
    and @as_written.is_of(text, approved.alphabet)
    and @swapped.is_of(swapped, approved.alphabet)
    and stands_for_rewordings(approved, text, @wide_saving)
}

// Both narrow rewordings make all of the text's substitutions. Making it short saves no more than
// `wide_saving` wide units, and leaves it wide unless that makes them all too.
pub spec fn stands_for_rewordings(approved: Substitutions, text: Str, wide_saving: Int) -> Bool {
  opaque

  (all, alphabet) = (approved.all(), approved.alphabet)
  short = substituted(approved.used_by(:made_short, []), text, 0)
  rules.reword_alike(all, approved.used_by(:made_narrow, []), text)
    and rules.reword_alike(all, approved.used_by(:made_narrow_and_short, []), text)
    and (short == text.bytes or wide_saving > 0)
    and wide_units(short, alphabet) >= wide_units(text, alphabet) - wide_saving
    and (short == substituted(all, text, 0) or units.encoding_of(short, alphabet) is :wide)
}

spec fn wide_units(text: [u8], alphabet: Alphabet) -> Int {
  units.units_before(text, text.size, :wide, alphabet)
}

// What the vector pass finds in a text.
pub type Scan {
  pub readonly text: Str,
  code_points: Count = 0,
  has_mark: Bool = false,
  // The size once the swaps are made, with each code point of a replacement counted as one byte.
  swapped_size: Count = 0,
  pub readonly has_others: Bool = false,
  // For each window, the first byte of each code point that's neither basic ASCII nor in a swap.
  others: [u64; max_windows] = [0; max_windows],
} where text.size <= max_size
  claim every w in 0..max_windows {
    not has_bit(@others[w], stride) and not has_bit(@others[w], stride + 1)
  }

pub inline fn Scan.new(text: Str) -> Scan {
  require text.size <= max_size
  claim result.text == text and result.is_new()

  Scan { text }
}

// Calls `visit` with each window's number, and the window.
inline fn Scan.run(edit self, approved: Substitutions, visit: fn(Size, Window)) {
  proved require @is_new()
  claim @text == old @text and @is_done(approved)

  var code_points = 0, marks: u64 = 0, any_others: u64 = 0, previous_heads: u64 = 0
  var surpluses = [u8(0); block_size], i: Size = 0, start: Size = 0
  proof empty_row_adds_up(surpluses, block_size)
  proof swaps.found_swap_has_bytes(approved.swaps, @text, -1)
  while start < @text.size {
    invariant start == i * stride and 0 <= code_points <= block_size * i and i <= max_windows
    invariant code_points == amount_before(:code_points, approved, @text, start)
    invariant every k in 0..block_size { surpluses[k] <= 3 * i }
    invariant row_total(surpluses, block_size) == amount_before(:surplus, approved, @text, start)
    invariant marks != 0 or has_no_mark(@text, start)
    invariant has_bit(previous_heads, stride - 1) == (approved.swaps.size_at(@text, start - 1) > 0)
    invariant every w in 0..max_windows {
      not has_bit(@others[w], stride) and not has_bit(@others[w], stride + 1)
    }

    invariant previous_heads >> stride == 0
    invariant every w in 0..max_windows {
      if w < i { are_others_of(@others[w], approved, @text, w * stride) } else { @others[w] == 0 }
    }

    invariant any_others != 0 or every w in 0..max_windows { @others[w] == 0 }

    window = approved.swaps.window(@text, start)
    code_points += window.block.starts().count_ones()
    proof code_points_add_up(window, approved, @text, start)
    marks |= window.block.equal_to(first_mark_byte)
    proof marks_are_noticed(window, approved, @text, start)

    more = approved.swaps.surpluses_in(window)
    proof swaps.surpluses_are_found(approved.swaps, window, @text, start)
    proof surpluses_add_up(more, approved, @text, start, block_size)
    add_lanes(edit surpluses, more)

    others = others_in(window, previous_heads, approved)
    proof others_are_found(window, previous_heads, approved, @text, start)
    @others[i] = others
    any_others |= others

    visit(i, window)
    previous_heads = window.heads
    i += 1
    start += stride
  }

  proof amounts_fit(approved, @text, start)
  prove every w in 0..max_windows { are_others_of(@others[w], approved, @text, w * stride) } by {
    if w >= i { none_are_past_the_end(approved, @text, w * stride) }
  }

  @swapped_size = @text.size - sum_lanes(surpluses)
  @code_points = code_points
  @has_mark = marks != 0
  @has_others = any_others != 0
}

inline fn others_in(window: Window, previous_heads: u64, approved: Substitutions) -> u64 {
  window.block.unusual_starts(approved.notable) & ~swapped_starts(window.heads, previous_heads)
}

// The only code point in a swap after its first is a mark, which comes straight after its head.
inline fn swapped_starts(heads: u64, previous_heads: u64) -> u64 {
  claim if previous_heads >> stride == 0 {
    every k in 0..block_size {
      has_bit(result, k)
        == (has_bit(heads, k)
          or has_bit(heads, k - 1)
          or (k == 0 and has_bit(previous_heads, stride - 1)))
    }
  }

  heads | (heads <<% 1) | (previous_heads >> (stride - 1))
}

inline fn add_lanes(edit row: Row, more: Row) {
  proved require every k in 0..block_size { Int(row[k]) + more[k] <= 255 }
  claim every k in 0..block_size { row[k] == Int((old row)[k]) + more[k] }
  claim row_total(row, block_size) == row_total(old row, block_size) + row_total(more, block_size)

  for k in 0..block_size { row[k] +%= more[k] }
  proof rows_add_up(row, old row, more, block_size)
}

inline fn sum_lanes(row: Row) -> Int {
  claim result == row_total(row, block_size)

  var total = 0
  for k in 0..block_size { total += Int(row[k]) }

  total
}

const draft_lanes = (max_windows - 1) * block_size + packing.reach

type DraftLanes = [u8; draft_lanes]
type DraftBits = [u8; max_windows * 8]

// A message with its swaps made. Closing up the gaps can wait until it's known to be wanted.
pub type Draft {
  lanes: DraftLanes = [0; draft_lanes],
  // A bit for each lane.
  selected: DraftBits = [0; max_windows * 8],
  windows: Size = 0,
  size: Count = 0,
}

pub inline fn Draft.new() -> Draft { Draft {} }

// Scans the text, and makes its swaps in `draft`.
pub inline fn Scan.draft(edit self, approved: Substitutions, edit draft: Draft) {
  proved require @is_new()
  claim @text == old @text and @is_done(approved)
  claim draft.holds(drafted(approved, @text, @text.size))
  claim never panics
  claim terminates

  spec text = @text
  proof nothing_is_carried_in(approved, text)
  var size = 0, windows: Size = 0, carried: u64 = 0
  @run(approved, (i, window) => {
    invariant windows <= max_windows and 0 <= size <= windows * block_size
    invariant is_carry(carried, approved, text, windows * stride)
    invariant draft.bytes_before(windows)
      == drafted(approved, text, owned_from(approved, text, windows * stride))
    invariant size == draft.bytes_before(windows).size

    block = Block {
      ..window.block,
      lanes: approved.swaps.swapped(window),
      live: owned_lanes(window, carried),
    }

    selected = block.other_than(swaps.gap)
    proof window_is_drafted(
      window,
      carried,
      block.lanes,
      selected,
      approved,
      text,
      windows * stride,
    )
    carried = window.tails >> stride
    draft.put(i, block.lanes, selected)
    size += selected.count_ones()
    windows = i + 1
  })

  proof draft_ends(approved, text, owned_from(approved, text, windows * stride))
  draft.windows = windows
  draft.size = size
}

// A swap's last bytes belong to the window that has its head.
inline fn owned_lanes(window: Window, carried: u64) -> u64 {
  (window.block.live | window.tails) & ~carried
}

inline fn Draft.put(edit self, window: Size, lanes: Row, selected: u64) {
  require window < max_windows
  claim @bytes_before(window + 1)
    == (old self).bytes_before(window) + packing.selected_lanes(lanes, 0, selected, block_size)

  for k in 0..block_size { @lanes[window * block_size + k] = lanes[k] }
  @selected.store_le64(window * 8, selected)
  proof {
    earlier_windows_stay(@lanes, @selected, old @lanes, old @selected, window)
    packing.same_lanes_are_selected(@lanes, window * block_size, lanes, 0, selected, block_size)
  }
}

pub inline fn Draft.text(self) -> Text {
  spec whole = @bytes()
  proved require @holds(whole) and is_utf8(whole)
  claim result == whole
  claim never panics

  var bytes = List.filled(@size + packing.reach, u8(0)), size: Size = 0
  for i in 0..@windows {
    invariant bytes[..size] == @bytes_before(i)

    proof window_is_packed(@lanes, @selected, i)
    proof windows_add_bytes(@lanes, @selected, i + 1, @windows)
    lanes = @lanes[i * block_size..i * block_size + packing.reach]
    size += packing.pack(lanes, @selected[i * 8..i * 8 + 8], edit bytes[size..size + packing.reach])
  }

  bytes.truncate(@size)
  bytes.into_text() else panic("a swap replaces a whole character with text")
}

// Scans the text, and returns how often each slot's swap appears, or none if that may be over 255.
pub inline fn Scan.count(edit self, approved: Substitutions, favorite: Slot) -> Row? {
  proved require @is_new()
  claim @text == old @text and @is_done(approved)
  claim never panics

  var counter = SlotCounter.new(favorite)
  @run(approved, (_, window) => counter.add(window))

  // Every swap has a continuation byte.
  if @text.size - @code_points <= 255 { counter.finish() } else { none }
}

// The survey of a message that has swaps, and otherwise only basic ASCII.
pub inline fn Scan.simple_survey(self, approved: Substitutions) -> Survey {
  proved require @is_done(approved) and not @has_others
  proved require not units.is_all_basic(@text, approved.notable)
  claim result.is_of(@text, approved)
  claim never panics

  proof {
    no_others_add_up(self, approved)
    simple_text_has_swaps(self, approved)
    written_is_measured(Others {}, approved, @text, @has_mark)
    swapped_is_measured(Others {}, approved, @text)
  }

  Survey {
    as_written: Extent { encoding: :wide, units: @code_points, overhang: Int(@has_mark) },
    swapped: Extent.of_basic(@swapped_size),
    wide_saving: @wide_saving(approved),
  }
}

// Returns none if the message has to be taken a character at a time.
pub inline fn Scan.survey(self, alphabet: Alphabet, approved: Substitutions) -> Survey? {
  proved require @is_done(approved) and identical(approved.alphabet, alphabet)
  claim if result is some(found) {
    found.is_of(@text, approved) and is_surveyable(approved, @text)
  }

  claim never panics
  claim terminates

  others = try @total_others(alphabet, approved)
  proof written_is_measured(others, approved, @text, @has_mark)
  proof swapped_is_measured(others, approved, @text)

  // Every swap's character is wide, and has a continuation byte.
  has_swaps = @text.size - @code_points > others.continuations
  Survey {
    as_written: others.extent(@code_points, has_swaps, @has_mark),
    swapped: others.extent(@swapped_size - others.continuations, false, false),
    wide_saving: @wide_saving(approved),
  }
}

// Surveys a message, without making its swaps or counting them.
pub inline fn of(text: Str, alphabet: Alphabet, approved: Substitutions) -> Survey? {
  proved require identical(approved.alphabet, alphabet)
  claim if result is some(found) {
    found.is_of(text, approved) and is_surveyable(approved, text)
  }

  claim never panics
  claim terminates

  if text.size > max_size { return none }

  var scan = Scan.new(text)
  scan.run(approved, (_, _) => {})
  scan.survey(alphabet, approved)
}

// A swap only saves wide units by removing its character, or by replacing a letter and its mark.
// Then it saves at most 1 for a surplus of 2, or 2 for a surplus of 3.
inline fn Scan.wide_saving(self, approved: Substitutions) -> Count {
  proved require @is_done(approved) and is_surveyable(approved, @text)
  claim stands_for_rewordings(approved, @text, result)
  claim never panics

  proof rewordings_are_surveyed(approved, @text, @has_mark)
  may_save = approved.has_shorter_swap and (approved.has_empty_swap | @has_mark)
  if may_save { 2 * (@text.size - @swapped_size) / 3 } else { 0 }
}

inline fn Scan.total_others(self, alphabet: Alphabet, approved: Substitutions) -> Others? {
  proved require @is_done(approved) and identical(approved.alphabet, alphabet)
  claim if result is some(all) { all.are_those_before(approved, @text, @text.size) }
  claim never panics
  claim terminates

  var others = Others {}, is_simple = true
  spec var counted = 0
  @each_other(at => {
    invariant if is_simple { others.are_those_before(approved, @text, counted) }

    proof noted_is_other(self, approved, at)
    proof if is_simple { none_are_skipped(self, others, approved, counted, at) }
    proof utf8.is_decoded(@text, at)
    proof other_is_no_swap(approved, @text, at)
    spec earlier = others
    is_simple = is_simple and others.add(@text, at, alphabet, approved)
    proof if is_simple { other_is_added(earlier, others, approved, @text, at) }
    spec counted = at + 1
  })

  if not is_simple { return none }

  proof if counted > 0 { noted_is_other(self, approved, counted - 1) }
  proof none_are_skipped(self, others, approved, counted, @text.size)
  others
}

// What the others add up to.
type Others {
  is_wide: Bool = false,
  has_mark: Bool = false,
  has_return: Bool = false,
  continuations: Int = 0,
  narrow_doubles: Int = 0,
  wide_doubles: Int = 0,
}

// Measures a text that has these others. The two Bools say what the rest of it has.
inline fn Others.extent(self, code_points: Int, is_wide: Bool, has_mark: Bool) -> Extent {
  encoding: Encoding = if @is_wide | is_wide { :wide } else { :narrow }
  doubles = if encoding is :wide { @wide_doubles } else { @narrow_doubles }

  // The longest character is CR LF, if each of the two costs double.
  overhang = Int((doubles > 0) | @has_mark | has_mark) + 2 * Int(@has_return)
  Extent { encoding, units: code_points + doubles, overhang }
}

// Calls `visit` with each wide character that isn't a swap. The survey has to have succeeded.
pub inline fn Scan.each_wide_other(
  self,
  alphabet: Alphabet,
  approved: Substitutions,
  visit: fn(Str),
) {
  proved require @is_done(approved) and characters.is_simple(@text)

  @each_other(at => {
    proof utf8.is_whole(@text, at)
    prove characters.is_simple_at(@text, at)
    if alphabet.fit(utf8.code_point_at(@text, at)) is :outside {
      visit(@text[at - Int(@text[at] == first_mark_byte)..at + utf8.size_at(@text, at)])
    }
  })
}

// Calls `visit` with the offset of each code point among the others.
inline fn Scan.each_other(self, visit: fn(Size)) {
  var windows = @windows_with_others()
  spec var next_window = 0
  spec var visited = 0
  while windows != 0 {
    invariant 0 <= next_window <= max_windows and 0 <= visited <= next_window * stride
    invariant every w in 0..64 {
      has_bit(windows, w) == (next_window <= w < max_windows and @others[w] != 0)
    }

    invariant @has_gap(visited, next_window * stride)

    i = masks.first_set_bit(windows)
    prove has_bit(windows, i)
    proof empty_windows_are_skipped(self, visited, next_window, i)

    var lanes = @others[i]
    spec var next_lane = 0
    while lanes != 0 {
      invariant 0 <= next_lane <= stride and 0 <= visited <= i * stride + next_lane
      invariant every k in 0..64 {
        has_bit(lanes, k) == (k >= next_lane and has_bit(@others[i], k))
      }

      invariant @has_gap(visited, i * stride + next_lane)

      lane = masks.first_set_bit(lanes)
      prove has_bit(lanes, lane) and lane < stride
      proof empty_lanes_are_skipped(self, visited, i, next_lane, lane)
      prove @is_noted(i * stride + lane)
      visit(i * stride + lane)
      lanes = masks.clear_first_set_bit(lanes)
      spec visited = i * stride + lane + 1
      spec next_lane = lane + 1
    }

    proof empty_lanes_are_skipped(self, visited, i, next_lane, stride)
    windows = masks.clear_first_set_bit(windows)
    spec next_window = i + 1
  }

  proof empty_windows_are_skipped(self, visited, next_window, max_windows)
}

inline fn Scan.windows_with_others(self) -> u64 {
  claim every w in 0..64 { has_bit(result, w) == (w < max_windows and @others[w] != 0) }

  var windows: u64 = 0
  for i in 0..max_windows {
    invariant every w in 0..64 { has_bit(windows, w) == (w < i and @others[w] != 0) }

    windows |= u64(@others[i] != 0) << i
  }

  windows
}

// Counts the code point at `at`, or returns false if a survey can't deal with it.
inline fn Others.add(
  edit self,
  text: Str,
  at: Size,
  alphabet: Alphabet,
  approved: Substitutions,
) -> Bool {
  code_point = utf8.code_point_at(text, at)
  size = utf8.size_at(text, at)
  fit = alphabet.fit(code_point)
  var start = at
  if size == 1 {
    if approved.ascii.has(text[at]) or fit is :outside { return false }
    @has_return |= text[at] == '\r'
  } else if text[at] == first_mark_byte {
    if at == 0 or not characters.takes_marks(text[at - 1]) or fit is not :outside { return false }
    start -= 1
    @has_mark = true
  } else if not characters.is_solitary(code_point) {
    return false
  }

  @is_wide |= fit is :outside
  @continuations += size - 1
  @narrow_doubles += Int(fit is :double)
  @wide_doubles += Int(size == 4)
  approved.are_all_swaps() or not approved.has(text[start..at + size])
}

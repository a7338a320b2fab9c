// The quick way to measure a message, both as it's written and with its substitutions made.
//
// One pass of vector code deals with the plain ASCII and the swaps, and notes where the *others*
// are. Those are then taken one at a time. A survey gives up on a message with anything that could
// join its neighbor in an unforeseen way, or with an approved character that isn't a swap.

import ./alphabet { Alphabet }
import ./blocks { Block, Row, block_size }
import ./characters { first_mark_byte }
import ./packing
import ./substitutions { Substitutions }
import ./slot_counter { SlotCounter }
import ./swaps { Slot, Window, stride }
import ./units { Encoding }
import ./utf8

const max_windows = 12

// A longer message isn't surveyed, so that the scratch space fits on the stack and is quick to
// clear.
pub const max_size = max_windows * stride

// No character has more than `overhang` units after its first.
pub data Extent { encoding: Encoding, units: Int, overhang: Int }

pub data Survey { as_written: Extent, swapped: Extent }

// What the vector pass finds.
pub type Scan {
  // How many of the swaps' bytes don't start a code point.
  continuations: Int = 0,
  // Whether a swap is a letter with a mark.
  has_mark: Bool = false,
  // The size in bytes once the swaps are made.
  swapped_size: Int = 0,
  has_others: Bool = false,
  // For each window, the bytes that are neither plain ASCII nor part of a swap.
  others: [u64; max_windows] = [0; max_windows],
}

pub inline fn Scan.new() -> Scan { Scan {} }

// Calls `visit` with each window's number, the window, and the lanes that belong to it.
inline fn Scan.run(edit self, text: Str, approved: Substitutions, visit: fn(Size, Window, u64)) {
  require text.size <= max_size

  var continuations = 0, any_marked: u64 = 0, any_others: u64 = 0

  // The lanes that belong to a swap from the previous window.
  var carried: u64 = 0
  var i: Size = 0
  while i * stride < text.size {
    window = approved.swaps.window(text.bytes, i * stride)
    marked = window.heads & ~window.block.non_ascii()
    any_marked |= marked
    continuations += (window.tails & ~(marked <<% 1)).count_ones()

    others = window.block.unusual(approved.notable) & ~(window.heads | window.tails | carried)
    @others[i] = others
    any_others |= others

    visit(i, window, (window.block.live | window.tails) & ~carried)
    carried = window.tails >> stride
    i += 1
  }

  @continuations = continuations
  @has_mark = any_marked != 0
  @has_others = any_others != 0
}

// A message with its swaps made. Closing up the gaps can wait until it's known to be wanted.
pub type Draft {
  rows: [Row; max_windows] = [[0; block_size]; max_windows],
  kept: [u64; max_windows] = [0; max_windows],
  windows: Size = 0,
  size: Size = 0,
}

pub inline fn Draft.new() -> Draft { Draft {} }

pub inline fn Scan.draft(edit self, text: Str, approved: Substitutions, edit draft: Draft) {
  require text.size <= max_size

  var size = 0, windows: Size = 0
  @run(text, approved, (i, window, owned) => {
    block = Block { ..window.block, lanes: approved.swaps.swapped(window), live: owned }
    kept = block.other_than(swaps.gap)
    for k in 0..block_size { draft.rows[i][k] = block.lanes[k] }
    draft.kept[i] = kept
    size += kept.count_ones()
    windows = i + 1
  })

  draft.windows = windows
  draft.size = size
  @swapped_size = size
}

pub inline fn Draft.text(self) -> Text {
  var bytes = List.filled(@size + packing.reach, u8(0)), size: Size = 0
  for i, kept in @kept[..@windows] {
    size += packing.pack(@rows[i], kept, edit bytes[size..size + packing.reach])
  }

  bytes.truncate(@size)
  bytes.into_text() else panic("a swap replaces a whole character with ASCII")
}

// Returns how often each slot's swap appears, or none if a byte may be too small to say.
pub inline fn Scan.count(edit self, text: Str, approved: Substitutions, favorite: Slot) -> Row? {
  require text.size <= max_size

  var counter = SlotCounter.new(favorite), removed = [u8(0); block_size]
  @run(text, approved, (_, window, _) => {
    counter.add(window)
    more = approved.swaps.removed(window)
    for k in 0..block_size { removed[k] +%= more[k] }
  })

  var all_removed = 0
  for k in 0..block_size { all_removed += Int(removed[k]) }
  @swapped_size = text.size - all_removed
  if @continuations <= 255 { counter.finish() } else { none }
}

// Returns none if the message has to be taken a character at a time.
pub inline fn Scan.survey(self, text: Str, alphabet: Alphabet, approved: Substitutions) -> Survey? {
  others = if @has_others { try @measure_others(text, alphabet, approved) } else { Others {} }

  // Every swap's character is wide, and has a continuation byte.
  as_written = others.extent(text.size - @continuations, @continuations > 0, @has_mark)
  Survey { as_written, swapped: others.extent(@swapped_size, false, false) }
}

// What the others add up to.
type Others {
  is_wide: Bool = false,
  has_mark: Bool = false,
  has_return: Bool = false,
  continuations: Int = 0,
  narrow_doubles: Int = 0,
  wide_doubles: Int = 0,
}

// Measures a text that has these others. In `size`, each of their bytes counts, and each other code
// point. The two Bools say what the rest of the text has.
inline fn Others.extent(self, size: Int, is_wide: Bool, has_mark: Bool) -> Extent {
  encoding: Encoding = if @is_wide | is_wide { :wide } else { :narrow }
  doubles = if encoding is :wide { @wide_doubles } else { @narrow_doubles }

  // The longest character is CR LF, if each of the two costs double.
  overhang = Int((doubles > 0) | @has_mark | has_mark) + 2 * Int(@has_return)
  Extent { encoding, units: size - @continuations + doubles, overhang }
}

fn Scan.measure_others(self, text: Str, alphabet: Alphabet, approved: Substitutions) -> Others? {
  var others = Others {}, is_simple = true
  @each_other(text, at => { is_simple &= others.add(text, at, alphabet, approved) })
  if is_simple { others } else { none }
}

// Calls `visit` with each wide character that isn't a swap. The survey has to have succeeded.
pub inline fn Scan.each_wide_other(self, text: Str, alphabet: Alphabet, visit: fn(Str)) {
  @each_other(text, at => {
    if alphabet.fit(utf8.code_point_at(text, at)) is :outside {
      visit(text[at - Int(text[at] == first_mark_byte)..at + utf8.size_at(text, at)])
    }
  })
}

// Calls `visit` with the offset of each code point among the others.
inline fn Scan.each_other(self, text: Str, visit: fn(Size)) {
  var windows: u64 = 0
  for i in 0..max_windows { windows |= u64(@others[i] != 0) << i }
  blocks.each_bit(windows, i => {
    blocks.each_bit(@others[i], lane => {
      if text.is_boundary(i * stride + lane) { visit(i * stride + lane) }
    })
  })
}

// Counts the code point at `at`, or returns false if a survey can't deal with it.
inline fn Others.add(
  edit self,
  text: Str,
  at: Size,
  alphabet: Alphabet,
  approved: Substitutions,
) -> Bool {
  code_point = utf8.code_point_at(text, at)
  size = utf8.size_at(text, at)
  fit = alphabet.fit(code_point)
  var start = at
  if size == 1 {
    if approved.ascii.has(text[at]) or fit is :outside { return false }
    @has_return |= text[at] == '\r'
  } else if text[at] == first_mark_byte {
    if at == 0 or not characters.takes_marks(text[at - 1]) or fit is not :outside { return false }
    start -= 1
    @has_mark = true
  } else if not characters.is_solitary(code_point) {
    return false
  }

  @is_wide |= fit is :outside
  @continuations += size - 1
  @narrow_doubles += Int(fit is :double)
  @wide_doubles += Int(size == 4)
  not approved.has(text[start..at + size])
}

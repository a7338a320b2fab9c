// Each of the others is visited once, and added to the totals.

part of survey

spec fn Scan.is_noted(self, at: Int) -> Bool {
  0 <= at < max_size and has_bit(@others[at / stride], at % stride)
}

// The scan has no other from `first` up to `end`, and `first` is 0 or comes straight after one.
spec fn Scan.has_gap(self, first: Int, end: Int) -> Bool {
  (first == 0 or @is_noted(first - 1)) and every at in first..end { not @is_noted(at) }
}

// If one of the others starts at `at`, a survey can deal with it.
spec fn is_accepted(approved: Substitutions, text: Str, at: Int) -> Bool {
  is_mark = byte_at(text, at) == first_mark_byte
  not is_other(approved, text, at)
    or (characters.is_simple_at(text, at)
      and (text[at] >= 0x80 or not approved.ascii.has(text[at]))
      and (not is_mark or units.is_wide_at(text, at, approved.alphabet))
      and not approved.approvals.has(
        text[at - Int(is_mark)..min(at + utf8_width(text[at]), text.size)]
      ))
}

spec fn Others.are_those_before(self, approved: Substitutions, text: Str, end: Int) -> Bool {
  @continuations == amount_before(:continuations, approved, text, end)
    and @narrow_doubles == amount_before(:narrow_doubles, approved, text, end)
    and @wide_doubles == amount_before(:wide_doubles, approved, text, end)
    and @is_wide == (amount_before(:wide, approved, text, end) > 0)
    and @has_mark == (amount_before(:marks, approved, text, end) > 0)
    and @has_return == (amount_before(:carriage_returns, approved, text, end) > 0)
    and every at in 0..end { is_accepted(approved, text, at) }
}

proof fn noted_is_other(scan: Scan, approved: Substitutions, at: Int) {
  require scan.is_done(approved)
  claim scan.is_noted(at) == is_other(approved, scan.text, at)
  claim scan.has_others or not scan.is_noted(at)
}

proof fn empty_lanes_are_skipped(scan: Scan, first: Int, window: Int, low: Int, high: Int) {
  require 0 <= window < max_windows, 0 <= low <= high <= stride
  require scan.has_gap(first, window * stride + low),
    every k in low..high { not has_bit(scan.others[window], k) }
  claim scan.has_gap(first, window * stride + high)
}

proof fn empty_windows_are_skipped(scan: Scan, first: Int, low: Int, high: Int) {
  require 0 <= low <= high <= max_windows
  require scan.has_gap(first, low * stride), every w in low..high { scan.others[w] == 0 }
  claim scan.has_gap(first, high * stride)
}

proof fn none_are_skipped(
  scan: Scan,
  others: Others,
  approved: Substitutions,
  first: Int,
  end: Int,
) {
  require scan.is_done(approved), 0 <= first <= end, scan.has_gap(first, end)
  require others.are_those_before(approved, scan.text, first)
  decreases end
  claim others.are_those_before(approved, scan.text, end)

  if first < end {
    none_are_skipped(scan, others, approved, first, end - 1)
    noted_is_other(scan, approved, end - 1)
  }
}

proof fn other_is_no_swap(approved: Substitutions, text: Str, at: Int) {
  require is_other(approved, text, at)

  spec start = at - Int(text[at] == first_mark_byte)
  spec end = at + utf8_width(text[at])
  claim utf8_whole(text, at) and text.is_boundary(end)
  claim if approved.has_only_swaps() and text.is_boundary(start) {
    not approved.approvals.has(text[start..end])
  }

  utf8.is_whole(text, at)
  if text.is_boundary(start) {
    substitutions.approved_swap_is_found(approved, text, start, end)
  }
}

proof fn other_is_added(
  earlier: Others,
  others: Others,
  approved: Substitutions,
  text: Str,
  at: Int,
) {
  require is_other(approved, text, at), earlier.are_those_before(approved, text, at)

  spec narrow_units = approved.alphabet.units(utf8.point_at(text, at))

  require is_accepted(approved, text, at)
  require others.continuations == earlier.continuations + utf8_width(text[at]) - 1
  require others.narrow_doubles == earlier.narrow_doubles + Int(narrow_units == 2)
  require others.wide_doubles == earlier.wide_doubles + Int(text[at] >= 0xf0)
  require others.is_wide == (earlier.is_wide or narrow_units == 0)
  require others.has_mark == (earlier.has_mark or text[at] == first_mark_byte)
  require others.has_return == (earlier.has_return or text[at] == '\r')

  claim others.are_those_before(approved, text, at + 1)
}

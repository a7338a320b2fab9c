// Times splitting a bulk send between words, and splitting it as usual.

import smsplan { Planner }
import ../demo/carrier
import ./stopwatch { time }
import ./workload

fn main() {
  var planner = Planner.new(carrier.gsm())
  for (character, replacement) in workload.approvals() { planner.approve(character, replacement) }

  notices = workload.notices(100_000, 1)
  cheapest = notices.map(notice => planner.cheapest(notice).text)
  compare("as written", planner, notices)
  compare("cheapest wordings", planner, cheapest)

  link = " Details: https://example.to/notices/2027/01/account?subscriber=0123456789"
  long = cheapest.map(notice => notice + link).filter(notice => planner.cost(notice).segments > 1)
  compare("long, with a link", planner, long)
  long_ascii = long.filter(notice => notice.is_ascii())
  compare("long, all ASCII", planner, long_ascii)
  compare("no word breaks", planner, long.map(notice => notice.replace(" ", "_")))

  // These have too little room to spare, so most are split a second time.
  for (opening, size) in [("a", 303), ("a", 765), ("ā", 135), ("ā", 460)] {
    full = long_ascii.map(notice => copy (opening + notice.repeat(5)).first_bytes(size))
    cost = planner.cost(full[0])
    compare("{cost.segments} full {cost.encoding} segments", planner, full)
  }
}

fn compare(title: Str, planner: Planner, notices: [Text]) {
  (usual, usual_segments) =
    time(notices.size, () => notices.sum(notice => planner.plan(notice).segments.size))
  (between, segments) = time(
    notices.size,
    () => notices.sum(notice => planner.plan_between_words(notice).segments.size),
  )
  if segments != usual_segments { panic("splitting between words cost a segment") }

  Console.print("{title}: {between} ns for each notice, against {usual} as usual")
}

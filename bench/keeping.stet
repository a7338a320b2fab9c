// Times the bulk send of sends.stet with each subscriber's name kept, and with nothing kept.

import smsplan { Load, Part, Planner }
import ../demo/carrier
import ./stopwatch { time }
import ./workload

fn main() {
  notices = workload.notices(100_000, 1)
  usual = workload.approvals()
  compare("the usual approvals", usual, notices)
  compare("English only", usual, notices.filter(notice => notice.is_ascii()))

  wide_names = notices.filter(notice => {
    name = workload.name_in(notice)
    not notice[name.start..name.end].is_ascii()
  })

  compare("wide names only", usual, wide_names)

  more: List<(Text, Text)> = [("\u{200b}", ""), ("~", "-"), ("[", "("), ("]", ")")]
  compare("more approvals", usual + more, notices)

  // Wording C often wins with this, and more often still if a name rules out the others.
  removing = usual[1..] + [("ʻ", "")]
  compare("ʻ removed", removing, notices)
  compare(
    "ʻ removed, ū approved, wide names only",
    removing + [("ū", "uu"), ("u\u{304}", "uu")],
    wide_names,
  )
  compare("nothing approved", [], notices)
}

fn compare(title: Str, approvals: [(Text, Text)], notices: [Text]) {
  var planner = Planner.new(carrier.gsm())
  for (character, replacement) in approvals { planner.approve(character, replacement) }
  names = notices.map(notice => workload.name_in(notice))

  (unkept, unkept_segments) = time(notices.size, () => send(planner, notices))
  (kept, kept_segments) = time(notices.size, () => send_keeping(planner, notices, names))
  Console.print(
    "{title}: {kept} ns for each notice, against {unkept} with nothing kept, at a price of {kept_segments - unkept_segments}"
  )
}

fn send(planner: Planner, notices: [Text]) -> Int {
  var load = Load.new(planner), segments = 0
  for notice in notices {
    load.add(notice)
    segments += planner.plan(planner.cheapest(notice).text).segments.size
  }

  if segments != load.with_substitutions.segments { panic("the total isn't what was sent") }
  segments
}

fn send_keeping(planner: Planner, notices: [Text], names: [Part]) -> Int {
  var load = Load.new(planner), segments = 0
  for i, notice in notices {
    load.add_keeping(notice, [names[i]])
    segments += planner.plan(planner.cheapest_keeping(notice, [names[i]]).text).segments.size
  }

  if segments != load.with_substitutions.segments { panic("the total isn't what was sent") }
  segments
}

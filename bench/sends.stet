// Times bulk sends of 100,000 notices. Each notice is added to the totals, given its cheapest
// wording and split. The argument is the number of sends.

import smsplan { Load, Planner }
import ../demo/carrier
import ./workload

fn main() {
  sends = Env.args().first()?.to_int() else 100
  var planner = Planner.new(carrier.gsm())
  for (character, replacement) in workload.approvals() { planner.approve(character, replacement) }
  notices = workload.notices(100_000, 1)

  start = Clock.monotonic()
  var report = ""
  for _ in 0..sends { report = send(planner, notices) }
  elapsed = Clock.monotonic() - start

  Console.print(report)
  Log.line("{elapsed.micros() * 1000 / (sends * notices.size)} ns for each notice")
}

fn send(planner: Planner, notices: [Text]) -> Text {
  var load = Load.new(planner), segments = 0, bytes = 0
  for notice in notices {
    load.add(notice)
    wording = planner.cheapest(notice)
    for segment in planner.plan(wording.text).segments {
      segments += 1
      bytes += segment.size
    }
  }

  culprits = load.culprits().map(culprit => {
    "{culprit.character} {culprit.messages}/{culprit.occurrences}"
  })

  "{segments} segments of {bytes} bytes, {load.saved()} saved\n{culprits.join(", ")}"
}

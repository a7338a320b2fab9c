const sends = 20

// Repeats a send of that many notices. Returns the nanoseconds for each notice in the fastest one,
// and the segments that `send` counted.
pub fn time<E>(notices: Size, send: fn() -> Int fails E) -> (Int, Int) fails E {
  var fastest = Int.max_value(), segments = 0
  for _ in 0..sends {
    start = Clock.monotonic()
    segments = send()
    fastest = min(fastest, (Clock.monotonic() - start).micros() * 1000 / notices)
  }

  (fastest, segments)
}

// Holds a call to a time limit.

import random

// What `yardstick` takes under `stet test --scripts`, on the machine that README.md was timed on.
const usual_yardstick = 200ms

// A slower or busier machine gets longer, in proportion, and a call gets five tries.
pub fn timed<Answer: Owned>(title: Str, limit: Duration, call: fn() -> Answer) -> Answer {
  for _ in 0..5 {
    started = Clock.monotonic()
    answer = call()
    elapsed = Clock.monotonic() - started
    allowed = if elapsed < limit {
      limit
    } else {
      max(limit, limit * yardstick().ms() / usual_yardstick.ms())
    }

    Console.print("{title}: {elapsed.ms()} ms, out of {allowed.ms()}")
    if elapsed < allowed { return answer }
  }

  panic("that took too long")
}

// Times a fixed job that shares no code with the package, but jumps around in memory as it does.
fn yardstick() -> Duration {
  started = Clock.monotonic()
  var rng = random.new(3), items = List.filled_by(10_000_000, at => at)
  rng.shuffle(edit items)
  if items.is_sorted() { panic("the shuffle did nothing") }
  Clock.monotonic() - started
}

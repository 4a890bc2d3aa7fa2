// What the benchmarks share: their dates, and how they measure time and memory.
import time { Date }
import unix

const start = Date { year: 2020, month: 1, day: 1 }

// Other work on the machine can slow any one try.
const tries = 3

pub fn day(number: Int) -> Date { start.plus_days(number) else panic("too many days") }

// What the work gave, and how long it took.
pub fn timed<T: Owned, E>(work: fn() -> T fails E) -> (T, Duration) fails E {
  began = Clock.monotonic()
  answer = work()
  (answer, Clock.monotonic() - began)
}

// Whether a job takes no more than so many times as long as its baseline, in any try. Both are
// timed here, so that a slow machine passes too.
pub fn keeps_up<E>(
  name: Str,
  max_slowdown: Int,
  baseline: fn() -> Duration fails E,
  job: fn() -> Duration fails E,
) -> Bool fails E {
  for _ in 0..tries {
    (usual, taken) = (baseline(), job())
    Console.print("{name}: {taken.ms()} ms, against {usual.ms()} ms")
    if taken <= usual * max_slowdown { return true }
  }

  Console.print("That's over {max_slowdown} times as long.")
  false
}

// The most memory that this program has held so far, in bytes.
pub fn peak_memory() -> Int {
  :ok(_, _, bytes) = Process.resource_usage() else panic("the memory can't be measured")
  bytes
}

// Measures the time and the memory that a built program takes.

import unix { Process }

const deadline = 20s

// Runs `count` steps and prints their time, or panics if they miss the deadline.
pub fn repeat<E>(job: Str, count: Int, step: fn(Int) fails E) fails E {
  start = Clock.monotonic()
  for number in 0..count {
    step(number)
    if Clock.monotonic() - start > deadline {
      panic("{job} only got through {number} blocks in {deadline}")
    }
  }

  Console.print("{job}: {(Clock.monotonic() - start).ms()} ms")
}

pub fn peak_memory() -> Int {
  :ok(_, _, peak) = Process.resource_usage() else panic("the peak memory can't be read")
  peak
}

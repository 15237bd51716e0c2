// Times totals of 100 million Poisson counts. The limit is the owner's, and is for four cores.
import hailstorm { Stream, Trial }

const counts = 100_000_000
const limit = 5s

// Tiny rates can lead to slow subnormal numbers. Both methods are slowest where they meet, at 30.
const rates = [0.0, 5e-324, 1e-105, 1e-17, 0.0001, 1.3, 10.0, 29.999, 30.0, 2500.0, 1e6]

fn is_quick(name: Str, count: pure fn(edit Trial) -> Int) -> Bool {
  start = Clock.monotonic()
  total = Stream.new(2027).total(counts, count)
  elapsed = Clock.monotonic() - start
  Console.print("Counts at {name} added up to {total}, in {elapsed.ms()} ms.")
  elapsed < limit
}

fn main() -> u8 {
  steady = rates.map(rate => is_quick("a rate of {rate}", (edit trial) => trial.poisson(rate)))

  // A rate that keeps changing sides costs the processor its guess at the method.
  mixed = is_quick("drawn rates", (edit trial) => trial.poisson(20.0 + 20.0 * trial.uniform()))
  if mixed and not steady.has(false) { return 0 }

  Log.line("a total took {limit} or more")
  1
}

// Times totals of 100 million Poisson counts. The limits are the owner's, and are for four cores.
import hailstorm { Stream, Trial }

const counts = 100_000_000
const limit = 5s
const most_over_neighbor = 1.2

// Tiny rates can lead to slow subnormal numbers, and so can 720, by its e^-rate. Both methods are
// slowest where they meet, at 30.
const rates = [0.0, 5e-324, 1e-105, 1e-17, 0.0001, 1.3, 10.0, 29.999, 30.0, 720.0, 2500.0, 1e6]

fn time(name: Str, count: pure fn(edit Trial) -> Int) -> Duration {
  start = Clock.monotonic()
  total = Stream.new(2027).total(counts, count)
  elapsed = Clock.monotonic() - start
  Console.print("Counts at {name} added up to {total}, in {elapsed.ms()} ms.")
  elapsed
}

fn time_steady(rate: F64) -> Duration {
  time("a rate of {rate}", (edit trial) => trial.poisson(rate))
}

fn time_drawn(rate: F64) -> Duration {
  time("rates near {rate}", (edit trial) => trial.poisson(rate * (0.01 * trial.normal()).exp()))
}

// Compares the best of three runs of each. They take turns, since a machine's speed drifts.
fn keeps_up(rate: F64, neighbor: F64, time_at: fn(F64) -> Duration) -> Bool {
  var best = F64.infinity(), neighbors_best = F64.infinity()
  for _ in 0..3 {
    best = min(best, time_at(rate).float_seconds())
    neighbors_best = min(neighbors_best, time_at(neighbor).float_seconds())
  }

  ratio = best / neighbors_best
  if ratio <= most_over_neighbor { return true }

  Log.line("a rate of {rate} took {ratio.to_fixed(2)} times as long as {neighbor}")
  false
}

fn main() -> u8 {
  var times = rates.map(time_steady)

  // A rate that keeps changing sides costs the processor its guess at the method.
  times.push(time("drawn rates", (edit trial) => trial.poisson(20.0 + 20.0 * trial.uniform())))
  are_quick = times.all(elapsed => elapsed < limit)
  if not are_quick { Log.line("a total took {limit} or more") }

  are_even = [
    keeps_up(720.0, 700.0, time_steady),
    keeps_up(740.0, 700.0, time_steady),
    keeps_up(730.0, 2500.0, time_drawn),
  ]

  if are_quick and not are_even.has(false) { 0 } else { 1 }
}

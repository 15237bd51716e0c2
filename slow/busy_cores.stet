// Checks that every kind of run keeps its cores busy, by dividing its CPU time by its real time.
import cores
import hailstorm { Stream, Trial }
import unix

type Kind = total | fold | summary

// A short run of slow trials is cut differently from a long one, and a short summary keeps its
// amounts. These give the trials, and the draws in each.
const shapes = [(512, 400_000), (4_000_000, 50)]

// The long summary has five passes. If one isn't shared, it keeps under three of four cores busy.
const least_share = 0.8

// Another program may take a core for a moment, but a run that isn't shared fails every time.
const tries = 3

fn amount(draws: Int, edit trial: Trial) -> Int {
  var sum = 0
  for _ in 0..draws { sum += trial.below(100) }
  sum
}

fn run(kind: Kind, count: Int, draws: Int) -> i128 {
  stream = Stream.new(2027)
  match kind {
    :total => stream.total(count, (edit trial) => amount(draws, edit trial))
    :fold => stream.fold(
      count,
      0,
      (edit sum, edit trial) => { sum += amount(draws, edit trial) },
      (edit sum, take later) => { sum += later },
    )
    :summary => {
      // With this many periods and worst trials, nearly every part has to run again for each.
      periods = List.filled_by(min(count, 4000), k => k + 1)
      stream.summarize(count, (edit trial) => 10 * amount(draws, edit trial), periods, 20_000).total
    }
  }
}

fn cpu_seconds() -> F64 {
  :ok(user, system, _) =
    unix.Process.resource_usage() else panic("a process can read its own usage")
  F64(user + system) / 1e6
}

fn uses_its_cores(kind: Kind, count: Int, draws: Int) -> Bool {
  for _ in 0..tries {
    (start, start_cpu) = (Clock.monotonic(), cpu_seconds())
    answer = run(kind, count, draws)
    busy = (cpu_seconds() - start_cpu) / (Clock.monotonic() - start).float_seconds()
    Console.print("A {kind.name} of {count} trials gave {answer}, on {busy.to_fixed(1)} cores.")
    if busy >= least_share * F64(cores.count()) { return true }
  }

  false
}

fn main() -> u8 {
  if cores.count() < 2 {
    Log.line("this check needs at least two cores")
    return 1
  }

  for kind in Kind.all {
    for (count, draws) in shapes {
      if not uses_its_cores(kind, count, draws) {
        Log.line("a {kind.name} of {count} trials doesn't keep {cores.count()} cores busy")
        return 1
      }
    }
  }

  0
}

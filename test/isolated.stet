// Checks that a total is the same in the places where a run has just one core. test/cores.sh runs
// this again with other numbers of cores allowed.
import cores
import hailstorm { Stream }
import tasks

// The figure is the owner's.
const expected = 4_953_764

fn small_total() -> i128 {
  Stream.new(2027).total(100_000, (edit trial) => trial.below(100))
}

fn main() -> u8 {
  totals = [small_total(), tasks.isolated(() => small_total()), cores.compute(() => small_total())]
  if totals.all(total => total == expected) { return 0 }

  Log.line("in main, in an isolated task and on a helper thread, the totals are {totals}")
  1
}

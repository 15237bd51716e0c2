// Checks the owner's totals of 100 million Poisson counts. slow/ has the checks of their speed.
import hailstorm { Stream, Trial }

fn adds_up_to(expected: Int, count: pure fn(edit Trial) -> Int) -> Bool {
  found = Stream.new(2027).total(100_000_000, count)
  if found != expected { Log.line("the counts add up to {found}, and not {expected}") }
  found == expected
}

fn main() -> u8 {
  are_right = [
    adds_up_to(72_000_006_968, (edit trial) => trial.poisson(720.0)),
    adds_up_to(73_999_950_439, (edit trial) => trial.poisson(740.0)),
    adds_up_to(
      73_003_869_280,
      (edit trial) => trial.poisson(730.0 * (0.01 * trial.normal()).exp()),
    ),
  ]

  if are_right.has(false) { 1 } else { 0 }
}

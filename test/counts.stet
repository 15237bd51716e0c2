// Runs the owner's cases for Poisson counts. Each range is about five standard deviations each way.
import hailstorm { Stream }

const trials = 10_000_000

// What a run's counts are added up as.
type Measure = sum | exactly(Int) | at_least(Int)

// Trials with an even index use the first rate, and the others the second.
data Case { rates: [F64; 2], measure: Measure, expected: Int, range: Int }

const cases = [
  Case { rates: [1.3; 2], measure: :sum, expected: 13_000_000, range: 18_100 },
  Case { rates: [1.3; 2], measure: :exactly(0), expected: 2_725_318, range: 7_100 },
  Case { rates: [1.3; 2], measure: :exactly(1), expected: 3_542_913, range: 7_600 },
  Case { rates: [1.3; 2], measure: :exactly(2), expected: 2_302_894, range: 6_700 },
  Case { rates: [1.3; 2], measure: :at_least(8), expected: 643, range: 130 },
  Case { rates: [0.0; 2], measure: :exactly(0), expected: trials, range: 0 },
  Case { rates: [0.0001; 2], measure: :at_least(1), expected: 1_000, range: 160 },
  Case { rates: [2500.0; 2], measure: :sum, expected: 25_000_000_000, range: 791_000 },
  Case { rates: [2500.0; 2], measure: :at_least(2_650), expected: 15_173, range: 620 },
  Case { rates: [1e6; 2], measure: :sum, expected: 10_000_000_000_000, range: 15_900_000 },
  Case { rates: [1e6; 2], measure: :at_least(1_002_000), expected: 228_041, range: 2_400 },
  Case { rates: [0.5, 4.0], measure: :sum, expected: 22_500_000, range: 23_800 },
  Case { rates: [0.5, 4.0], measure: :exactly(0), expected: 3_124_231, range: 5_700 },
]

fn Measure.of(self, count: Int) -> Int {
  match self {
    :sum => count
    :exactly(wanted) => if count == wanted { 1 } else { 0 }
    :at_least(least) => if count >= least { 1 } else { 0 }
  }
}

fn Case.holds(self) -> Bool {
  found = Stream.new(2027)
    .total(trials, (edit trial) => { @measure.of(trial.poisson(@rates[trial.index % 2])) })

  Console.print("{@measure} at {@rates}: {found}, for {@expected} give or take {@range}")
  @expected - @range <= found <= @expected + @range
}

fn main() -> u8 {
  if cases.map(case => case.holds()).has(false) { 1 } else { 0 }
}

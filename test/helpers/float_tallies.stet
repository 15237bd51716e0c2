// A fold of floats, whose answer shows the order in which it added them.
import hailstorm { Stream, Trial }

// Each has a count, and its tally as it was recorded before the package was tuned.
pub const recorded_tallies = [
  (10, -484072.05889404804),
  (999, 4175943.2079755682),
  (50_000, 9624879.515396262),
  (5_000_011, 159942326.3608704),
]

pub fn float_tally(count: Int) -> F64 { Stream.new(2027).fold(count, 0.0, add_float, join_floats) }

// The amounts differ so much in size that nearly any other order of adding rounds differently.
pub fn add_float(edit sum: F64, edit trial: Trial) {
  sum += trial.normal() * F64(1 << trial.below(20))
}

pub fn join_floats(edit sum: F64, take later: F64) { sum += later }

// What a summary is checked against: each trial is run alone, and then they're sorted.
import hailstorm { Stream, Trial, WorstTrial }

// Each kind of amount has its own pattern of ties, signs and sizes.
pub type Kind =
  | equal
  | few_values
  | capped
  | any_size
  | any_bits
  | huge
  | huge_ties
  | extremes
  | rising
  | falling

pub fn amount_of(kind: Kind, edit trial: Trial) -> Int {
  match kind {
    :equal => Int.min_value()
    :few_values => trial.below(4) - 2
    :capped => (trial.below(60_000_000) - 20_000_000).clamp(0, 25_000_000)
    :any_size => Int.wrap(trial.raw()) >> trial.below(64)
    :any_bits => Int.wrap(trial.raw())
    :huge => Int.max_value() - trial.below(100_000)
    :huge_ties => Int.max_value() - trial.below(50)
    :extremes => [Int.min_value(), Int.min_value() + 1, -1, 0, Int.max_value()][trial.below(5)]
    :rising => trial.index / 3
    :falling => -trial.index
  }
}

// Returns all the trials, with larger amounts first, and of equal amounts the lower index.
pub fn plain_ranking(stream: Stream, kind: Kind, count: Int, first: Int) -> List<WorstTrial> {
  var trials = List.filled_by(count, offset => {
    var trial = stream.trial(first + offset)
    WorstTrial { index: first + offset, amount: amount_of(kind, edit trial) }
  })

  trials.sort_with((a, b) => a.amount > b.amount or (a.amount == b.amount and a.index < b.index))
  trials
}

// Compares long runs' summaries with lone trials that are sorted. Each part of these runs has
// several batches. It prints the floats' bits, for test/cores.sh to compare on other numbers of
// cores.
import hailstorm { Stream, Summary, Trial }

const count = 2_500_009
const first = Int.max_value() - (count - 1)

type Kind = equal | few_values | any_size | any_bits | huge | rising

fn amount_of(kind: Kind, edit trial: Trial) -> Int {
  match kind {
    :equal => Int.min_value()
    :few_values => trial.below(4) - 2
    :any_size => Int.wrap(trial.raw()) >> trial.below(64)
    :any_bits => Int.wrap(trial.raw())
    :huge => Int.max_value() - trial.below(100_000)
    :rising => trial.index / 3
  }
}

// Each trial's amount and index, in ranking order.
fn plain_ranking(stream: Stream, kind: Kind) -> List<(Int, Int)> {
  var trials = List.filled_by(count, offset => {
    var trial = stream.trial(first + offset)
    (amount_of(kind, edit trial), first + offset)
  })

  trials.sort_with((a, b) => a.0 > b.0 or (a.0 == b.0 and a.1 < b.1))
  trials
}

fn matches(found: Summary, trials: [(Int, Int)], periods: [Int], worst: Int) -> Bool {
  var totals: List<i128> = [0]
  for k, (amount, _) in trials { totals.push(totals[k] + amount) }

  expected = periods.map(period => {
    size = (count + period - 1) / period
    (period, size, trials[size - 1], totals[size])
  })

  found.total == totals[count]
    and found.tails.map(tail => (tail.period, tail.size, (tail.loss, tail.index), tail.total))
      == expected
    and found.worst.map(trial => (trial.amount, trial.index))[..] == trials[..worst]
}

fn main() -> u8 {
  stream = Stream.new(2027)
  requests: List<(List<Int>, Int)> = [
    ([1, 2, 200, count], 100),
    (List.filled_by(2000, k => k + 1), 1_000_000),
  ]

  for kind in Kind.all {
    trials = plain_ranking(stream, kind)
    for (periods, worst) in requests {
      found =
        stream.summarize(count, (edit trial) => amount_of(kind, edit trial), periods, worst, first)
      if not matches(found, trials, periods, worst) {
        Log.line("{kind.name} amounts with {periods.size} periods don't match a sort")
        return 1
      }

      error = found.standard_error else panic("there are several trials")
      Console.print("{found.mean.bits()} {error.bits()} {found.tails[2].mean.bits()}")
    }
  }

  0
}

// Compares long runs' summaries with lone trials that are sorted. Each part of these runs has
// several batches. It prints the floats' bits, for test/cores.sh to compare on other numbers of
// cores.
import hailstorm { Stream, Summary, WorstTrial }
import ./helpers/plain_ranking { Kind, amount_of, plain_ranking }

const count = 2_500_009
const first = Int.max_value() - (count - 1)

fn matches(found: Summary, trials: [WorstTrial], periods: [Int], worst: Int) -> Bool {
  var totals: List<i128> = [0]
  for k, trial in trials { totals.push(totals[k] + trial.amount) }

  expected = periods.map(period => {
    size = (count + period - 1) / period
    (period, size, trials[size - 1].amount, trials[size - 1].index, totals[size])
  })

  found.total == totals[count]
    and found.tails.map(tail => (tail.period, tail.size, tail.loss, tail.index, tail.total))
      == expected
    and found.worst[..] == trials[..worst]
}

fn main() -> u8 {
  stream = Stream.new(2027)
  requests: List<(List<Int>, Int)> = [
    ([1, 2, 200, count], 100),
    (List.filled_by(2000, k => k + 1), 1_000_000),
  ]

  for kind in Kind.all {
    trials = plain_ranking(stream, kind, count, first)
    for (periods, worst) in requests {
      found =
        stream.summarize(count, (edit trial) => amount_of(kind, edit trial), periods, worst, first)
      if not matches(found, trials, periods, worst) {
        Log.line("{kind.name} amounts with {periods.size} periods don't match a sort")
        return 1
      }

      error = found.standard_error else panic("there are several trials")
      Console.print("{found.mean.bits()} {error.bits()} {found.tails[2].mean.bits()}")
    }
  }

  0
}

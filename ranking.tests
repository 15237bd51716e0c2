// Compares whole summaries with the ticket's words: run each trial alone, and sort.
import ./hailstorm { Stream, Summary, Trial }
import ./summary { Request }

// Each kind of amount has its own pattern of ties, signs and sizes.
type Kind = few_values | capped | any_size | any_bits | huge | extremes | rising | falling

fn amount_of(kind: Kind, edit trial: Trial) -> Int {
  match kind {
    :few_values => trial.below(4) - 2
    :capped => (trial.below(60_000_000) - 20_000_000).clamp(0, 25_000_000)
    :any_size => Int.wrap(trial.raw()) >> trial.below(64)
    :any_bits => Int.wrap(trial.raw())
    :huge => Int.max_value() - trial.below(50)
    :extremes => [Int.min_value(), Int.min_value() + 1, -1, 0, Int.max_value()][trial.below(5)]
    :rising => trial.index / 3
    :falling => -trial.index
  }
}

// Each trial's index and amount, in ranking order.
fn plain_ranking(stream: Stream, kind: Kind, count: Int, first: Int) -> List<(Int, Int)> {
  var trials = List.filled_by(count, offset => {
    var trial = stream.trial(first + offset)
    (first + offset, amount_of(kind, edit trial))
  })

  trials.sort_with((a, b) => a.1 > b.1 or (a.1 == b.1 and a.0 < b.0))
  trials
}

fn total_of(trials: [(Int, Int)]) -> i128 { trials.sum(trial => i128(trial.1)) }

fn is_close(found: F64, expected: F64) -> Bool {
  (found - expected).abs() <= 1e-12 * expected.abs()
}

// Each deviation is exact until it's rounded, since it's first scaled by the count.
fn plain_error(trials: [(Int, Int)]) -> F64 {
  count = F64(trials.size)
  total = total_of(trials)
  squares = trials.sum(trial => (F64(i128(trial.1) * trials.size - total) / count).powi(2))
  (squares / (count - 1.0)).sqrt() / count.sqrt()
}

fn expect_plain(found: Summary, trials: [(Int, Int)], periods: [Int], worst: Int) {
  expect found.count == trials.size and found.total == total_of(trials)
  expect is_close(found.mean * F64(trials.size), F64(found.total))
  expect (found.standard_error is none) == (trials.size == 1)
  if found.standard_error is some(error) { expect is_close(error, plain_error(trials)) }

  expect found.tails.map(tail => tail.period) == periods
  for tail in found.tails {
    expect (tail.size - 1) * tail.period < trials.size <= tail.size * tail.period
    expect (tail.index, tail.loss) == trials[tail.size - 1]
    expect tail.total == total_of(trials[..tail.size])
    expect is_close(tail.mean * F64(tail.size), F64(tail.total))
  }

  expect found.worst.map(trial => (trial.index, trial.amount))[..] == trials.first_items(worst)
}

fn expect_plain_run(seed: u64, kind: Kind, count: Int, periods: [Int], worst: Int, first: Int) {
  stream = Stream.new(seed)
  found =
    stream.summarize(count, (edit trial) => amount_of(kind, edit trial), periods, worst, first)
  expect_plain(found, plain_ranking(stream, kind, count, first), periods, worst)

  // A long run searches its amounts, and doesn't keep them. That changes no bit of the answer.
  request = Request { first, count, periods, worst: min(worst, count), most_kept: 0 }
  expect found == request.answer((start, end) => List.filled_by(end - start, k => {
    var trial = stream.trial(first + start + k)
    amount_of(kind, edit trial)
  }))
}

type Count = Int where 1 <= it <= 3000

test "a summary is that of lone trials, sorted" (
  seed: u64,
  kind: Kind,
  count: Count,
  picks: List<u16>,
  worst: u16,
  first: u32,
) {
  expect_plain_run(seed, kind, count, picks.map(pick => pick % count + 1), worst, first)
}

test "so is one with every period, that ends at the last index" {
  count = each(1, 2, 300)
  periods = List.filled_by(count, i => count - i)
  expect_plain_run(1, each(Kind.all), count, periods, count, Int.max_value() - (count - 1))
}

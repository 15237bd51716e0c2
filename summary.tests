import ./hailstorm { Stream }
import /test/helpers/plain_ranking { Kind, amount_of, plain_ranking }

fn summary_of(amounts: [Int], periods: [Int], worst: Int = 0) -> Summary {
  Stream.new(1).summarize(amounts.size, (edit trial) => amounts[trial.index], periods, worst)
}

// A tail's period, size, loss, index and total.
type Row = (Int, Int, Int, Int, i128)

fn rows(found: Summary) -> List<Row> {
  found.tails.map(tail => (tail.period, tail.size, tail.loss, tail.index, tail.total))
}

fn worst_indexes(found: Summary) -> List<Int> { found.worst.map(trial => trial.index) }

// The expected standard errors are rounded to 12 digits.
fn has_error(found: Summary, rounded: F64) -> Bool {
  found.standard_error is some(error) and (error / rounded).is_near(1.0, 5e-12)
}

const ten_amounts = [0, 700, 0, 300, 700, 0, -50, 300, 0, 1000]

test "a summary of ten amounts ranks ties by their indexes" {
  found = summary_of(ten_amounts, [10, 4, 2, 1, 4], 4)
  expect found.count == 10 and found.total == 2950 and found.mean == 295.0
  expect has_error(found, 119.826263120)
  expect rows(found) == [
    (10, 1, 1000, 9, 1000),
    (4, 3, 700, 4, 2400),
    (2, 5, 300, 7, 3000),
    (1, 10, -50, 6, 2950),
    (4, 3, 700, 4, 2400),
  ]

  expect found.tails.map(tail => tail.mean) == [1000.0, 800.0, 600.0, 295.0, 800.0]
  expect worst_indexes(found) == [9, 1, 4, 3]
}

test "a tail may end among tied trials" {
  found = summary_of(ten_amounts, [5, 3], 12)
  expect rows(found) == [(5, 2, 700, 1, 1700), (3, 4, 300, 3, 2700)]
  expect worst_indexes(found) == [9, 1, 4, 3, 7, 0, 2, 5, 8, 6]
}

test "a summary may have no periods, and any number of worst trials" {
  worst = each(0, 1, 10, Int.max_value())
  found = summary_of(ten_amounts, [], worst)
  expect found.total == 2950 and found.tails.is_empty() and found.worst.size == min(worst, 10)
}

test "huge amounts that are nearly equal keep their standard error" {
  found = summary_of(List.filled_by(4, i => Int.max_value() - i), [2])
  expect found.total == 36_893_488_147_419_103_222
  expect has_error(found, 0.645497224368)
  expect rows(found) == [(2, 2, Int.max_value() - 1, 1, 18_446_744_073_709_551_613)]
}

test "the least amount and the greatest add up and rank without overflow" {
  found = summary_of([Int.min_value(), Int.max_value()], [1])
  expect found.total == -1 and found.mean == -0.5
  expect rows(found) == [(1, 2, Int.min_value(), 0, -1)]
}

test "a summary from a large first index gives the stream's own indexes" {
  stream = Stream.new(2027).child(4)
  found = stream.summarize(100_003, (edit trial) => trial.below(1000), [200, 7], 3, 5_000_000_000)
  expect found.total == 49_970_361
  expect has_error(found, 0.909504167502)
  expect rows(found)
    == [(200, 501, 995, 5_000_086_552, 499_522), (7, 14_287, 855, 5_000_070_167, 13_248_070)]
  expect worst_indexes(found) == [5_000_000_079, 5_000_000_393, 5_000_001_634]
  expect found.worst.all(trial => trial.amount == 999)
}

test "a million equal amounts have a standard error of 0, and rank by their indexes" {
  found = Stream.new(1).summarize(1_000_000, (edit _) => 7, [200], 2, 50)
  expect found.standard_error == 0.0
  expect rows(found) == [(200, 5000, 7, 5049, 35_000)]
  expect worst_indexes(found) == [50, 51]
}

test "a summary of one trial has no standard error" {
  found = Stream.new(1).summarize(1, (edit _) => 7, [1], 0, 50)
  expect found.total == 7 and found.standard_error is none
  expect rows(found) == [(1, 1, 7, 50, 7)]
}

fn total_of(trials: [WorstTrial]) -> i128 { trials.sum(trial => i128(trial.amount)) }

fn is_close(found: F64, expected: F64) -> Bool {
  (found - expected).abs() <= 1e-12 * expected.abs()
}

// Each deviation is exact until it's rounded, since it's first scaled by the count.
fn plain_error(trials: [WorstTrial]) -> F64 {
  count = F64(trials.size)
  total = total_of(trials)
  squares = trials.sum(trial => (F64(i128(trial.amount) * trials.size - total) / count).powi(2))
  (squares / (count - 1.0)).sqrt() / count.sqrt()
}

fn expect_plain(found: Summary, trials: [WorstTrial], periods: [Int], worst: Int) {
  expect found.count == trials.size and found.total == total_of(trials)
  expect is_close(found.mean * F64(trials.size), F64(found.total))
  expect (found.standard_error is none) == (trials.size == 1)
  if found.standard_error is some(error) { expect is_close(error, plain_error(trials)) }

  expect found.tails.map(tail => tail.period) == periods
  for tail in found.tails {
    expect (tail.size - 1) * tail.period < trials.size <= tail.size * tail.period
    expect WorstTrial { index: tail.index, amount: tail.loss } == trials[tail.size - 1]
    expect tail.total == total_of(trials[..tail.size])
    expect is_close(tail.mean * F64(tail.size), F64(tail.total))
  }

  expect found.worst[..] == trials.first_items(worst)
}

fn expect_plain_run(seed: u64, kind: Kind, count: Int, periods: [Int], worst: Int, first: Int) {
  stream = Stream.new(seed)
  found =
    stream.summarize(count, (edit trial) => amount_of(kind, edit trial), periods, worst, first)
  expect_plain(found, plain_ranking(stream, kind, count, first), periods, worst)

  // A long run searches its amounts, and doesn't keep them. That changes no bit of the answer.
  request = Request { first, count, periods, worst: min(worst, count), most_kept: 0 }
  expect found == request.answer((start, end) => List.filled_by(end - start, k => {
    var trial = stream.trial(first + start + k)
    amount_of(kind, edit trial)
  }))
}

type Count = Int where 1 <= it <= 3000

test "a summary is that of lone trials, sorted" (
  seed: u64,
  kind: Kind,
  count: Count,
  picks: List<u16>,
  worst: u16,
  first: u32,
) {
  expect_plain_run(seed, kind, count, picks.map(pick => pick % count + 1), worst, first)
}

test "a summary with every period, that ends at the last index, is that of lone trials, sorted" {
  count = each(1, 2, 300)
  periods = List.filled_by(count, i => count - i)
  expect_plain_run(1, each(Kind.all), count, periods, count, Int.max_value() - (count - 1))
}

// An amount's closure can't count its own calls, but a test can see those of a port.
port Reads {
  note(start: Int, end: Int) pure -> Bool
}

type NoReader {}

NoReader is Reads {
  fn note(self, _start: Int, _end: Int) -> Bool { true }
}

// These are the worst cases. Each period's loss has a window of its own, which leaves `bits` to be
// settled, and every trial is among the worst.
test "a trial runs as often as README.md says, at most" with Reads = NoReader {} {
  (count, bits, periods, most_kept, runs) = each(
    (32, 51, 7, 32, 1),
    (32, 15, 7, 0, 2 + 3),
    (32, 51, 7, 0, 5 + 3),
    (300_000, 51, 2000, 0, 8 + 3),
  )

  request = Request {
    first: 0,
    count,
    periods: List.filled_by(periods, k => k + 1),
    worst: count,
    most_kept,
  }

  _ = request.answer((start, end) => {
    expect Reads.note(start, end)
    List.filled_by(end - start, k => (2048 + min(count / (start + k + 1), 2047)) << bits)
  })

  var counts = List.filled(count, 0)
  for call in Reads.note.calls {
    for offset in call.args.start..call.args.end { counts[offset] += 1 }
  }

  expect counts.max() == runs
}

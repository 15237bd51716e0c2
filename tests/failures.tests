// What a run does when its trials fail, and which of a caller's mistakes panic.
import hailstorm { Stream, Trial, TrialIndex }
import sim
import tasks

data Refused { index: Int }

fn refuse_any_of(indexes: [Int], trial: Trial) -> Int {
  if indexes.has(trial.index) { fail Refused { index: trial.index } }
  1
}

fn expect_both_fail_at(
  lowest: Int,
  count: Int,
  first: TrialIndex,
  amount: pure fn(edit Trial) -> Int fails Refused,
) {
  stream = Stream.new(20)
  expect stream.total(count, amount, first) fails Refused { index: lowest }
  expect stream.fold(
    count,
    0,
    (edit sum, edit trial) => { sum += amount(edit trial) },
    (edit sum, take later) => { sum += later },
    first,
  ) fails Refused { index: lowest }
}

// Each failing trial is followed by another, so some pairs share a group, a part or a join.
test "a run fails as its lowest failing trial did, wherever the others are" (
  size: u16,
  first: u32,
  pairs: List<(u16, u8)>,
) {
  count = Int(size) + 1
  var failing: List<Int> = [first + count - 1]
  for (offset, gap) in pairs {
    failing.extend([first + offset % count, first + offset % count + gap])
  }

  lowest = failing.min() else panic("the last trial fails")
  expect_both_fail_at(lowest, count, first, (edit trial) => refuse_any_of(failing, trial))
}

test "a total and a fold fail as their lowest failing trial did, when one in a thousand fails" {
  expect_both_fail_at(999, each(5000, 1_000_000), 0, (edit trial) => {
    if trial.index % 1000 == 999 { fail Refused { index: trial.index } }
    1
  })
}

// Every part stops at its first failure, so this reaches the arithmetic of a run that's too long to
// finish.
test "the longest runs fail, and don't overflow" {
  first = each(0, 1)
  expect_both_fail_at(first + 100, Int.max_value(), first, (edit trial) => {
    if trial.index >= first + 100 { fail Refused { index: trial.index } }
    1
  })
}

test "a summary fails as its lowest failing trial did" {
  expect Stream.new(1).summarize(
    1_000_000,
    (edit trial) => refuse_any_of([400_000, 900_000], trial),
    [200],
    2,
  ) fails Refused { index: 400_000 }
}

// With no rank to search for, it's the census that fails.
test "the longest summary fails, and doesn't overflow" {
  worst = each(0, 5)
  expect Stream.new(1).summarize(Int.max_value(), (edit trial) => {
    if trial.index >= 5000 { fail Refused { index: trial.index } }
    1
  }, [], worst, 1) fails Refused { index: 5000 }
}

fn panics(call: concurrent fn() -> Int) -> Bool {
  sim.allow_panics(1)
  _ = tasks.isolated(f: call) catch _ { return true }
  false
}

fn run_with(is_total: Bool, count: Int, first: Int) -> Int {
  stream = Stream.new(17)
  if is_total { return Int(stream.total(count, (edit _) => 1, first)) }
  stream.fold(
    count,
    0,
    (edit n, edit _) => { n += 1 },
    (edit n, take later) => { n += later },
    first,
  )
}

test "a run that starts or ends outside the indexes panics" {
  is_total = each(true, false)
  (count, first) = each((-1, 0), (1, -1), (0, -1), (2, Int.max_value()), (Int.max_value(), 2))
  expect panics(() => run_with(is_total, count, first))
}

test "a run may be empty, or end at the last index" {
  is_total = each(true, false)
  count = each(0, 1, 33, 5000)
  expect run_with(is_total, count, Int.max_value() - max(count - 1, 0)) == count
}

fn summary_panics(count: Int, periods: List<Int>, worst: Int, first: Int) -> Bool {
  panics(() => Stream.new(1).summarize(count, (edit _) => 1, periods, worst, first).count)
}

test "a summary that's empty, or starts or ends outside the indexes, panics" {
  (count, first) = each((0, 0), (-1, 0), (1, -1), (2, Int.max_value()))
  expect summary_panics(count, [], 0, first)
}

test "a period under 1 or over the count panics" {
  expect summary_panics(10, [1, each(-1, 0, 11)], 0, 0)
}

test "a negative number of worst trials panics" { expect summary_panics(10, [], -1, 0) }

test "a negative index panics, and so does a limit under 1" {
  index = each(-1, Int.min_value())
  expect panics(() => Stream.new(17).trial(index).index)
  expect panics(() => Int.wrap(Stream.new(17).raw_at(index, 0)))
  expect panics(() => {
    var trial = Stream.new(17).trial(0)
    trial.below(index + 1)
  })
}

test "a rate that's under 0, over 1,000,000 or not a number panics" {
  infinity = F64.infinity()
  rate = each(-0.001, 1_000_000.5, infinity, F64.nan(), -infinity, -5e-324, 1e6.nextafter(infinity))
  expect panics(() => {
    var trial = Stream.new(2027).trial(0)
    trial.poisson(rate)
  })
}

// Users keep seeds in place of results, so none of these figures may ever change.
import hailstorm { Stream, Summary, Trial, WeightedTable }

fn storm_damage(edit trial: Trial, sizes: WeightedTable) -> Int {
  typical = F64([50_00, 900_00, 12_000_00][trial.choose(sizes)])
  cents = typical * trial.uniform() * (0.3 * trial.normal()).exp()
  cents.to_int() else panic("the damage is finite")
}

test "a million storms, and one of them alone, have their recorded costs" {
  sizes = WeightedTable.new([80, 17, 3])
  vineyard = Stream.new(2027).child(4)
  expect vineyard.total(1_000_000, (edit trial) => storm_damage(edit trial, sizes))
    == 29_067_329_217

  var storm = vineyard.trial(765_432)
  expect storm_damage(edit storm, sizes) == 2339
}

test "counts at drawn rates on both sides of 30 have their recorded total" {
  expect 18_003_653 == Stream.new(2027).total(100_000, (edit trial) => {
    var sum = 0
    for _ in 0..trial.poisson(6.0) { sum += trial.poisson(29.5 + trial.uniform()) }
    sum
  })
}

test "the last trial makes its recorded draws across the last position" {
  var trial = Stream.new(2027).trial(Int.max_value())
  trial.jump_to(u64.max_value())
  expect trial.poisson(720.0) == 707
  expect trial.below(1000) == 340
  expect trial.choose(WeightedTable.new([80, 17, 3])) == 0
  expect trial.position == 2
}

test "a trial that's kept in a fold's tally goes on to its recorded draws" {
  kept = Stream.new(2027).fold(
    100_000,
    List<Trial>(),
    (edit trials, edit trial) => {
      for _ in 0..6 { _ = trial.raw() }
      if trial.index == 77_777 { trials.push(copy trial) }
    },
    (edit trials, take later) => trials.append(later),
  )

  var trial = copy kept[0]
  expect kept.size == 1 and trial.position == 6
  for number in [298, 544, 383, 396] { expect trial.below(1000) == number }
}

// Returns the first tail's size, loss, index and total.
fn first_tail(found: Summary) -> (Int, Int, Int, i128) {
  tail = found.tails[0]
  (tail.size, tail.loss, tail.index, tail.total)
}

test "the longest summary that keeps its amounts and the shortest that doesn't are as recorded" {
  (count, total, tail) = each(
    (1_048_576, 524_288_689, (1024, 999, 993_938, i128(1_022_976))),
    (1_048_577, 524_289_234, (1025, 999, 995_374, i128(1_023_975))),
  )

  found = Stream.new(2027).summarize(count, (edit trial) => trial.below(1000), [1024], 2)
  expect found.total == total and first_tail(found) == tail
  expect found.worst.map(trial => trial.index) == [1672, 1739]
}

test "a summary whose amounts repeat every 2,048 trials is as recorded" {
  found = Stream.new(2027).summarize(3_000_000, (edit trial) => trial.index % 2048, [2000], 1500)
  expect found.total == 3_070_223_520 and first_tail(found) == (1500, 2046, 73_726, 3_070_464)
  expect found.worst[1497..].map(trial => trial.index) == [69_630, 71_678, 73_726]
}

test "a summary whose trials are runs themselves is as recorded" {
  stream = Stream.new(2027)
  found = stream.summarize(50, (edit trial) => {
    Int(stream.child(u64(trial.index)).total(100, (edit inner) => inner.below(100)))
  }, [10], 1)

  expect found.total == 245_849 and first_tail(found) == (5, 5254, 10, 26_650)
  expect found.worst.map(trial => (trial.index, trial.amount)) == [(25, 5467)]
}

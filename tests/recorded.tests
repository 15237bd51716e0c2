// Users keep seeds in place of results, so none of these figures may ever change.
import hailstorm { Stream, Summary, Trial, WeightedTable }
import /test/helpers/float_tallies { float_tally, recorded_tallies }

// These were worked out by a separate program, in Python.
test "a seed gives the numbers that it always has" {
  stream = Stream.new(2027).child(3)
  var sample = stream.trial(41)
  expect sample.raw() == 0xe467_c945_77d4_b062
  expect sample.uniform() == 0.5025330895465397
  expect sample.below(1000) == 373
  expect sample.normal().is_near(0.6048368888874207, 1e-12)

  // These include rejected values, and four draws from the normal curve's tails.
  expect stream.total(1000, (edit trial) => trial.below(3 << 61)) == 3545128965284937740075
  expect 749_780_722 == stream.total(100_000, (edit trial) => {
    (trial.normal() * 1e6).to_int() else panic("not finite")
  })
}

// These were recorded from this package, since they depend on the last bits of its ziggurat and on
// the order in which a table is dealt.
test "normal draws and choices are the same to the last bit" {
  stream = Stream.new(2027).child(3)
  expect stream.total(100_000, (edit trial) => Int.wrap(trial.normal().bits()))
    == 2308411364862035663404

  choices = WeightedTable.new([55, 28, 0, 12, 4, 1])
  expect stream.total(1000, (edit trial) => trial.choose(choices) * trial.index) == 417_260
}

// These were worked out by a separate program, in Python, with 30 digits and no shortcut for a
// point that's sure to be kept.
test "a seed gives the Poisson counts that it always has" {
  (rate, checksum) = each(
    (1.3, 65_543_922),
    (9.99, 501_248_794),
    (10.0, 501_688_494),
    (29.66, 1_485_825_900),
    (30.0, 1_504_331_457),
    (47.3, 2_368_301_873),
    (2_500.0, 125_014_149_396),
    (1_000_000.0, 49_995_470_082_879),
  )

  stream = Stream.new(2027).child(3)
  expect stream.total(10_000, (edit trial) => trial.poisson(rate) * trial.index) == checksum
}

test "Poisson counts have their recorded totals at and around the rates whose e^-rate is subnormal" {
  (rate, total) = each(
    (700.0, 7_001_182),
    (708.5, 7_086_498),
    (720.0, 7_201_481),
    (745.2, 7_453_153),
    (752.0, 7_521_177),
    (760.0, 7_601_512),
  )

  expect Stream.new(2027).total(10_000, (edit trial) => trial.poisson(rate)) == total
}

test "the first five trials have their recorded counts at a rate of 720" {
  for index, count in [767, 729, 646, 719, 728] {
    var trial = Stream.new(2027).trial(index)
    expect trial.poisson(720.0) == count
  }
}

test "counts at drawn rates on both sides of 30 have their recorded total" {
  expect 18_003_653 == Stream.new(2027).total(100_000, (edit trial) => {
    var sum = 0
    for _ in 0..trial.poisson(6.0) { sum += trial.poisson(29.5 + trial.uniform()) }
    sum
  })
}

test "the last trial makes its recorded draws across the last position" {
  var trial = Stream.new(2027).trial(Int.max_value())
  trial.jump_to(u64.max_value())
  expect trial.poisson(720.0) == 707
  expect trial.below(1000) == 340
  expect trial.choose(WeightedTable.new([80, 17, 3])) == 0
  expect trial.position == 2
}

fn storm_damage(edit trial: Trial, sizes: WeightedTable) -> Int {
  typical = F64([50_00, 900_00, 12_000_00][trial.choose(sizes)])
  cents = typical * trial.uniform() * (0.3 * trial.normal()).exp()
  cents.to_int() else panic("the damage is finite")
}

test "a million storms, and one of them alone, have their recorded costs" {
  sizes = WeightedTable.new([80, 17, 3])
  vineyard = Stream.new(2027).child(4)
  expect vineyard.total(1_000_000, (edit trial) => storm_damage(edit trial, sizes))
    == 29_067_329_217

  var storm = vineyard.trial(765_432)
  expect storm_damage(edit storm, sizes) == 2339
}

test "a tally of floats is the same to the last bit" {
  for (count, recorded) in recorded_tallies { expect float_tally(count) == recorded }
}

test "a trial that's kept in a fold's tally goes on to its recorded draws" {
  kept = Stream.new(2027).fold(
    100_000,
    List<Trial>(),
    (edit trials, edit trial) => {
      for _ in 0..6 { _ = trial.raw() }
      if trial.index == 77_777 { trials.push(copy trial) }
    },
    (edit trials, take later) => trials.append(later),
  )

  var trial = copy kept[0]
  expect kept.size == 1 and trial.position == 6
  for number in [298, 544, 383, 396] { expect trial.below(1000) == number }
}

// Returns the first tail's size, loss, index and total.
fn first_tail(found: Summary) -> (Int, Int, Int, i128) {
  tail = found.tails[0]
  (tail.size, tail.loss, tail.index, tail.total)
}

test "the longest summary that keeps its amounts and the shortest that doesn't are as recorded" {
  (count, total, tail) = each(
    (1_048_576, 524_288_689, (1024, 999, 993_938, i128(1_022_976))),
    (1_048_577, 524_289_234, (1025, 999, 995_374, i128(1_023_975))),
  )

  found = Stream.new(2027).summarize(count, (edit trial) => trial.below(1000), [1024], 2)
  expect found.total == total and first_tail(found) == tail
  expect found.worst.map(trial => trial.index) == [1672, 1739]
}

test "a summary whose amounts repeat every 2,048 trials is as recorded" {
  found = Stream.new(2027).summarize(3_000_000, (edit trial) => trial.index % 2048, [2000], 1500)
  expect found.total == 3_070_223_520 and first_tail(found) == (1500, 2046, 73_726, 3_070_464)
  expect found.worst[1497..].map(trial => trial.index) == [69_630, 71_678, 73_726]
}

test "a summary whose trials are runs themselves is as recorded" {
  stream = Stream.new(2027)
  found = stream.summarize(50, (edit trial) => {
    Int(stream.child(u64(trial.index)).total(100, (edit inner) => inner.below(100)))
  }, [10], 1)

  expect found.total == 245_849 and first_tail(found) == (5, 5254, 10, 26_650)
  expect found.worst.map(trial => (trial.index, trial.amount)) == [(25, 5467)]
}

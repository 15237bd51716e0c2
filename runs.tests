// Runs against lone trials: first the draws that a run makes in advance, then totals, then folds.
import /test/helpers/float_tallies { add_float, join_floats }

// Takes up to `steps` draws, and mixes them so that their order matters. Every seventh trial jumps
// part of the way through.
fn walk(edit trial: Trial, steps: Int) -> Int {
  var mixed: u64 = 0
  for step in 0..steps - trial.index % 3 {
    if step == 2 and trial.index % 7 == 0 { trial.jump_to(mixed % 24) }
    mixed = mixed *% 31 +% trial.raw()
  }

  Int.wrap(mixed)
}

// A part has to have several groups before it makes more than one block in advance.
test "values that are made in advance are those of a lone trial" {
  steps = each(4, 6, 9, 14, 16, 30)
  size = each(3 * group_size + 5, 3 * group_size + fewest_in_lanes)
  first = each(0, Int.max_value() - size + 1)
  stream = Stream.new(10)
  var next = 0
  stream.each_trial(first, size, (_, edit trial) => {
    var lone = stream.trial(first + next)
    expect walk(edit trial, steps) == walk(edit lone, steps)
    next += 1
  })

  expect next == size
}

test "choices that look ahead to the next trial are those of a lone trial" {
  stream = Stream.new(13)
  choices = WeightedTable.new(List.filled_by(100, i => i % 7))
  stream.each_trial(0, 2 * group_size + 1, (_, edit trial) => {
    for position in 0..head_size + 2 {
      expect trial.choose(choices)
        == choices.outcome_of(plain_raw(13, [], trial.index, u64(position)))
    }
  })
}

// A quarter of the values are rejected below this limit, so the spare values are compared too.
fn draw_each_kind(edit trial: Trial) -> List<u64> {
  [
    trial.uniform().bits(),
    u64(trial.below(3 << 61)),
    trial.normal().bits(),
    trial.raw(),
    u64(trial.poisson(1.3)),
    u64(trial.poisson(47.3)),
  ]
}

test "every kind of draw in a run is that of a lone trial that jumps there" {
  rounds = each(1, 2, 5)
  stream = Stream.new(16)
  stream.each_trial(0, 20 * group_size + 1, (_, edit trial) => {
    for _ in 0..rounds {
      var lone = stream.trial(trial.index)
      lone.jump_to(trial.position)
      expect draw_each_kind(edit trial) == draw_each_kind(edit lone)
    }
  })
}

test "a trial that's replaced in a run doesn't disturb the next" {
  stream = Stream.new(11)
  stream.each_trial(0, 3 * group_size, (_, edit trial) => {
    var lone = stream.trial(trial.index)
    expect walk(edit trial, 12) == walk(edit lone, 12)
    trial = Stream.new(12).trial(1)
    for position in 0..12 { expect trial.raw() == plain_raw(12, [], 1, u64(position)) }
  })
}

// The number of draws varies, and so does the sign.
fn damage(edit trial: Trial) -> Int {
  var cents = 0
  for _ in 0..trial.below(7) { cents += trial.below(2_000_000) - 500_000 }
  cents
}

fn plain_total(stream: Stream, first: TrialIndex, count: Int) -> i128 {
  var sum = i128(0)
  for offset in 0..count {
    var trial = stream.trial(first + offset)
    sum += damage(edit trial)
  }

  sum
}

type BatchSize = Int where 0 <= it <= 3000

test "a total is that of a plain loop, however it's split into batches" (
  seed: u64,
  first: u32,
  early: BatchSize,
  late: BatchSize,
) {
  stream = Stream.new(seed)
  expected = plain_total(stream, first, early + late)
  expect stream.total(early + late, damage, first) == expected
  expect stream.total(late, damage, first + early) + stream.total(early, damage, first) == expected
}

test "a long run's total is that of a plain loop" {
  // Each part has full groups and a partial one.
  count = promised_parts * (group_size + 5) + 7
  expect Stream.new(1).total(count, damage, 11) == plain_total(Stream.new(1), 11, count)
}

test "a total can pass the range of an Int" {
  amount = each(Int.max_value(), Int.min_value())
  expect Stream.new(8).total(5000, (edit _) => amount) == i128(amount) * 5000
}

test "a fold sees each trial once, in order and at position 0" {
  count = each(0, 1, 1023, 1024, 1025, 5000)
  first = each(0, 17, Int.max_value() - 4999)
  seen = Stream.new(7).fold(
    count,
    List<(Int, u64)>(),
    (edit list, edit trial) => list.push((trial.index, trial.position)),
    (edit list, take later) => list.append(later),
    first,
  )

  expect seen == List.filled_by(count, offset => (first + offset, u64(0)))
}

// A fold as README.md and NOTES.md describe it, with lone trials on one core. It shares no code
// with parts.stet.
fn plain_fold<Tally: Owned + Copy>(
  stream: Stream,
  count: Int,
  empty: Tally,
  add: fn(edit Tally, edit Trial),
  join: fn(edit Tally, take Tally),
  first: TrialIndex,
) -> Tally {
  var tallies = List.filled(promised_parts, empty)
  for part in 0..promised_parts {
    for offset in count * part / promised_parts..count * (part + 1) / promised_parts {
      var trial = stream.trial(first + offset)
      add(edit tallies[part], edit trial)
    }
  }

  while tallies.size > 1 {
    for pair in 0..tallies.size / 2 {
      var tally = tallies[2 * pair]
      join(edit tally, tallies[2 * pair + 1])
      tallies[pair] = tally
    }

    tallies.truncate(tallies.size / 2)
  }

  tallies[0]
}

fn expect_plain_float(stream: Stream, count: Int, first: TrialIndex) {
  expect stream.fold(count, 0.0, add_float, join_floats, first).bits()
    == plain_fold(stream, count, 0.0, add_float, join_floats, first).bits()
}

test "a tally of floats has the plain fold's bits" (seed: u64, count: BatchSize, first: u32) {
  expect_plain_float(Stream.new(seed), count, first)
}

test "a tally of floats has the plain fold's bits when its parts have several groups" {
  expect_plain_float(Stream.new(14), 140_003, 5)
}

// Two sums can round alike by luck, so this tally spells out every step, and each copy of `empty`.
test "a fold of any size cuts and joins as the plain fold does" {
  count = each(0, 1, 2, 3, 31, 32, 33, 100, 999, 1000, 1023, 1024, 1025, 4096, 4097, 40_000)
  first = each(0, Int.max_value() - max(count - 1, 0))
  stream = Stream.new(15)
  expect stream.fold(count, Text("e"), spell_trial, spell_join, first)
    == plain_fold(stream, count, Text("e"), spell_trial, spell_join, first)
}

fn spell_trial(edit text: Text, edit trial: Trial) { text.add(" {trial.index % 100_000}") }

fn spell_join(edit text: Text, take later: Text) { text = "({text} {later})" }

// The figures are the owner's.
test "a fold counts its starting tally once for each part" {
  (start, counted) = each((0, 10), (100, 102_410))
  expect counted == Stream.new(2027)
    .fold(10, start, (edit n, edit _) => { n += 1 }, (edit n, take later) => { n += later })
}

// The tally is a list, so an entry that's repeated, lost or out of order would show.
test "batches that are joined to an opening tally carry on from it, as a plain loop would" (
  opening: List<u64>,
  first: u32,
  sizes: [BatchSize; 3],
) {
  stream = Stream.new(21)
  var tally = opening, next = Int(first)
  for size in sizes {
    tally.append(
      stream.fold(
        size,
        List<u64>(),
        (edit list, edit trial) => list.push(trial.raw()),
        (edit list, take later) => list.append(later),
        next,
      )
    )

    next += size
  }

  expect tally == opening + List.filled_by(next - first, k => plain_raw(21, [], first + k, 0))
}

// An array is stored inline, so each copy of this tally takes 3.2 MB wherever it's kept.
test "a tally may be a large array" {
  counts = Stream.new(19).fold(
    5000,
    [0; 400_000],
    (edit bins, edit trial) => { bins[trial.index % 2] += 1 },
    (edit bins, take later) => {
      for bin in 0..2 { bins[bin] += later[bin] }
    },
  )

  expect counts[0] == 2500 and counts[1] == 2500
}

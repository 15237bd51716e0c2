import /test/helpers/float_tallies { add_float, join_floats }

// The plain version keeps no block, and scrambles once for every value.
fn plain_raw(seed: u64, children: [u64], index: TrialIndex, position: u64) -> u64 {
  var key: [u64; 2] = [seed, 0]
  for child in children {
    words = philox.scramble(key, [child, 0, 0, 1])
    key = [words[0], words[1]]
  }

  philox.scramble(key, [position / 4, u64(index), 0, 0])[position % 4]
}

type Move = step | jump_near(u8) | jump_far(u64)

test "steps and jumps agree with the plain version" (
  seed: u64,
  children: List<u64>,
  index: TrialIndex,
  moves: List<Move>,
) {
  var stream = Stream.new(seed)
  for child in children { stream = stream.child(child) }

  var trial = stream.trial(index), position: u64 = 0
  for move in moves {
    match move {
      :step => {}
      :jump_near(to) => position = to
      :jump_far(to) => position = to
    }

    if move is not :step { trial.jump_to(position) }
    expected = plain_raw(seed, children, index, position)
    expect trial.raw() == expected and stream.raw_at(index, position) == expected
    position = position +% 1
    expect trial.position == position
  }
}

test "jumping gives the same raw value as stepping" {
  stream = Stream.new(2027)
  var stepped = stream.trial(5)
  for position in 0..1000 {
    var jumped = stream.trial(5)
    jumped.jump_to(u64(position))
    expect jumped.raw() == stepped.raw()
  }
}

test "the last position is followed by the first" {
  stream = Stream.new(1)
  var trial = stream.trial(Int.max_value())
  trial.jump_to(u64.max_value())
  expect trial.raw() == plain_raw(1, [], Int.max_value(), u64.max_value())
  expect trial.raw() == stream.raw_at(Int.max_value(), 0)
}

test "jumping gives the same draws as stepping, even those that reject a value" {
  stream = Stream.new(5)
  var normals = stream.trial(0), numbers = stream.trial(0), slow_normals = 0
  for step in 0..5000 {
    position = u64(step)
    var jumped = stream.trial(0)
    jumped.jump_to(position)
    expect jumped.normal() == normals.normal()
    jumped.jump_to(position)
    expect jumped.below(3 << 61) == numbers.below(3 << 61)
    if ziggurat.quick_normal(stream.raw_at(0, position)) is none { slow_normals += 1 }
  }

  expect slow_normals > 5
}

// Each position of each trial has spare values of its own, for a draw that rejects its raw value.
fn plain_spares(seed: u64, index: TrialIndex, position: u64, attempt: u64) -> Block {
  philox.scramble([seed, 0], [position, u64(index), attempt, 2])
}

fn plain_below(seed: u64, index: TrialIndex, position: u64, limit: Int) -> Int {
  word = i128(1) << 64
  var value = plain_raw(seed, [], index, position), attempt: u64 = 0
  while i128(value) * limit % word < word % limit {
    value = plain_spares(seed, index, position, attempt)[0]
    attempt += 1
  }

  Int(i128(value) * limit / word)
}

// The last limit rejects a third of the values, which is as many as any does.
test "whole numbers agree with the plain version" (seed: u64, index: TrialIndex, start: u64) {
  for limit in [1, 1000, Int.max_value(), Int((i128(1) << 64) / 3) + 1] {
    var trial = Stream.new(seed).trial(index)
    trial.jump_to(start)
    for step in 0..40 {
      expect trial.below(limit) == plain_below(seed, index, start +% u64(step), limit)
    }
  }
}

test "a normal draw's spare values are those of its own trial and position" {
  index = each(0, 1 << 32, Int.max_value())
  start = each(u64(0), 1 << 32, u64.max_value() - 2000)
  var trial = Stream.new(18).trial(index), slow_normals = 0
  trial.jump_to(start)
  for step in 0..4000 {
    position = start +% u64(step)
    value = plain_raw(18, [], index, position)
    expect trial.normal()
      == ziggurat.normal(value, attempt => plain_spares(18, index, position, attempt))
    if ziggurat.quick_normal(value) is none { slow_normals += 1 }
  }

  expect slow_normals > 5
}

test "a Poisson count takes one position, and its spare values are its own" (
  seed: u64,
  index: TrialIndex,
  start: u64,
) {
  var trial = Stream.new(seed).trial(index)
  trial.jump_to(start)
  for step, rate in [1.3, 0.0, 30.0, 1e6, 0.0001, 2500.0, 29.99, 47.3] {
    position = start +% u64(step)
    value = plain_raw(seed, [], index, position)
    expect trial.poisson(rate)
      == poisson.draw(rate, value, attempt => plain_spares(seed, index, position, attempt))
    expect trial.position == position +% 1
  }
}

fn lone_count(rate: F64, index: TrialIndex = 0) -> Int {
  var trial = Stream.new(2027).trial(index)
  trial.poisson(rate)
}

// The first rate is spread over the allowed exponents, and the second over the allowed range.
test "any allowed rate gives a count that's near it" (bits: u64, index: TrialIndex) {
  for rate in [F64.from_bits(bits % (1e6.bits() + 1)), 1e6 * uniform.fraction(bits)] {
    expect F64(lone_count(rate, index)).is_near(rate, 10.0 + 10.0 * rate.sqrt())
  }
}

expect lone_count(0.0) == 0 and lone_count(-0.0) == 0

// The number of draws varies, and so does the sign.
fn damage(edit trial: Trial) -> Int {
  var cents = 0
  for _ in 0..trial.below(7) { cents += trial.below(2_000_000) - 500_000 }
  cents
}

fn plain_total(stream: Stream, first: TrialIndex, count: Int) -> i128 {
  var sum = i128(0)
  for offset in 0..count {
    var trial = stream.trial(first + offset)
    sum += damage(edit trial)
  }

  sum
}

test "a long run's total is that of a plain loop" {
  // Each part has full groups and a partial one.
  count = 1024 * (group_size + 5) + 7
  expect Stream.new(1).total(count, damage, 11) == plain_total(Stream.new(1), 11, count)
}

// Takes up to `steps` draws, and mixes them so that their order matters. Every seventh trial jumps
// part of the way through.
fn walk(edit trial: Trial, steps: Int) -> Int {
  var mixed: u64 = 0
  for step in 0..steps - trial.index % 3 {
    if step == 2 and trial.index % 7 == 0 { trial.jump_to(mixed % 24) }
    mixed = mixed *% 31 +% trial.raw()
  }

  Int.wrap(mixed)
}

// A part has to have several groups before it makes more than one block in advance.
test "values that are made in advance are those of a lone trial" {
  steps = each(4, 6, 9, 14, 16, 30)
  size = each(3 * group_size + 5, 3 * group_size + fewest_in_lanes)
  first = each(0, Int.max_value() - size + 1)
  stream = Stream.new(10)
  var next = 0
  stream.each_trial(first, size, (_, edit trial) => {
    var lone = stream.trial(first + next)
    expect walk(edit trial, steps) == walk(edit lone, steps)
    next += 1
  })

  expect next == size
}

test "choices that look ahead to the next trial are those of a lone trial" {
  stream = Stream.new(13)
  choices = WeightedTable.new(List.filled_by(100, i => i % 7))
  stream.each_trial(0, 2 * group_size + 1, (_, edit trial) => {
    for position in 0..head_size + 2 {
      expect trial.choose(choices)
        == choices.outcome_of(plain_raw(13, [], trial.index, u64(position)))
    }
  })
}

// A quarter of the values are rejected below this limit, so the spare values are compared too.
fn draw_each_kind(edit trial: Trial) -> List<u64> {
  [
    trial.uniform().bits(),
    u64(trial.below(3 << 61)),
    trial.normal().bits(),
    trial.raw(),
    u64(trial.poisson(1.3)),
    u64(trial.poisson(47.3)),
  ]
}

test "every kind of draw in a run is that of a lone trial that jumps there" {
  rounds = each(1, 2, 5)
  stream = Stream.new(16)
  stream.each_trial(0, 20 * group_size + 1, (_, edit trial) => {
    for _ in 0..rounds {
      var lone = stream.trial(trial.index)
      lone.jump_to(trial.position)
      expect draw_each_kind(edit trial) == draw_each_kind(edit lone)
    }
  })
}

test "a trial that's replaced in a run doesn't disturb the next" {
  stream = Stream.new(11)
  stream.each_trial(0, 3 * group_size, (_, edit trial) => {
    var lone = stream.trial(trial.index)
    expect walk(edit trial, 12) == walk(edit lone, 12)
    trial = Stream.new(12).trial(1)
    for position in 0..12 { expect trial.raw() == plain_raw(12, [], 1, u64(position)) }
  })
}

type BatchSize = Int where 0 <= it <= 3000

test "a total is that of a plain loop, however it's split into batches" (
  seed: u64,
  first: u32,
  early: BatchSize,
  late: BatchSize,
) {
  stream = Stream.new(seed)
  expected = plain_total(stream, first, early + late)
  expect stream.total(early + late, damage, first) == expected
  expect stream.total(late, damage, first + early) + stream.total(early, damage, first) == expected
}

test "a fold sees each trial once, in order and at position 0" {
  count = each(0, 1, 1023, 1024, 1025, 5000)
  first = each(0, 17, Int.max_value() - 4999)
  seen = Stream.new(7).fold(
    count,
    List<(Int, u64)>(),
    (edit list, edit trial) => list.push((trial.index, trial.position)),
    (edit list, take later) => list.append(later),
    first,
  )

  expect seen == List.filled_by(count, offset => (first + offset, u64(0)))
}

// A fold as NOTES.md describes it, with lone trials on one core. It shares no code with parts.stet.
fn plain_fold<Tally: Owned + Copy>(
  stream: Stream,
  count: Int,
  empty: Tally,
  add: fn(edit Tally, edit Trial),
  join: fn(edit Tally, take Tally),
  first: TrialIndex,
) -> Tally {
  var tallies = List.filled(1024, empty)
  for part in 0..1024 {
    for offset in count * part / 1024..count * (part + 1) / 1024 {
      var trial = stream.trial(first + offset)
      add(edit tallies[part], edit trial)
    }
  }

  while tallies.size > 1 {
    for pair in 0..tallies.size / 2 {
      var tally = tallies[2 * pair]
      join(edit tally, tallies[2 * pair + 1])
      tallies[pair] = tally
    }

    tallies.truncate(tallies.size / 2)
  }

  tallies[0]
}

fn expect_plain_float(stream: Stream, count: Int, first: TrialIndex) {
  expect stream.fold(count, 0.0, add_float, join_floats, first).bits()
    == plain_fold(stream, count, 0.0, add_float, join_floats, first).bits()
}

test "a tally of floats has the plain fold's bits" (seed: u64, count: BatchSize, first: u32) {
  expect_plain_float(Stream.new(seed), count, first)
}

test "a tally of floats has the plain fold's bits when its parts have several groups" {
  expect_plain_float(Stream.new(14), 140_003, 5)
}

// Two sums can round alike by luck, so this tally spells out every step, and each copy of `empty`.
test "a fold of any size cuts and joins as the plain fold does" {
  count = each(0, 1, 2, 3, 31, 32, 33, 100, 999, 1000, 1023, 1024, 1025, 4096, 4097, 40_000)
  first = each(0, Int.max_value() - max(count - 1, 0))
  stream = Stream.new(15)
  expect stream.fold(count, Text("e"), spell_trial, spell_join, first)
    == plain_fold(stream, count, Text("e"), spell_trial, spell_join, first)
}

fn spell_trial(edit text: Text, edit trial: Trial) { text.add(" {trial.index % 100_000}") }

fn spell_join(edit text: Text, take later: Text) { text = "({text} {later})" }

// The figures are the owner's.
test "a fold counts its starting tally once for each part" {
  (start, counted) = each((0, 10), (100, 102_410))
  expect counted == Stream.new(2027)
    .fold(10, start, (edit n, edit _) => { n += 1 }, (edit n, take later) => { n += later })
}

// The tally is a list, so an entry that's repeated, lost or out of order would show.
test "batches that are joined to an opening tally carry on from it, as a plain loop would" (
  opening: List<u64>,
  first: u32,
  sizes: [BatchSize; 3],
) {
  stream = Stream.new(21)
  var tally = opening, next = Int(first)
  for size in sizes {
    tally.append(
      stream.fold(
        size,
        List<u64>(),
        (edit list, edit trial) => list.push(trial.raw()),
        (edit list, take later) => list.append(later),
        next,
      )
    )

    next += size
  }

  expect tally == opening + List.filled_by(next - first, k => plain_raw(21, [], first + k, 0))
}

// An array is stored inline, so each copy of this tally takes 3.2 MB wherever it's kept.
test "a tally may be a large array" {
  counts = Stream.new(19).fold(
    5000,
    [0; 400_000],
    (edit bins, edit trial) => { bins[trial.index % 2] += 1 },
    (edit bins, take later) => {
      for bin in 0..2 { bins[bin] += later[bin] }
    },
  )

  expect counts[0] == 2500 and counts[1] == 2500
}

test "a total can pass the range of an Int" {
  amount = each(Int.max_value(), Int.min_value())
  expect Stream.new(8).total(5000, (edit _) => amount) == i128(amount) * 5000
}

// Streams and lone trials, against plain versions. runs.tests has the tests of totals and folds.

// The plain version keeps no block, and scrambles once for every value.
fn plain_raw(seed: u64, children: [u64], index: TrialIndex, position: u64) -> u64 {
  var key: [u64; 2] = [seed, 0]
  for child in children {
    words = philox.scramble(key, [child, 0, 0, 1])
    key = [words[0], words[1]]
  }

  philox.scramble(key, [position / 4, u64(index), 0, 0])[position % 4]
}

type Move = step | jump_near(u8) | jump_far(u64)

test "steps and jumps agree with the plain version" (
  seed: u64,
  children: List<u64>,
  index: TrialIndex,
  moves: List<Move>,
) {
  var stream = Stream.new(seed)
  for child in children { stream = stream.child(child) }

  var trial = stream.trial(index), position: u64 = 0
  for move in moves {
    match move {
      :step => {}
      :jump_near(to) => position = to
      :jump_far(to) => position = to
    }

    if move is not :step { trial.jump_to(position) }
    expected = plain_raw(seed, children, index, position)
    expect trial.raw() == expected and stream.raw_at(index, position) == expected
    position = position +% 1
    expect trial.position == position
  }
}

test "jumping gives the same raw value as stepping" {
  stream = Stream.new(2027)
  var stepped = stream.trial(5)
  for position in 0..1000 {
    var jumped = stream.trial(5)
    jumped.jump_to(u64(position))
    expect jumped.raw() == stepped.raw()
  }
}

test "the last position is followed by the first" {
  stream = Stream.new(1)
  var trial = stream.trial(Int.max_value())
  trial.jump_to(u64.max_value())
  expect trial.raw() == plain_raw(1, [], Int.max_value(), u64.max_value())
  expect trial.raw() == stream.raw_at(Int.max_value(), 0)
}

test "jumping gives the same draws as stepping, even those that reject a value" {
  stream = Stream.new(5)
  var normals = stream.trial(0), numbers = stream.trial(0), slow_normals = 0
  for step in 0..5000 {
    position = u64(step)
    var jumped = stream.trial(0)
    jumped.jump_to(position)
    expect jumped.normal() == normals.normal()
    jumped.jump_to(position)
    expect jumped.below(3 << 61) == numbers.below(3 << 61)
    if ziggurat.quick_normal(stream.raw_at(0, position)) is none { slow_normals += 1 }
  }

  expect slow_normals > 5
}

// Each position of each trial has spare values of its own, for a draw that rejects its raw value.
fn plain_spares(seed: u64, index: TrialIndex, position: u64, attempt: u64) -> Block {
  philox.scramble([seed, 0], [position, u64(index), attempt, 2])
}

fn plain_below(seed: u64, index: TrialIndex, position: u64, limit: Int) -> Int {
  word = i128(1) << 64
  var value = plain_raw(seed, [], index, position), attempt: u64 = 0
  while i128(value) * limit % word < word % limit {
    value = plain_spares(seed, index, position, attempt)[0]
    attempt += 1
  }

  Int(i128(value) * limit / word)
}

// The last limit rejects a third of the values, which is as many as any does.
test "whole numbers agree with the plain version" (seed: u64, index: TrialIndex, start: u64) {
  for limit in [1, 1000, Int.max_value(), Int((i128(1) << 64) / 3) + 1] {
    var trial = Stream.new(seed).trial(index)
    trial.jump_to(start)
    for step in 0..40 {
      expect trial.below(limit) == plain_below(seed, index, start +% u64(step), limit)
    }
  }
}

test "a normal draw's spare values are those of its own trial and position" {
  index = each(0, 1 << 32, Int.max_value())
  start = each(u64(0), 1 << 32, u64.max_value() - 2000)
  var trial = Stream.new(18).trial(index), slow_normals = 0
  trial.jump_to(start)
  for step in 0..4000 {
    position = start +% u64(step)
    value = plain_raw(18, [], index, position)
    expect trial.normal()
      == ziggurat.normal(value, attempt => plain_spares(18, index, position, attempt))
    if ziggurat.quick_normal(value) is none { slow_normals += 1 }
  }

  expect slow_normals > 5
}

test "a Poisson count takes one position, and its spare values are its own" (
  seed: u64,
  index: TrialIndex,
  start: u64,
) {
  var trial = Stream.new(seed).trial(index)
  trial.jump_to(start)
  for step, rate in [1.3, 0.0, 30.0, 1e6, 0.0001, 2500.0, 29.99, 47.3] {
    position = start +% u64(step)
    value = plain_raw(seed, [], index, position)
    expect trial.poisson(rate)
      == poisson.draw(rate, value, attempt => plain_spares(seed, index, position, attempt))
    expect trial.position == position +% 1
  }
}

fn lone_count(rate: F64, index: TrialIndex = 0) -> Int {
  var trial = Stream.new(2027).trial(index)
  trial.poisson(rate)
}

// The first rate is spread over the allowed exponents, and the second over the allowed range.
test "any allowed rate gives a count that's near it" (bits: u64, index: TrialIndex) {
  for rate in [F64.from_bits(bits % (1e6.bits() + 1)), 1e6 * uniform.fraction(bits)] {
    expect F64(lone_count(rate, index)).is_near(rate, 10.0 + 10.0 * rate.sqrt())
  }
}

expect lone_count(0.0) == 0 and lone_count(-0.0) == 0

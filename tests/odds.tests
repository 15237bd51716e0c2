// Whether draws have their odds, and are unrelated to each other. test/odds.stet has larger
// samples.
import hailstorm { Stream, WeightedTable }
import /test/helpers/statistics { fits, fits_evenly, normal_odds_above }

test "uniform draws are spread evenly" {
  var trial = Stream.new(1).trial(0), counts = List.filled(100, 0)
  for _ in 0..100_000 {
    counts[(trial.uniform() * 100.0).to_int() else panic("not finite")] += 1
  }

  expect fits_evenly(counts)
}

// Without rejection, two thirds of the numbers below this limit would have three raw values each,
// and the rest two.
test "whole numbers are spread evenly, even below a huge limit" {
  limit = each(6, 3 << 61)
  var trial = Stream.new(2).trial(0), counts = List.filled(6, 0)
  for _ in 0..30_000 { counts[trial.below(limit) % 6] += 1 }
  expect fits_evenly(counts)
  expect trial.position == 30_000
}

test "normal draws follow the bell curve" {
  var trial = Stream.new(4).trial(0), counts = List.filled(200, 0)
  for _ in 0..200_000 {
    counts[(normal_odds_above(trial.normal()) * 200.0).to_int() else panic("not finite")] += 1
  }

  expect fits_evenly(counts)
}

test "weighted choices follow their weights" {
  choices = WeightedTable.new([60, 0, 25, 14, 1])
  var trial = Stream.new(6).trial(0), counts = List.filled(5, 0)
  for _ in 0..50_000 { counts[trial.choose(choices)] += 1 }
  expect counts.remove(1) == 0
  expect fits(counts, [0.60, 0.25, 0.14, 0.01])
}

// Small numbers are the ones that people use, and that would collide if two were added or swapped.
test "nearby seeds, streams, trials and positions share no value" {
  var streams = List<Stream>()
  for seed in 0..4 {
    root = Stream.new(u64(seed))
    streams.push(root)
    for child in 0..4 {
      streams.push(root.child(u64(child)))
      for grandchild in 0..4 { streams.push(root.child(u64(child)).child(u64(grandchild))) }
    }
  }

  var seen = Set<u64>()
  for stream in streams {
    for index in 0..8 {
      var trial = stream.trial(index)
      for _ in 0..16 { seen.add(trial.raw()) }
    }
  }

  expect seen.size == streams.size * 8 * 16
}

type Neighbor = seed | child | parent | trial | position

test "a draw says nothing about its neighbor's" {
  neighbor = each(Neighbor.all)
  root = Stream.new(3)
  var counts = List.filled(64, 0)
  for index in 0..20_000 {
    n = u64(index)
    (a, b) = match neighbor {
      :seed => (Stream.new(2 * n).raw_at(0, 0), Stream.new(2 * n + 1).raw_at(0, 0))
      :child => (root.child(2 * n).raw_at(0, 0), root.child(2 * n + 1).raw_at(0, 0))
      :parent => (root.raw_at(0, 4 * n), root.child(n).raw_at(0, 0))
      :trial => (root.raw_at(2 * index, 0), root.raw_at(2 * index + 1, 0))
      :position => (root.raw_at(index, 0), root.raw_at(index, 1))
    }

    counts[(a >> 61) * 8 + (b >> 61)] += 1
  }

  expect fits_evenly(counts)
}

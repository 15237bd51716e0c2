// Checks the draws' odds at a size that only optimized code can reach.
import hailstorm { Stream, Trial, WeightedTable }
import ./helpers/statistics { fits, normal_odds_above, poisson_odds }

const draws = 200_000_000

fn count_bins(stream: Stream, bins: Size, bin_of: pure fn(edit Trial) -> Int) -> List<Int> {
  stream.fold(
    draws,
    List.filled(bins, 0),
    (edit counts, edit trial) => { counts[bin_of(edit trial)] += 1 },
    (edit counts, take later) => {
      for bin, count in later { counts[bin] += count }
    },
  )
}

fn check_fit(name: Str, counts: [Int], odds_of: fn(Int) -> F64) -> Bool {
  is_right = counts.sum() == draws and fits(counts, List.filled_by(counts.size, odds_of))
  if not is_right { Log.line("{name} don't fit their odds") }
  is_right
}

fn floor(x: F64) -> Int { x.floor().to_int() else panic("a draw isn't finite") }

fn uniform_pairs_fit(stream: Stream) -> Bool {
  counts = count_bins(stream, 1024, (edit trial) => {
    floor(trial.uniform() * 32.0) * 32 + floor(trial.uniform() * 32.0)
  })

  check_fit("pairs of uniform draws", counts, _ => 1.0 / 1024.0)
}

// The bins are 0.01 wide from -5 to 5, and the two at the ends also take what's beyond.
fn normals_fit(stream: Stream) -> Bool {
  counts = count_bins(stream, 1000, (edit trial) => {
    (floor(trial.normal() * 100.0) + 500).clamp(0, 999)
  })

  check_fit("normal draws", counts, bin => odds_from_bin(bin) - odds_from_bin(bin + 1))
}

fn odds_from_bin(bin: Int) -> F64 {
  match bin {
    0 => 1.0
    1000 => 0.0
    else => normal_odds_above(F64(bin - 500) / 100.0)
  }
}

fn choices_fit(stream: Stream) -> Bool {
  weights = List.filled_by(1000, i => 1_000_000 / (i + 1))
  total = F64(weights.sum())
  choices = WeightedTable.new(weights)
  counts = count_bins(stream, weights.size, (edit trial) => trial.choose(choices))
  check_fit("weighted choices", counts, bin => F64(weights[bin]) / total)
}

// Each count from `low` to `high` has a bin, and the two at the ends also take what's beyond.
fn poisson_counts_fit(stream: Stream, rate: F64, low: Int, high: Int) -> Bool {
  counts = count_bins(stream, high - low + 1, (edit trial) => {
    trial.poisson(rate).clamp(low, high) - low
  })

  var odds = List.filled(counts.size, 0.0)
  for count in 0..2 * high {
    odds[count.clamp(low, high) - low] += poisson_odds(rate, count)
  }

  check_fit("Poisson counts at a rate of {rate}", counts, bin => odds[bin])
}

fn main() -> u8 {
  root = Stream.new(1)
  results = [
    uniform_pairs_fit(root.child(0)),
    normals_fit(root.child(1)),
    choices_fit(root.child(2)),
    poisson_counts_fit(root.child(3), 1.3, 0, 11),
    poisson_counts_fit(root.child(4), 29.99, 6, 62),
    poisson_counts_fit(root.child(5), 30.86, 7, 63),
    poisson_counts_fit(root.child(6), 1e6, 996_000, 1_004_000),
  ]
  if results.has(false) { 1 } else { 0 }
}

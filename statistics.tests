// Helpers for the tests of the draws' odds. Those use fixed seeds, so they can't fail by chance.

// Says whether counts are within four standard deviations of what the odds predict, by Pearson's
// chi-squared. A fit that's too good fails too.
pub fn fits(counts: [Int], odds: [F64]) -> Bool {
  require counts.size == odds.size, counts.size > 1

  draws = F64(counts.sum())
  var chi_squared = 0.0
  for i, count in counts {
    expected = draws * odds[i]
    chi_squared += (F64(count) - expected).powi(2) / expected
  }

  // The cube root is close to normal (Wilson and Hilferty).
  freedom = F64(counts.size - 1)
  variance = 2.0 / (9.0 * freedom)
  ((chi_squared / freedom).cbrt() - (1.0 - variance)).abs() < 4.0 * variance.sqrt()
}

pub fn fits_evenly(counts: [Int]) -> Bool {
  fits(counts, List.filled(counts.size, 1.0 / F64(counts.size)))
}

pub fn normal_odds_above(x: F64) -> F64 { (x / 2.0.sqrt()).erfc() / 2.0 }

expect normal_odds_above(1.959964).is_near(0.025, 1e-8)
expect fits_evenly([1020, 985, 1031, 964])
expect not fits_evenly([1150, 985, 1031, 834])

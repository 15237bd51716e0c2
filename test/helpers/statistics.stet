// Helpers for the tests of the draws' odds. Those use fixed seeds, so they can't fail by chance.

// Says whether counts are within four standard deviations of what the odds predict, by Pearson's
// chi-squared. A fit that's too good fails too.
pub fn fits(counts: [Int], odds: [F64]) -> Bool {
  require counts.size == odds.size, counts.size > 1

  draws = F64(counts.sum())
  var chi_squared = 0.0
  for i, count in counts {
    expected = draws * odds[i]
    chi_squared += (F64(count) - expected).powi(2) / expected
  }

  // With under ten bins, chi-squared is too skewed to be judged by its own standard deviation.
  freedom = F64(counts.size - 1)
  if counts.size >= 10 and chi_squared - freedom >= 4.0 * (2.0 * freedom).sqrt() { return false }

  // The cube root is close to normal (Wilson and Hilferty).
  variance = 2.0 / (9.0 * freedom)
  ((chi_squared / freedom).cbrt() - (1.0 - variance)).abs() < 4.0 * variance.sqrt()
}

pub fn fits_evenly(counts: [Int]) -> Bool {
  fits(counts, List.filled(counts.size, 1.0 / F64(counts.size)))
}

pub fn normal_odds_above(x: F64) -> F64 { (x / 2.0.sqrt()).erfc() / 2.0 }

// This is e^-rate * rate^count / count!, for a rate above 0. It checks `odds_of` in poisson.stet,
// so the two have to stay apart.
pub fn poisson_odds(rate: F64, count: Int) -> F64 {
  (F64(count) * rate.ln() - rate - F64(count + 1).ln_gamma()).exp()
}

// These were worked out to 40 digits by a separate program, in Python.
expect poisson_odds(1.3, 0).is_near(0.2725317930340126, 1e-15)
expect poisson_odds(1.3, 8).is_near(5.513704266544094e-5, 1e-18)
expect poisson_odds(2500.0, 2650).is_near(9.395130256315782e-5, 1e-15)
expect poisson_odds(1e6, 1_002_000).is_near(5.400894402150457e-5, 1e-12)

expect normal_odds_above(1.959964).is_near(0.025, 1e-8)
expect fits_evenly([1020, 985, 1031, 964])
expect not fits_evenly([1150, 985, 1031, 834])

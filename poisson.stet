// Turns random bits into a Poisson count.

import ./uniform

// Lays the odds of 0, 1, 2 and so on end to end, and finds the count that the value lands on.
// Rounding can leave a few values past them all. Those give none, and not some far-off count.
fn search(rate: F64, value: u64) -> Int? {
  point = uniform.fraction(value)
  var count = 0, odds = (-rate).exp(), covered = odds
  while covered <= point {
    count += 1
    odds *= rate / F64(count)
    if covered + odds == covered { return none }
    covered += odds
  }

  count
}

import ./statistics { poisson_odds }

// Returns the share of all values that pass, for a test that passes up to some value and then
// fails.
fn share_where(passes: fn(u64) -> Bool) -> F64 {
  var low = 0, high = 1 << 53
  while low < high {
    middle = (low + high) / 2
    if passes(u64(middle) << 11) { low = middle + 1 } else { high = middle }
  }

  F64(low) / F64(1 << 53)
}

fn searched_share_below(rate: F64, count: Int) -> F64 {
  share_where(value => search(rate, value) is some(found) and found < count)
}

// This measures the odds, and doesn't sample them, so it covers counts that no run would meet.
test "a search gives each count its share of the values, and refuses almost none" {
  rate = each(5e-324, 1e-17, 1e-13, 1e-7, 0.0001, 0.5, 1.0, 1.3, 4.0, 7.77, 9.999999)
  for count in 0..60 {
    share = searched_share_below(rate, count + 1) - searched_share_below(rate, count)
    odds = poisson_odds(rate, count)
    expect share.is_near(odds, 3e-16 + 1e-13 * odds)
    if odds < 1e-17 { expect share == 0.0 }
  }

  expect searched_share_below(rate, 60).is_near(1.0, 2e-15)
}

test "a search at a rate of 0 gives 0" (value: u64) {
  expect search(0.0, value) == 0 and search(-0.0, ~value) == 0
}

import ./philox
import /test/helpers/statistics { poisson_odds }

// Returns the share of all values that pass, for a test that passes up to some value and then
// fails.
fn share_where(passes: fn(u64) -> Bool) -> F64 {
  var low = 0, high = 1 << 53
  while low < high {
    middle = (low + high) / 2
    if passes(u64(middle) << 11) { low = middle + 1 } else { high = middle }
  }

  F64(low) / F64(1 << 53)
}

fn searched_share_below(rate: F64, count: Int) -> F64 {
  share_where(value => search(rate, value) is some(found) and found < count)
}

// This measures the odds, and doesn't sample them, so it covers counts that no run would meet.
test "a search gives each count its share of the values, and refuses almost none" {
  rate = each(
    5e-324,
    1e-17,
    1e-13,
    1e-7,
    0.0001,
    0.5,
    1.0,
    1.3,
    4.0,
    7.77,
    9.999999,
    14.05,
    29.66,
    29.999999,
  )
  for count in 0..100 {
    share = searched_share_below(rate, count + 1) - searched_share_below(rate, count)
    odds = poisson_odds(rate, count)
    expect share.is_near(odds, 3e-16 + 1e-13 * odds)
    if odds < 1e-17 { expect share == 0.0 }
  }

  expect searched_share_below(rate, 100).is_near(1.0, 2e-15)
}

test "a search at a rate of 0 gives 0" (value: u64) {
  expect search(0.0, value) == 0 and search(-0.0, ~value) == 0
}

// So skipping the search under this rate changes no count.
expect search(negligible_rate, u64.max_value()) == 0

// No sample of a seed's counts would meet a value that a search refuses.
test "a search that refuses its value goes on with each spare block's second word" {
  (rate, refused, kept) = (4.0, u64.max_value(), u64(1) << 63)
  expect search(rate, refused) is none and search(rate, kept) == 4

  last = each(u64(0), 1, 2)
  expect 4 == draw(rate, refused, attempt => {
    expect attempt <= last
    [0, if attempt == last { kept } else { refused }, 0, 0]
  })
}

// The share of the values that fall before this count's place.
fn Hat.share_below(self, count: Int) -> F64 {
  share_where(value => @place(uniform.fraction(value) - 0.5) < F64(count))
}

// Up to about 100 counts, which reach out to odds of about 10^-15 or less.
fn counts_around(rate: F64) -> List<Int> {
  low = (rate - 8.0 * rate.sqrt()).to_int_clamped(low: 0)
  high = (rate + 8.0 * rate.sqrt() + 10.0).to_int_clamped(low: 0)
  step = (high - low).ceil_div(100)
  List.filled_by((high - low) / step + 1, i => low + i * step)
}

// The hat is lowest at one end of a count's offsets, and highest at the one that's nearest to 0.
fn expect_hat_fits(rate: F64) {
  hat = Hat.new(rate)
  for count in counts_around(rate) {
    (start, end) = (hat.share_below(count) - 0.5, hat.share_below(count + 1) - 0.5)
    odds = poisson_odds(rate, count)
    expect odds < min(hat.height(start), hat.height(end))

    nearest = 0.0.clamp(start, end)
    if nearest.abs() <= sure_offset { expect hat.sure_share * hat.height(nearest) < odds }
  }
}

// The fit is tightest at low rates, where it swings with the rate's fraction.
test "the hat is over the odds, and its sure share is under them, at low rates" {
  tens = each(0..9)
  for step in 0..200 {
    expect_hat_fits(least_hat_rate + F64(200 * tens + step) / 20.0)
  }
}

test "the hat is over the odds, and its sure share is under them, up to the highest rate" {
  for step in 0..=400 { expect_hat_fits(10.0.pow(2.0 + F64(step) / 100.0)) }
}

// The share of all pairs of values that give this count, by the midpoint rule.
fn Hat.kept_share(self, count: Int) -> F64 {
  start = @share_below(count)
  width = (@share_below(count + 1) - start) / 128.0
  var kept = 0.0
  for slice in 0..128 {
    first = u64(((start + (F64(slice) + 0.5) * width) * F64(1 << 53)).to_int_clamped()) << 11
    kept += width * share_where(second => @attempt(first, ~second) == count)
  }

  kept
}

// The tolerance is for the midpoint rule.
test "attempts keep each count in proportion to its odds, however rare it is" {
  rate = each(30.0, 30.185, 30.86, 2500.0, 1e6)
  hat = Hat.new(rate)
  for count in counts_around(rate) {
    odds = poisson_odds(rate, count)
    expect (hat.kept_share(count) * hat.area).is_near(odds, 1e-17 + 1e-5 * odds)
  }
}

// Together these two settle the odds, with no use of their formula.
test "each count's odds follow from the last one's, and they add up to 1" {
  rate = each(30.0, 30.185, 2500.0, 999_999.5, 1e6)
  counts = counts_around(rate)
  var sum = 0.0
  for count in counts[0]..=counts[counts.size - 1] {
    (odds, next) = (odds_of(rate, F64(count)), odds_of(rate, F64(count + 1)))
    expect next.is_near(odds * rate / F64(count + 1), 1e-8 * next)
    sum += odds
  }

  expect sum.is_near(1.0, 1e-8)
}

test "extreme bits never give a count that's far off" {
  rate = each(5e-324, 1e-10, 0.0001, 1.3, 4.0, 9.999999, 10.0, 29.999999, 30.0, 2500.0, 1e6)
  extremes = [u64(0), 1 << 11, 1 << 63, u64.max_value() - (1 << 40), u64.max_value()]
  words = [each(extremes), each(extremes), 0, 0]
  count = draw(rate, each(extremes), attempt => {
    if attempt == 0 { words } else { philox.scramble([1, 2], [attempt, 0, 0, 0]) }
  })

  expect poisson_odds(rate, count) > 1e-17
}

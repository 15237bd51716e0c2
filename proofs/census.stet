// Why a part's bands add up to its levels.
part of census

// To a proof, this is none if the call fails or never returns.
fn part_for<E>(
  start: Int,
  end: Int,
  losses: [Int],
  amounts_in: pure fn(Int, Int) -> List<Int> fails E,
) -> Part? {
  Part.of(start, end, losses, amounts_in) catch _ { return none }
}

spec fn ascends(losses: [Int]) -> Bool {
  every j in 0..losses.size {
    every i in 0..j { losses[i] < losses[j] }
  }
}

spec fn counts_from(bands: [Band], first: Int) -> Int {
  decreases bands.size - first

  if 0 <= first < bands.size { bands[first].count + counts_from(bands, first + 1) } else { 0 }
}

spec fn totals_from(bands: [Band], first: Int) -> Int {
  decreases bands.size - first

  if 0 <= first < bands.size { bands[first].total + totals_from(bands, first + 1) } else { 0 }
}

// Whether this level has what's in the bands after the k-th, and that one's ties.
spec fn Level.follows_from(self, bands: [Band], k: Int) -> Bool {
  require 0 <= k < bands.size

  @above == counts_from(bands, k + 1)
    and @above_total == totals_from(bands, k + 1)
    and @ties == bands[k].ties
}

spec fn are_bands_of(bands: [Band], losses: [Int], amounts: [Int]) -> Bool {
  bands.size == losses.size
    and totals_from(bands, 0) == amounts.sum()
    and every k in 0..bands.size {
      counts_from(bands, k + 1) == count_above(amounts, losses[k])
        and totals_from(bands, k + 1) == total_above(amounts, losses[k])
        and bands[k].ties == count_ties(amounts, losses[k])
    }
}

spec fn has_one_more(before: [Band], after: [Band], number: Int, amount: Int) -> Bool {
  0 <= number < before.size
    and after.size == before.size
    and after[number].count == before[number].count + 1
    and after[number].total == before[number].total + amount
    and every k in 0..before.size { k == number or after[k] == before[k] }
}

proof fn sums_grow(before: [Band], after: [Band], number: Int, amount: Int, first: Int) {
  require has_one_more(before, after, number, amount), first >= 0
  decreases before.size - first
  claim counts_from(after, first)
    == counts_from(before, first) + if first <= number { 1 } else { 0 }
  claim totals_from(after, first)
    == totals_from(before, first) + if first <= number { amount } else { 0 }

  if first < before.size { sums_grow(before, after, number, amount, first + 1) }
}

proof fn one_more(
  before: [Band],
  after: [Band],
  losses: [Int],
  amounts: [Int],
  amount: Int,
  number: Int,
) {
  require ascends(losses), are_bands_of(before, losses, amounts)
  require has_one_more(before, after, number, amount)
  require amount <= losses[number], number == 0 or losses[number - 1] < amount
  require after[number].ties == before[number].ties + Int(amount == losses[number])
  claim are_bands_of(after, losses, amounts + [amount])

  sums_grow(before, after, number, amount, 0)
  prove every k in 0..after.size {
    counts_from(after, k + 1) == count_above(amounts + [amount], losses[k])
      and totals_from(after, k + 1) == total_above(amounts + [amount], losses[k])
      and after[k].ties == count_ties(amounts + [amount], losses[k])
  } by {
    sums_grow(before, after, number, amount, k + 1)
  }
}

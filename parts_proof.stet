// What the claims about parts are stated in. Only proofs use this.
part of parts

// An amount for each of a run's trials, or none for one that fails.
pub spec data Amounts { items: List<Int?> }

// The sum of those in `start..end`, if none is missing.
pub spec fn Amounts.sum(self, start: Int, end: Int) -> Int? {
  decreases end - start

  if end <= start { return 0 }
  last = try @items.get(end - 1)
  (try @sum(start, end - 1)) + (try last)
}

// Whether `sum_of` is right about every part of `0..count` that it returns a sum for.
pub spec fn Amounts.are_added_by<E>(
  self,
  count: Int,
  sum_of: pure fn(Int, Int) -> i128 fails E,
) -> Bool {
  every start: Int {
    every end: Int {
      if 0 <= start < end <= count and sum_for(start, end, sum_of) is some(sum) {
        @sum(start, end) == sum
      }
    }
  }
}

// To a proof, this is none if the call fails or never returns.
fn sum_for<E>(start: Int, end: Int, sum_of: pure fn(Int, Int) -> i128 fails E) -> i128? {
  sum_of(start, end) catch _ { return none }
}

proof fn sums_join(amounts: Amounts, start: Int, middle: Int, end: Int) {
  require start <= middle <= end
  decreases end - middle
  claim if amounts.sum(start, middle) is some(early) and amounts.sum(middle, end) is some(late) {
    amounts.sum(start, end) == early + late
  }

  if middle < end { sums_join(amounts, start, middle, end - 1) }
}

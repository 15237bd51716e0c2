// What the claims about a total and a summary are stated in. Only proofs use this.

// All the amounts of a run, which the code never holds. The trials are numbered from 0. One that
// fails or never ends is missing, and has a 0 in place of its amount.
pub spec data Run { amounts: List<Int>, is_missing: List<Bool> }

// The sum of the amounts in `start..end`, if none is missing.
pub spec fn Run.sum(self, start: Int, end: Int) -> Int? {
  decreases end - start

  if end <= start { return 0 }
  if try @is_missing.get(end - 1) { return none }
  (try @sum(start, end - 1)) + (try @amounts.get(end - 1))
}

// Whether `amounts_in` is right about every range of the run that it returns amounts for.
pub spec fn Run.is_read_by<E>(self, amounts_in: pure fn(Int, Int) -> List<Int> fails E) -> Bool {
  opaque

  every start: Int {
    every end: Int {
      if 0 <= start < end <= @amounts.size <= Int.max_value()
          and batch_for(start, end, amounts_in) returns some(batch) {
        batch == @amounts[start..end]
      }
    }
  }
}

// To a proof, this is none if the call fails or never returns.
pub fn batch_for<E>(
  start: Int,
  end: Int,
  amounts_in: pure fn(Int, Int) -> List<Int> fails E,
) -> List<Int>? {
  amounts_in(start, end) catch _ { return none }
}

pub spec fn Run.has_batch(self, start: Int, end: Int, batch: [Int]) -> Bool {
  0 <= start <= end <= @amounts.size and batch == @amounts[start..end]
}

pub spec fn count_above(amounts: [Int], loss: Int) -> Int { amounts.count(amount => amount > loss) }

pub spec fn total_above(amounts: [Int], loss: Int) -> Int {
  amounts.sum(amount => if amount > loss { amount } else { 0 })
}

pub spec fn count_ties(amounts: [Int], loss: Int) -> Int { amounts.count(amount => amount == loss) }

// Ahead of a trial are those with more, and the earlier ones with as much. Ranks count from 1.
pub spec fn Run.rank_of(self, offset: Int) -> Int {
  require 0 <= offset < @amounts.size

  count_above(@amounts, @amounts[offset]) + count_ties(@amounts[..offset], @amounts[offset]) + 1
}

pub spec fn Run.has(self, offset: Int, amount: Int) -> Bool {
  0 <= offset < @amounts.size and @amounts[offset] == amount
}

pub spec fn Run.has_at_rank(self, rank: Int, offset: Int, amount: Int) -> Bool {
  @has(offset, amount) and @rank_of(offset) == rank
}

// The total of the first `rank` trials, if the last of them has this amount.
pub spec fn Run.total_up_to(self, rank: Int, amount: Int) -> Int {
  total_above(@amounts, amount) + (rank - count_above(@amounts, amount)) * amount
}

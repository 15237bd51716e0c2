// Why dealing the tickets works out exactly. Only proofs use this.
part of weighted

spec fn has_no_repeats(indexes: [Size]) -> Bool {
  every j in 0..indexes.size {
    every i in 0..j { indexes[i] != indexes[j] }
  }
}

// If one is below the mean, they can't all be at most the mean.
proof fn some_have_more(tickets: [i128], mean: Int, index: Int) {
  require tickets.sum() == mean * tickets.size, 0 <= index < tickets.size, tickets[index] < mean
  require every count in tickets { count >= 0 }
  claim any count in tickets { count > mean }

  if every count in tickets { count <= mean } {
    sum_bounds(tickets.without(index), count => count, 0, mean)
  }
}

// Whether the column at this index gives tickets only to outcomes whose share has some.
spec fn Column.serves_only_holders(self, index: Int, shift: Shift, shares: [i128]) -> Bool {
  @alias < shares.size
    and shares[@alias] > 0
    and 0 <= index < shares.size
    and (@cut <= (1 << shift) * index or shares[index] > 0)
}

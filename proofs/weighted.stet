// Why dealing the tickets works out exactly. Only proofs use this.
part of weighted

spec fn has_no_repeats(indexes: [Size]) -> Bool {
  every j in 0..indexes.size {
    every i in 0..j { indexes[i] != indexes[j] }
  }
}

// If one is below the mean, they can't all be at most the mean.
proof fn some_have_more(tickets: [i128], mean: Int, index: Int) {
  require tickets.sum() == mean * tickets.size, 0 <= index < tickets.size, tickets[index] < mean
  require every count in tickets { count >= 0 }
  claim any count in tickets { count > mean }
}

// Whether the column at this index gives tickets only to outcomes whose share has some.
spec fn Column.serves_only_holders(self, index: Int, shift: Shift, shares: [i128]) -> Bool {
  @alias < shares.size
    and shares[@alias] > 0
    and 0 <= index < shares.size
    and (@cut <= (1 << shift) * index or shares[index] > 0)
}

proof fn all_are_mean(tickets: [i128], mean: Int) {
  require tickets.sum() == mean * tickets.size,
    every count in tickets { mean <= count <= all_tickets }
  claim every i in 0..tickets.size { tickets[i] == mean }
}

// How many of the first `count` tickets of the column at this index give the outcome.
spec fn Column.tickets_for(self, index: Int, capacity: Int, count: Int, outcome: Int) -> Int {
  own = max(0, min(@cut - capacity * index, count))
  (if outcome == index { own } else { 0 }) + (if outcome == @alias { count - own } else { 0 })
}

// How many tickets of the columns in `0..end` give the outcome.
spec fn tickets_in(columns: [Column], end: Int, capacity: Int, outcome: Int) -> Int {
  require 0 <= end <= columns.size
  decreases end

  if end == 0 { return 0 }
  tickets_in(columns, end - 1, capacity, outcome)
    + columns[end - 1].tickets_for(end - 1, capacity, capacity, outcome)
}

proof fn start_full(columns: [Column], end: Int, capacity: Int, outcome: Int) {
  require 0 <= end <= columns.size, capacity > 0
  require every i, column in columns { column.cut == 0 and column.alias == i }
  decreases end
  claim tickets_in(columns, end, capacity, outcome) == if 0 <= outcome < end { capacity } else { 0 }

  if end > 0 { start_full(columns, end - 1, capacity, outcome) }
}

proof fn one_column_differs(
  before: [Column],
  after: [Column],
  index: Int,
  end: Int,
  capacity: Int,
  outcome: Int,
) {
  require 0 <= end <= before.size, 0 <= index < before.size, after.size == before.size
  require every i in 0..before.size { i == index or after[i] == before[i] }
  decreases end
  claim tickets_in(after, end, capacity, outcome) - tickets_in(before, end, capacity, outcome)
    == if index < end {
      after[index].tickets_for(index, capacity, capacity, outcome)
        - before[index].tickets_for(index, capacity, capacity, outcome)
    } else {
      0
    }

  if end > 0 {
    one_column_differs(before, after, index, end - 1, capacity, outcome)
  }
}

// Counting by columns gives what asking `outcome_of` about every ticket would.
proof fn columns_count_tickets(choices: WeightedTable, end: Int, outcome: Int) {
  spec capacity = 1 << choices.shift

  require 0 <= end <= choices.columns.size
  decreases end

  claim 0 <= capacity * end <= 1 << 64
  claim choices.tickets_below(capacity * end, outcome)
    == tickets_in(choices.columns, end, capacity, outcome)

  if end > 0 {
    columns_count_tickets(choices, end - 1, outcome)
    column_counts_tickets(choices, end - 1, capacity, outcome)
  }
}

proof fn column_counts_tickets(choices: WeightedTable, index: Int, count: Int, outcome: Int) {
  spec capacity = 1 << choices.shift
  spec start = capacity * index

  require 0 <= index < choices.columns.size,
    0 <= count <= capacity,
    0 <= start,
    start + capacity <= 1 << 64
  decreases count

  claim choices.tickets_below(start + count, outcome)
    == choices.tickets_below(start, outcome)
      + choices.columns[index].tickets_for(index, capacity, count, outcome)

  if count > 0 { column_counts_tickets(choices, index, count - 1, outcome) }
}

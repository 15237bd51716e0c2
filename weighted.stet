// Weighted choices in constant time, by Walker's alias method.
//
// Think of each of the 2^64 raw values as a ticket. Each outcome is given its share of them, and
// they are then dealt into equal columns so that no column holds more than two outcomes. It's all
// done in whole numbers, so no ticket is lost to rounding.

part proofs/weighted

const all_tickets: i128 = 1 << 64

// Why a list of weights can't make a table. `negative` holds the weight's index.
pub type WeightError = negative(Int) | no_weight | total_too_large

WeightError is Shown {
  fn text(self) -> Text {
    match self {
      :negative(index) => "the weight at index {index} is negative"
      :no_weight => "no weight is above zero"
      :total_too_large => "the weights add up to more than 2^63 - 1"
    }
  }
}

// The tickets below `cut` belong to the outcome with this column's index, and the rest to `alias`.
type Column { cut: u64, alias: Size }

// A table never changes, so any number of threads can use the same one.
//
// A ticket's top bits are its column, and `shift` drops the others.
pub type WeightedTable { pub readonly size: Size, shift: Shift, columns: List<Column> }
  where columns.size == 1 << (64 - shift)

type Shift = Int where 1 <= it <= 63

// Prepares a table, in time and memory that are proportional to the number of weights. Each index's
// odds are its weight over the total, to within 2^-64.
pub fn WeightedTable.new(weights: [Int]) -> WeightedTable fails WeightError {
  claim fails == (weights.any(weight => weight < 0) or not (0 < weights.sum() <= Int.max_value()))
  claim if succeeds { result.size == weights.size }
  claim never panics
  claim terminates

  // A refusal gives a true reason.
  claim if fails :negative(index) { 0 <= index < weights.size and weights[index] < 0 }
  claim if fails :no_weight {
    every weight in weights { weight == 0 }
  }

  claim if fails :total_too_large {
    any last in 0..weights.size { weights[..last + 1].sum() > Int.max_value() }
  }

  // Each index has its exact share of the raw values, rounded up or down.
  claim if succeeds {
    every i, weight in weights {
      is_fair_share(result.tickets_below(1 << 64, i), weight, weights.sum())
    }
  }

  // Whatever is drawn is in the list, and has some weight.
  claim if succeeds {
    every ticket: u64 {
      0 <= result.outcome_of(ticket) < weights.size and weights[result.outcome_of(ticket)] > 0
    }
  }

  total = total_weight(weights)

  // There are at least two columns, since a shift by 64 isn't defined.
  shift = 64 - max(1, (weights.size - 1).bit_width())
  var tickets = share_tickets(weights, total)
  tickets.grow_to(1 << (64 - shift), 0)
  spec shares = tickets
  dealt = WeightedTable { size: weights.size, shift, columns: deal(tickets, shift) }
  prove every i, share in shares { dealt.tickets_below(1 << 64, i) == share } by {
    columns_count_tickets(dealt, dealt.columns.size, i)
  }

  dealt
}

// Returns the outcome that holds this ticket.
pub inline fn WeightedTable.outcome_of(self, ticket: u64) -> Int {
  claim never allocates

  index = Int(ticket >> @shift)
  column = @columns[index]
  if ticket < column.cut { index } else { column.alias }
}

// How many of the tickets in `0..end` give this outcome.
spec fn WeightedTable.tickets_below(self, end: Int, outcome: Int) -> Int {
  require 0 <= end <= 1 << 64
  decreases end

  if end == 0 { return 0 }
  @tickets_below(end - 1, outcome) + if @outcome_of(u64(end - 1)) == outcome { 1 } else { 0 }
}

// Whether `count` is less than one away from 2^64 * weight / total.
spec fn is_fair_share(count: Int, weight: Int, total: Int) -> Bool {
  -total < count * total - (1 << 64) * weight < total
}

// Starts to load what `outcome_of` will read for this ticket.
internal inline fn WeightedTable.prefetch(self, ticket: u64) {
  @columns.prefetch(Int(ticket >> @shift))
}

fn total_weight(weights: [Int]) -> Int fails WeightError {
  claim fails == (weights.any(weight => weight < 0) or not (0 < weights.sum() <= Int.max_value()))
  claim if succeeds { result == weights.sum() }
  claim if fails :negative(index) { 0 <= index < weights.size and weights[index] < 0 }
  claim if fails :no_weight {
    every weight in weights { weight == 0 }
  }

  claim if fails :total_too_large {
    any last in 0..weights.size { weights[..last + 1].sum() > Int.max_value() }
  }

  var total = 0
  for index, weight in weights {
    if weight < 0 { fail :negative(index) }
    total = total.checked_add(weight) else fail :total_too_large
  }

  if total == 0 { fail :no_weight }
  total
}

// It rounds the running total and not each share, so that the shares add up to all the tickets.
fn share_tickets(weights: [Int], total: Int) -> List<i128> {
  require total > 0
  proved require total == weights.sum(), every weight in weights { weight >= 0 }
  claim result.size == weights.size
  claim result.sum() == all_tickets and every count in result { count >= 0 }
  claim every i, weight in weights {
    if weight == 0 { result[i] == 0 }
  }

  claim every i, weight in weights { is_fair_share(result[i], weight, total) }

  var tickets = List<i128>(), weight_so_far = 0, tickets_so_far = i128(0)
  for at, weight in weights {
    invariant weight_so_far == weights[..at].sum() and 0 <= weight_so_far <= total
    invariant tickets_so_far == all_tickets * weight_so_far / total
    invariant tickets.sum() == tickets_so_far and every count in tickets { count >= 0 }

    weight_so_far += weight
    due = all_tickets * weight_so_far / total

    // Both ends of the share are rounded down, so their difference is off by less than one.
    prove is_fair_share(due - tickets_so_far, weight, total)
    tickets.push(due - tickets_so_far)
    tickets_so_far = due
  }

  tickets
}

// Tops up the column of each outcome that can't fill it from one that can, in Vose's order.
fn deal(take tickets: List<i128>, shift: Shift) -> List<Column> {
  proved require tickets.size == 1 << (64 - shift), tickets.sum() == all_tickets
  proved require every count in tickets { count >= 0 }
  claim result.size == (old tickets).size
  claim every i, column in result { column.serves_only_holders(i, shift, old tickets) }
  claim every i, share in old tickets { tickets_in(result, result.size, 1 << shift, i) == share }
  claim never panics
  claim terminates

  spec shares = tickets
  capacity = i128(1) << shift
  prove capacity * tickets.size == all_tickets

  // An outcome that's left with exactly one column's worth keeps the column that it starts with.
  var columns = List.filled_by(tickets.size, index => Column { cut: 0, alias: index })
  var short = List<Size>(), ample = List<Size>()
  for index, count in tickets {
    invariant every i in short { i < index and tickets[i] < capacity }
    invariant every i in ample { i < index and tickets[i] >= capacity }
    invariant every i in 0..index { short.has(i) or ample.has(i) }

    if count < capacity { short.push(index) } else { ample.push(index) }
  }

  prove every i in 0..tickets.size {
    tickets_in(columns, columns.size, capacity, i) == capacity
  } by {
    start_full(columns, columns.size, capacity, i)
  }

  while short.pop() is some(index) {
    // An outcome that's still waiting has the whole of its column, in place of what it's owed.
    invariant every i, share in shares {
      tickets_in(columns, columns.size, capacity, i) - capacity + tickets[i] == share
    }

    invariant every i in short {
      i < columns.size and columns[i] == Column { cut: 0, alias: i }
    }

    invariant every i in ample {
      i < columns.size and columns[i] == Column { cut: 0, alias: i }
    }

    invariant tickets.sum() == all_tickets
    invariant every i in short {
      i < tickets.size and 0 <= tickets[i] < capacity and tickets[i] <= shares[i]
    }

    invariant every i in ample {
      i < tickets.size and capacity <= tickets[i] <= all_tickets and tickets[i] <= shares[i]
    }

    invariant every i, count in tickets { count == capacity or short.has(i) or ample.has(i) }
    invariant has_no_repeats(short) and has_no_repeats(ample)
    invariant every i, column in columns {
      short.has(i) or column.serves_only_holders(i, shift, shares)
    }

    decreases short.size + ample.size

    proof some_have_more(tickets, capacity, index)
    alias = ample.pop() else panic("the tickets fill the columns exactly")
    prove capacity * index + capacity <= all_tickets
    spec before = columns
    columns[index] = Column { cut: u64(capacity * index + tickets[index]), alias }
    spec moved = capacity - tickets[index]
    prove every i in 0..tickets.size {
      tickets_in(columns, columns.size, capacity, i)
        == tickets_in(before, columns.size, capacity, i)
          + (if i == alias { moved } else if i == index { -moved } else { 0 })
    } by {
      one_column_differs(before, columns, index, columns.size, capacity, i)
    }

    tickets[alias] -= capacity - tickets[index]
    tickets[index] = capacity  // Its column is full now, so the list's sum stays the same.
    if tickets[alias] < capacity { short.push(alias) } else { ample.push(alias) }
  }

  proof all_are_mean(tickets, capacity)
  columns
}

// Counts each outcome's tickets through `outcome_of`, by searching for where each column changes
// hands.
fn count_tickets(choices: WeightedTable) -> List<i128> {
  var counts = List.filled(choices.size, i128(0))
  capacity = (i128(1) << 64) / choices.columns.size
  for column in 0..choices.columns.size {
    start = capacity * column
    end = start + capacity
    first = choices.outcome_of(u64(start))
    var low = start, high = end
    while high - low > 1 {
      middle = (low + high) / 2
      if choices.outcome_of(u64(middle)) == first { low = middle } else { high = middle }
    }

    counts[first] += high - start
    counts[choices.outcome_of(u64(end - 1))] += end - high
  }

  counts
}

fn expect_fair_shares(weights: [Int]) {
  total = weights.sum()
  for index, count in count_tickets(WeightedTable.new(weights)) {
    exact = (i128(1) << 64) * weights[index]
    expect exact / total <= count <= (exact + total - 1) / total
    expect (count == 0) == (weights[index] == 0)
  }
}

type Weight = zero | small(u8) | large(u32) | huge(u32)

test "each outcome has its share of the tickets, to within one" (drawn: List<Weight>) {
  weights = drawn.map(weight => match weight {
    :zero => 0
    :small(n) => Int(n)
    :large(n) => Int(n)
    :huge(n) => Int(n) << 20
  })

  if weights.sum() == 0 {
    expect WeightedTable.new(weights) fails :no_weight
  } else {
    expect_fair_shares(weights)
  }
}

test "tables with equal, zero or huge weights give each outcome its share" {
  expect_fair_shares([7])
  expect_fair_shares([5, 5, 5, 5])
  expect_fair_shares([1, 1, 1])
  expect_fair_shares([0, 0, 0, 0, 1])
  expect_fair_shares([Int.max_value(), 0])
  expect_fair_shares([1, Int.max_value() - 2, 0, 1])
  expect_fair_shares(List.filled_by(1025, i => i * i % 97))
}

test "weights that give no odds are refused" {
  expect WeightedTable.new([]) fails :no_weight
  expect WeightedTable.new([0, 0]) fails :no_weight
  expect WeightedTable.new([3, -1, 2]) fails :negative(1)
  expect WeightedTable.new([Int.max_value(), 1]) fails :total_too_large
}

test "a refusal names the first problem in the list" {
  expect WeightedTable.new([-1, 5]) fails :negative(0)
  expect WeightedTable.new([3, 0, 2, -4, -1]) fails :negative(3)
  expect WeightedTable.new([Int.max_value(), -1, 2]) fails :negative(1)
  expect WeightedTable.new([Int.max_value(), 1, -1]) fails :total_too_large
}

expect "{WeightError.negative(2)}" == "the weight at index 2 is negative"
expect "{WeightError.no_weight}" == "no weight is above zero"
expect "{WeightError.total_too_large}" == "the weights add up to more than 2^63 - 1"

fn error_of(amounts: [Int]) -> F64? {
  Squares.of(amounts).standard_error(amounts.size, amounts.sum(amount => i128(amount)))
}

expect error_of([7]) is none
expect error_of([7, 7, 7]) == 0.0
expect error_of([1, 4]) == 1.5
expect error_of([Int.min_value(), Int.min_value()]) == 0.0
expect error_of([Int.min_value(), Int.max_value()]) == 9223372036854775808.0

// With one amount among zeros, the standard error is the mean. The demo rounds it down.
test "a standard error that's a whole number is exact" (mean: u32, zeros: u8) {
  count = Int(zeros) + 2
  expect error_of(List.filled_by(count, i => Int(i == 0) * mean * count)) == F64(mean)
}

test "the sums of the longest run don't overflow" {
  amount = each(Int.min_value(), Int.max_value(), (1 << 32) - 1)
  var squares = Squares.of([amount])
  for _ in 1..63 {
    squares.add(squares)
    squares.add(Squares.of([amount]))
  }

  expect squares.standard_error(Int.max_value(), i128(amount) * Int.max_value()) == 0.0
}

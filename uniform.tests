expect fraction(0) == 0.0
expect fraction(1 << 63) == 0.5
expect fraction(u64.max_value()) == 1.0 - F64.epsilon() / 2.0

test "a fraction is exactly its value's top 53 bits" (value: u64) {
  expect (fraction(value) * F64(1 << 53)).to_int() == Int(value / 2048)
}

// With a limit this large, an answer has few enough values to count them all.
test "every answer has the same number of values" (offset: u64, pick: u64) {
  limit = (1 << 58) + Int(offset % ((1 << 63) - (1 << 58)))
  answer = Int(pick % u64(limit))
  start = (i128(answer) << 64) / limit
  var count = 0
  for step in -2..70 {
    if u64.of(start + step) is some(value) and below(value, limit) == answer { count += 1 }
  }

  expect count == (i128(1) << 64) / limit
}

test "a limit of 1 always gives 0" (value: u64) { expect below(value, 1) == 0 }

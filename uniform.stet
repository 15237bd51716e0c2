// Turns 64 random bits into uniform numbers.

// Returns the top 53 bits as a fraction. An F64 holds that many exactly, so none rounds up to 1.
pub inline fn fraction(value: u64) -> F64 {
  claim 0.0 <= result < 1.0

  F64(Int(value >> 11)) / F64(1 << 53)
}

// Scales a value to `0..limit` by Lemire's method. It returns none for 2^64 % limit of the values,
// which leaves every answer with the same number of them.
pub inline fn below(value: u64, limit: Int) -> Int? {
  require limit > 0
  claim if result is some(number) { 0 <= number < limit }

  range = u64(limit)
  low = value *% range

  // The first test nearly always saves the division.
  if low < range and low < (0 -% range) % range { return none }
  Int(value.mul_high(range))
}

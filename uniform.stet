// Turns 64 random bits into uniform numbers.

import ./philox { Block }

// Returns the top 53 bits as a fraction. An F64 holds that many exactly, so none rounds up to 1.
pub inline fn fraction(value: u64) -> F64 {
  claim 0.0 <= result < 1.0

  F64(Int(value >> 11)) / F64(1 << 53)
}

// Scales a value to `0..limit` by Lemire's method. It returns none for 2^64 % limit of the values,
// which leaves every answer with the same number of them.
pub inline fn below(value: u64, limit: Int) -> Int? {
  require limit > 0
  claim if result is some(number) { 0 <= number < limit }

  // Each answer comes from a run of values, and all the runs are equally long.
  claim every number in 0..limit {
    (result == number) == (0 <= Int(value) - run_start(number, limit) < (1 << 64) / limit)
  }

  range = u64(limit)
  low = value *% range

  prove Int((0 -% range) % range) == (1 << 64) % limit

  // A run is the values whose product with `limit` has this high word, and a low word that's kept.
  prove every number in 0..limit {
    (0 <= Int(value) - run_start(number, limit) < (1 << 64) / limit)
      == ((1 << 64) % limit <= Int(value) * limit - number * (1 << 64) < 1 << 64)
  }

  // The first test nearly always saves the division.
  if low < range and low < (0 -% range) % range { return none }
  Int(value.mul_high(range))
}

// Returns the answer after `below` has given none. `spares` has to give fresh bits for each
// attempt.
pub fn retry_below(limit: Int, spares: fn(u64) -> Block) -> Int {
  require limit > 0
  claim 0 <= result < limit

  var attempt: u64 = 0
  loop {
    if below(spares(attempt)[0], limit) is some(number) { return number }
    attempt += 1
  }
}

// The first value that gives this answer. Its whole run is made of values that a u64 can hold.
spec fn run_start(number: Int, limit: Int) -> Int {
  require 0 <= number < limit
  claim 0 <= result and result + (1 << 64) / limit <= 1 << 64

  (number * (1 << 64) + (1 << 64) % limit + limit - 1) / limit
}

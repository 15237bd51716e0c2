// Works out a standard error from exact sums. With floats, the difference of those sums would lose
// every digit when the amounts are huge and nearly equal.
import big { Integer }

// The sum of some amounts' squares, which is `high * 2^64 + low`. Neither half can overflow, since
// a run has fewer than 2^63 trials.
pub type Squares { high: i128, low: i128 }

pub fn Squares.zero() -> Squares { Squares { high: 0, low: 0 } }

pub fn Squares.of(amounts: [Int]) -> Squares {
  var high = i128(0), low = i128(0)
  for amount in amounts {
    square = i128(amount) * amount
    high += square >> 64
    low += u64.wrap(square)
  }

  Squares { high, low }
}

pub fn Squares.add(edit self, other: Squares) {
  @high += other.high
  @low += other.low
}

// The standard error of the mean of `count` amounts that have these squares and this total.
pub fn Squares.standard_error(self, count: Int, total: i128) -> F64? {
  require count > 0

  if count == 1 { return none }
  squares = Integer.from_i128(@high).shl(64).add(Integer.from_i128(@low))
  spread = squares.mul_int(count).sub(Integer.from_i128(total).pow(2))

  // This rounds only once, so a standard error that's a whole number of cents stays one.
  variance = spread.divide_to_float(Integer.from_int(count).pow(2).mul_int(count - 1))
  (variance else panic("the mean's variance is under 2^126")).sqrt()
}

// Summarizes a run's amounts, without keeping them all.
import ./census
import ./squares { Squares }

pub data Summary {
  count: Int,
  total: i128,
  mean: F64,
  standard_error: F64?,  // of the mean, which a run of one trial doesn't have
}

// `amounts_in(start, end)` runs that range of the trials, which are numbered from 0 here.
pub fn of<E>(count: Int, amounts_in: pure fn(Int, Int) -> List<Int> fails E) -> Summary fails E {
  require count > 0

  var total = i128(0), squares = Squares.zero()
  for part in census.of(count, amounts_in) {
    total += part.total
    squares.add(part.squares)
  }

  Summary {
    count,
    total,
    mean: F64(total) / F64(count),
    standard_error: squares.standard_error(count, total),
  }
}

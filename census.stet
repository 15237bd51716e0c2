// Goes through a run's amounts once, and keeps a few exact sums for each of its parts.
import ./parts
import ./squares { Squares }

// Amounts are read this many at a time, so that they stay in the processor's cache.
pub const batch_size = 2048

pub data Part { total: i128, squares: Squares }

pub fn of<E>(count: Int, amounts_in: pure fn(Int, Int) -> List<Int> fails E) -> List<Part> fails E {
  parts.map(count, (start, end) => Part.of(start, end, amounts_in))
}

fn Part.of<E>(start: Int, end: Int, amounts_in: pure fn(Int, Int) -> List<Int> fails E) -> Part
    fails E {
  var total = i128(0), squares = Squares.zero(), at = start
  while at < end {
    next = at + min(batch_size, end - at)
    batch = amounts_in(at, next)
    for amount in batch { total += amount }
    squares.add(Squares.of(batch))
    at = next
  }

  Part { total, squares }
}

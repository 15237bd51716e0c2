// Goes through a run's amounts once, and keeps a few exact sums for each of its parts.
import ./parts
import ./squares { Squares }

// Amounts are read this many at a time, so that they stay in the processor's cache.
pub const batch_size = 2048

// Each of the parts has a Level for each of the `losses`, which are in ascending order.
pub data Census { losses: List<Int>, parts: List<Part> }

pub data Part { start: Int, end: Int, total: i128, squares: Squares, levels: List<Level> }

// The amounts that are above one loss, and those that equal it.
pub data Level { above: Int, above_total: i128, ties: Int }

// The amounts that are at most one loss, and above the loss before it.
data Band { count: Int = 0, total: i128 = 0, ties: Int = 0 }

pub fn Census.of<E>(
  count: Int,
  wanted: [Int],
  amounts_in: pure fn(Int, Int) -> List<Int> fails E,
) -> Census fails E {
  require count > 0

  // The greatest Int gives every amount a band.
  var losses = (wanted + [Int.max_value()]).sorted()
  losses.dedup()
  counted = parts.map(count, (start, end) => Part.of(start, end, losses, amounts_in))
  Census { losses, parts: counted }
}

// Where this loss is in `losses`, and so in each part's levels.
pub fn Census.level_of(self, loss: Int) -> Int {
  level = @losses.partition_point(other => other < loss)
  if @losses[level] != loss { panic("the census was asked for this loss") }
  level
}

fn Part.of<E>(
  start: Int,
  end: Int,
  losses: [Int],
  amounts_in: pure fn(Int, Int) -> List<Int> fails E,
) -> Part fails E {
  var bands = List.filled(losses.size, Band {}), squares = Squares.zero(), at = start
  while at < end {
    next = at + min(batch_size, end - at)
    batch = amounts_in(at, next)
    add_to_bands(edit bands, losses, batch)
    squares.add(Squares.of(batch))
    at = next
  }

  var levels = List.filled(losses.size, Level { above: 0, above_total: 0, ties: 0 })
  var above = 0, total = i128(0)
  for number in reverse 0..bands.size {
    levels[number] = Level { above, above_total: total, ties: bands[number].ties }
    above += bands[number].count
    total += bands[number].total
  }

  Part { start, end, total, squares, levels }
}

fn add_to_bands(edit bands: [Band], losses: [Int], batch: [Int]) {
  require bands.size == losses.size

  for amount in batch {
    number = losses.partition_point(loss => loss < amount)
    edit band = bands[number]
    band.count += 1
    band.total += amount
    band.ties += Int(amount == losses[number])
  }
}

// Goes through a run's amounts once, and keeps a few exact sums for each of its parts.
import parallel
import ./batches { Batches }
import ./parts
import ./proofs/amounts { Run, count_above, count_ties, total_above }
import ./squares { Squares }

part proofs/census

// Each of the parts has a Level for each of the `losses`, which are in ascending order.
pub data Census { losses: List<Int>, bounds: List<Int>, parts: List<Part> }

pub data Part { start: Int, end: Int, total: i128, squares: Squares, levels: List<Level> }

// The amounts that are above one loss, and those that equal it.
pub data Level { above: Int, above_total: i128, ties: Int }

// The amounts that are at most one loss, and above the loss before it.
data Band { count: Int = 0, total: i128 = 0, ties: Int = 0 }

// Whether the parts cover the run in order, and each has the right sums.
pub spec fn Census.is_of(self, run: Run) -> Bool {
  parts.are_bounds(@bounds, run.amounts.size)
    and @bounds.size == @parts.size + 1
    and every k, part in @parts {
      part.start == @bounds[k] and part.end == @bounds[k + 1] and part.is_of(run, @losses)
    }
}

pub spec fn Part.is_of(self, run: Run, losses: [Int]) -> Bool {
  0 <= @start <= @end <= run.amounts.size
    and @total == run.amounts[@start..@end].sum()
    and @levels.size == losses.size
    and every k, level in @levels { level.is_of(run.amounts[@start..@end], losses[k]) }
}

pub spec fn Level.is_of(self, amounts: [Int], loss: Int) -> Bool {
  @above == count_above(amounts, loss)
    and @above_total == total_above(amounts, loss)
    and @ties == count_ties(amounts, loss)
}

pub fn Census.of<E>(
  count: Int,
  wanted: [Int],
  amounts_in: pure fn(Int, Int) -> List<Int> fails E,
) -> Census fails E {
  require count > 0
  claim if succeeds {
    every run: Run {
      if run.amounts.size == count and run.is_read_by(amounts_in) { result.is_of(run) }
    }
  }

  // The greatest Int gives every amount a band.
  var losses = (wanted + [Int.max_value()]).sorted()
  losses.dedup()
  prove ascends(losses)
  bounds = parts.bounds(count)
  counted =
    parallel.filled_by(bounds.size - 1, k => Part.of(bounds[k], bounds[k + 1], losses, amounts_in))
  prove every k in 0..counted.size {
    identical(part_for(bounds[k], bounds[k + 1], losses, amounts_in), some(counted[k]))
  }

  Census { losses, bounds, parts: counted }
}

// Where this loss is in `losses`, and so in each part's levels.
pub fn Census.level_of(self, loss: Int) -> Int {
  claim 0 <= result < @losses.size and @losses[result] == loss

  level = @losses.partition_point(other => other < loss)
  if @losses[level] != loss { panic("the census was asked for this loss") }
  level
}

fn Part.of<E>(
  start: Int,
  end: Int,
  losses: [Int],
  amounts_in: pure fn(Int, Int) -> List<Int> fails E,
) -> Part fails E {
  spec is_sound = 0 <= start <= end and ascends(losses)
  claim if succeeds { result.start == start and result.end == end }
  claim if succeeds and is_sound {
    every run: Run {
      if end <= run.amounts.size <= Int.max_value() and run.is_read_by(amounts_in) {
        result.is_of(run, losses)
      }
    }
  }

  var bands = List.filled(losses.size, Band {}), squares = Squares.zero()
  var batches = Batches { at: start, end }
  spec var seen: List<Int> = []
  while batches.next(amounts_in) is some(batch) {
    invariant if is_sound {
      start <= batches.at <= end and are_bands_of(bands, losses, seen)
    }

    invariant every run: Run {
      if is_sound and end <= run.amounts.size <= Int.max_value() and run.is_read_by(amounts_in) {
        run.has_batch(start, batches.at, seen)
      }
    }

    add_to_bands(edit bands, losses, batch.amounts, proof_only(seen))
    spec seen += batch.amounts
    squares.add(Squares.of(batch.amounts))
  }

  (levels, total) = add_up(bands)
  Part { start, end, total, squares, levels }
}

fn add_to_bands(edit bands: [Band], losses: [Int], batch: [Int], earlier: ProofOnly<List<Int>>) {
  require bands.size == losses.size
  spec is_sound = ascends(losses) and are_bands_of(old bands, losses, earlier)
  claim if is_sound { are_bands_of(bands, losses, earlier + batch) }

  for k, amount in batch {
    // The bands stay right for all the amounts that have been added.
    invariant if is_sound { are_bands_of(bands, losses, earlier + batch[..k]) }

    number = losses.partition_point(loss => loss < amount)
    spec before = bands
    edit band = bands[number]
    band.count += 1
    band.total += amount
    band.ties += Int(amount == losses[number])
    prove if is_sound { are_bands_of(bands, losses, earlier + batch[..k] + [amount]) } by {
      one_more(before, bands, losses, earlier + batch[..k], amount, number)
    }
  }
}

// Returns the level at each band's loss, and the total of all the bands.
fn add_up(bands: [Band]) -> (List<Level>, i128) {
  claim result.0.size == bands.size and result.1 == totals_from(bands, 0)
  claim every k, level in result.0 { level.follows_from(bands, k) }

  var levels = List.filled(bands.size, Level { above: 0, above_total: 0, ties: 0 })
  var above = 0, total = i128(0)
  for number in reverse 0..bands.size {
    invariant above == counts_from(bands, number) and total == totals_from(bands, number)

    levels[number] = Level { above, above_total: total, ties: bands[number].ties }
    above += bands[number].count
    total += bands[number].total
  }

  (levels, total)
}

// Cuts a run into parts, shares them among the cores, and merges what they return.
import parallel
import ./proofs/amounts { Run }

part proofs/parts

// A fold has this many parts whatever the number of cores. It joins them in pairs, then the pairs
// in pairs, and so on. A tally of floats depends on both, so changing either would change its
// answer.
const parts_per_fold = 1024

// A range with no more parts and trials than these isn't worth sharing with another core.
const few_parts = 32
const few_trials = 4096

// A total's parts have at least `small_part` trials, unless that would leave under `fewest_parts`.
// Trials may be slow, so even a short run has to spread over the cores.
const small_part = 64
const fewest_parts = 32

// Joins the tallies of the parts of `0..count`. `tally_of` is given a part's start and end, which
// may be equal.
pub inline fn fold<Tally: Owned + Copy, E>(
  count: Int,
  tally_of: pure fn(Int, Int) -> Tally fails E,
  join: pure fn(edit Tally, take Tally),
) -> Tally fails E {
  claim if succeeds {
    every tallies: List<Tally?> {
      if are_made_by(tallies, count, tally_of) {
        identical(joined(tallies, 0, promised_parts, join), some(result))
      }
    }
  }

  whole = fold_range(0, parts_per_fold, count, tally_of, join)
  take whole.value
}

// Two halves are joined as soon as both are done, so a core holds about ten tallies at most.
//
// A tally may be a large array, and a copy in each frame of this recursion would overflow the
// stack. So tallies wait in boxes, and are made and joined by helpers that mustn't be `inline`.
fn fold_range<Tally: Owned + Copy, E>(
  first_part: Int,
  parts: Int,
  count: Int,
  tally_of: pure fn(Int, Int) -> Tally fails E,
  join: pure fn(edit Tally, take Tally),
) -> Box<Tally> fails E {
  decreases parts
  claim if succeeds and 0 <= first_part < first_part + parts <= promised_parts {
    every tallies: List<Tally?> {
      if are_made_by(tallies, count, tally_of) {
        identical(joined(tallies, first_part, parts, join), some(result.value))
      }
    }
  }

  start = trials_before(first_part, count)
  end = trials_before(first_part + parts, count)
  if parts <= 1 { return boxed_tally(start, end, tally_of) }

  half = parts / 2
  if parts <= few_parts and end - start <= few_trials {
    var tally = fold_range(first_part, half, count, tally_of, join)
    join_boxes(edit tally, fold_range(first_part + half, half, count, tally_of, join), join)
    return tally
  }

  (early, later) = parallel.both_complete(
    () => fold_range(first_part, half, count, tally_of, join),
    () => fold_range(first_part + half, half, count, tally_of, join),
  )

  var tally = early
  join_boxes(edit tally, later, join)
  tally
}

fn boxed_tally<Tally: Owned + Copy, E>(
  start: Int,
  end: Int,
  tally_of: pure fn(Int, Int) -> Tally fails E,
) -> Box<Tally> fails E {
  Box.of(tally_of(start, end))
}

fn join_boxes<Tally: Owned + Copy>(
  edit tally: Box<Tally>,
  take later: Box<Tally>,
  join: pure fn(edit Tally, take Tally),
) {
  join(edit tally.value, take later.value)
}

fn trials_before(part: Int, count: Int) -> Int { Int(i128(count) * part / parts_per_fold) }

// Where a total or a summary cuts `0..count`. Whole numbers add up the same however they're cut, so
// a short run has fewer parts than a fold's, and none is empty.
type Cuts { count: Int, parts: Int, part_size: Int }
  claim @parts > 0 and @part_size > 0 and (@parts - 1) * @part_size < @count <= @parts * @part_size

inline fn Cuts.of(count: Int) -> Cuts {
  require count > 0

  part_size = count.ceil_div((count / small_part).clamp(fewest_parts, parts_per_fold))
  Cuts { count, parts: count.ceil_div(part_size), part_size }
}

inline fn Cuts.start(self, k: Int) -> Int { k * @part_size }

// The last part may be short, and a full one there could pass the range of an Int.
inline fn Cuts.end(self, k: Int) -> Int { @start(k) + min(@part_size, @count - @start(k)) }

// Adds up the sums of the parts of `0..count`. It doesn't call `bounds`, whose list would be one
// more allocation in every short run.
pub inline fn total<E>(count: Int, sum_of: pure fn(Int, Int) -> i128 fails E) -> i128 fails E {
  require count >= 0

  // However the run is cut, each trial's amount is added once.
  claim if succeeds {
    every run: Run {
      if is_added_by(run, count, sum_of) { run.sum(0, count) == result }
    }
  }

  if count == 0 { return 0 }

  cuts = Cuts.of(count)
  sums = parallel.filled_by(cuts.parts, k => sum_of(cuts.start(k), cuts.end(k)))
  prove every k in 0..cuts.parts { 0 <= cuts.start(k) < count }
  prove every k in 0..sums.size { sum_for(cuts.start(k), cuts.end(k), sum_of) == sums[k] }

  var all = i128(0)
  for k, sum in sums {
    spec start = min(k * cuts.part_size, count)

    invariant every run: Run {
      if is_added_by(run, count, sum_of) { run.sum(0, start) == all }
    }

    prove 0 <= cuts.start(k) < count
    spec end = cuts.end(k)
    prove sum_for(start, end, sum_of) == sum
    prove every run: Run {
      if is_added_by(run, count, sum_of) { run.sum(0, end) == all + sum }
    } by {
      prove run.sum(start, end) == sum
      sums_join(run, 0, start, end)
    }

    all += sum
  }

  all
}

// Lists the cuts of `0..count`. Part k runs from `result[k]` to `result[k + 1]`.
pub fn bounds(count: Int) -> List<Int> {
  require count > 0
  claim are_bounds(result, count)

  cuts = Cuts.of(count)
  prove every k in 0..cuts.parts { 0 <= cuts.start(k) < count }
  List.filled_by(cuts.parts, k => cuts.start(k)) + [count]
}

pub spec fn are_bounds(cuts: [Int], count: Int) -> Bool {
  cuts.size > 1
    and cuts[0] == 0
    and cuts[cuts.size - 1] == count
    and every k in 0..cuts.size - 1 { 0 <= cuts[k] < cuts[k + 1] <= count }
}

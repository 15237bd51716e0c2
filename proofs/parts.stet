// What the claims about parts are stated in. Only proofs use this.
part of parts

// Whether `sum_of` is right about every part of `0..count` that it returns a sum for.
pub spec fn is_added_by<E>(
  run: Run,
  count: Int,
  sum_of: pure fn(Int, Int) -> i128 fails E,
) -> Bool {
  every start: Int {
    every end: Int {
      if 0 <= start < end <= count and sum_for(start, end, sum_of) is some(sum) {
        run.sum(start, end) == sum
      }
    }
  }
}

// To a proof, this is none if the call fails or never returns.
fn sum_for<E>(start: Int, end: Int, sum_of: pure fn(Int, Int) -> i128 fails E) -> i128? {
  sum_of(start, end) catch _ { return none }
}

proof fn sums_join(run: Run, start: Int, middle: Int, end: Int) {
  require start <= middle <= end
  decreases end - middle
  claim if run.sum(start, middle) is some(early) and run.sum(middle, end) is some(late) {
    run.sum(start, end) == early + late
  }

  if middle < end { sums_join(run, start, middle, end - 1) }
}

// The number of parts that a fold's claims promise. The code has its own `parts_per_fold`, so that
// a change to that breaks the proof.
pub const promised_parts = 1024

// How many of a fold's trials come before this part. The code has its own `trials_before`.
pub spec fn part_start(count: Int, part: Int) -> Int { count * part / promised_parts }

// Whether `tallies` has what `tally_of` returns for each of a fold's parts.
pub spec fn are_made_by<Tally: Owned + Copy, E>(
  tallies: [Tally?],
  count: Int,
  tally_of: pure fn(Int, Int) -> Tally fails E,
) -> Bool {
  0 <= count <= Int.max_value()
    and tallies.size == promised_parts
    and every part in 0..promised_parts {
      if tally_for(part_start(count, part), part_start(count, part + 1), tally_of) is some(tally) {
        identical(tallies[part], some(tally))
      }
    }
}

fn tally_for<Tally: Owned + Copy, E>(
  start: Int,
  end: Int,
  tally_of: pure fn(Int, Int) -> Tally fails E,
) -> Tally? {
  tally_of(start, end) catch _ { return none }
}

// Joins `parts` tallies from `first` on in pairs, and then pairs of pairs, if none is missing.
pub spec fn joined<Tally: Owned + Copy>(
  tallies: [Tally?],
  first: Int,
  parts: Int,
  join: pure fn(edit Tally, take Tally),
) -> Tally? {
  decreases parts

  if parts <= 1 { return try tallies.get(first) }
  half = parts / 2
  paired(
    try joined(tallies, first, half, join),
    try joined(tallies, first + half, half, join),
    join,
  )
}

pub fn paired<Tally: Owned + Copy>(
  take early: Tally,
  take later: Tally,
  join: pure fn(edit Tally, take Tally),
) -> Tally? {
  join(edit early, later)
  early
}

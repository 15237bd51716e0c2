// Finds the trial at a given rank. Larger amounts come first, and of equal amounts the earlier.
//
// Once a rank's amount is known, a census says how many trials have more, and which part holds the
// right one of those that tie. So only that part has to run again.
import parallel
import ./batches { Batches }
import ./census { Census, Part }
import ./proofs/amounts { Run, count_above, count_ties, total_above }
import ./summary { WorstTrial }

part proofs/ranking

// The trial at a rank, which counts from 1, and the total of the ranking up to and including it.
pub data Place { rank: Int, offset: Int, amount: Int, total: i128 }

pub spec fn Place.is_in(self, run: Run) -> Bool {
  run.has_at_rank(@rank, @offset, @amount) and @total == run.total_up_to(@rank, @amount)
}

// A Place that's still being looked for. `passed` counts the trials that are known to rank ahead of
// it: all those with more, and the ties that have been gone through.
data Target { rank: Int, amount: Int, total: i128, part_start: Int, passed: Int }

// Finds each rank's place, in no particular order. `losses[k]` is the amount at `ranks[k]`. A wrong
// one panics, so the claim doesn't depend on how they were found.
pub fn places<E>(
  counted: Census,
  ranks: [Int],
  losses: [Int],
  amounts_in: pure fn(Int, Int) -> List<Int> fails E,
) -> List<Place> fails E {
  require ranks.size == losses.size
  claim if succeeds {
    every run: Run {
      if counted.is_of(run) and run.is_read_by(amounts_in) {
        every place in result { place.is_in(run) }
      }
    }
  }

  targets = List.filled_by(ranks.size, k => Target.of(counted, ranks[k], losses[k]))
  found = parallel.map(counted.parts, part => places_in(part, targets, amounts_in))
  found.flatten()
}

fn Target.of(counted: Census, rank: Int, amount: Int) -> Target {
  claim every run: Run {
    if counted.is_of(run) { result.has_reached(run, result.part_start) }
  }

  level = counted.level_of(amount)
  var passed = 0, total = i128(0)
  for number, part in counted.parts {
    invariant every run: Run {
      if counted.is_of(run) {
        passed == count_above(run.amounts[..counted.bounds[number]], amount)
          and total == total_above(run.amounts[..counted.bounds[number]], amount)
      }
    }

    proof part_joins(counted, number, level)
    passed += part.levels[level].above
    total += part.levels[level].above_total
  }

  if passed >= rank { panic("fewer trials than the rank are above its amount") }
  total += i128(rank - passed) * amount

  for number, part in counted.parts {
    invariant every run: Run {
      if counted.is_of(run) {
        passed
          == count_above(run.amounts, amount)
            + count_ties(run.amounts[..counted.bounds[number]], amount)
      }
    }

    proof part_joins(counted, number, level)
    ties = part.levels[level].ties
    if passed + ties >= rank {
      return Target { rank, amount, total, part_start: part.start, passed }
    }

    passed += ties
  }

  panic("enough trials have the rank's amount")
}

// Finds the targets that are in this part. It runs once, however many there are.
fn places_in<E>(
  part: Part,
  all: [Target],
  amounts_in: pure fn(Int, Int) -> List<Int> fails E,
) -> List<Place> fails E {
  claim if succeeds {
    every run: Run {
      if are_ready(all, part, run) and run.is_read_by(amounts_in) {
        every place in result { place.is_in(run) }
      }
    }
  }

  var targets = all.filter(target => target.part_start == part.start)
  var found = List<Place>(), batches = Batches { at: part.start, end: part.end }
  while found.size < targets.size and batches.next(amounts_in) is some(batch) {
    invariant part.start <= batches.at and batches.end == part.end
    invariant every run: Run {
      if are_ready(all, part, run) and run.is_read_by(amounts_in) {
        are_right_at(batches.at, targets, found, run)
      }
    }

    look_for(edit targets, batch.start, batch.amounts, edit found)
  }

  found
}

fn look_for(edit targets: [Target], start: Int, batch: [Int], edit found: List<Place>) {
  spec end = start + batch.size
  claim every run: Run {
    if run.has_batch(start, end, batch) and are_right_at(start, old targets, old found, run) {
      are_right_at(end, targets, found, run)
    }
  }

  for k in 0..targets.size {
    invariant every j in k..targets.size { targets[j] == (old targets)[j] }
    invariant every run: Run {
      if run.has_batch(start, end, batch) and are_right_at(start, old targets, old found, run) {
        are_right_at(end, targets[..k], found, run)
      }
    }

    if targets[k].passed >= targets[k].rank { continue }
    if targets[k].look_in(start, batch) is some(place) { found.push(place) }
  }
}

fn Target.look_in(edit self, start: Int, batch: [Int]) -> Place? {
  proved require @passed < @rank
  spec end = start + batch.size
  claim if result is not none { @passed == @rank }
  claim every run: Run {
    if run.has_batch(start, end, batch) and (old self).has_reached(run, start) {
      if result is some(place) { place.is_in(run) } else { @has_reached(run, end) }
    }
  }

  for k, amount in batch {
    invariant @passed < @rank
    invariant every run: Run {
      if run.has_batch(start, end, batch) and (old self).has_reached(run, start) {
        @has_reached(run, start + k)
      }
    }

    @passed += Int(amount == @amount)
    if @passed == @rank {
      return Place { rank: @rank, offset: start + k, amount, total: @total }
    }
  }

  none
}

// Returns the ranking up to and including `last`, for a run whose first trial has the index
// `first`.
pub fn up_to<E>(
  counted: Census,
  first: Int,
  last: Place,
  amounts_in: pure fn(Int, Int) -> List<Int> fails E,
) -> List<WorstTrial> fails E {
  claim if succeeds { result.size == last.rank }
  claim if succeeds {
    every run: Run {
      if counted.is_of(run) and run.is_read_by(amounts_in) and last.is_in(run) {
        starts_ranking(result, run, first)
      }
    }
  }

  level = counted.level_of(last.amount)
  found = parallel.map(counted.parts, part => up_to_in(part, level, first, last, amounts_in))
  in_ranking_order(found, first, last)
}

fn up_to_in<E>(
  part: Part,
  level: Int,
  first: Int,
  last: Place,
  amounts_in: pure fn(Int, Int) -> List<Int> fails E,
) -> List<WorstTrial> fails E {
  claim if succeeds {
    every run: Run {
      if is_inside(part, run) and run.is_read_by(amounts_in) { are_in(result, run, first) }
    }
  }

  // Most parts have none of the few worst trials, and needn't run again.
  counts = part.levels[level]
  if counts.above == 0 and (counts.ties == 0 or part.start > last.offset) { return [] }

  var found = List<WorstTrial>(), batches = Batches { at: part.start, end: part.end }
  while batches.next(amounts_in) is some(batch) {
    invariant part.start <= batches.at and batches.end == part.end

    keep_up_to(last.trial(first), first + batch.start, batch.amounts, edit found)
  }

  found
}

// The batch's first trial has the index `start`.
fn keep_up_to(last: WorstTrial, start: Int, batch: [Int], edit found: List<WorstTrial>) {
  claim every run: Run {
    every first: Int {
      if run.has_batch(start - first, start - first + batch.size, batch)
          and are_in(old found, run, first) {
        are_in(found, run, first)
      }
    }
  }

  for k, amount in batch {
    trial = WorstTrial { index: start + k, amount }
    if not is_ahead(last, trial) { found.push(trial) }
  }
}

fn Place.trial(self, first: Int) -> WorstTrial {
  WorstTrial { index: first + @offset, amount: @amount }
}

fn is_ahead(a: WorstTrial, b: WorstTrial) -> Bool {
  a.amount > b.amount or (a.amount == b.amount and a.index < b.index)
}

fn in_ranking_order(found: [List<WorstTrial>], first: Int, last: Place) -> List<WorstTrial> {
  claim result.size == last.rank
  claim every run: Run {
    if last.is_in(run) and every trials in found { are_in(trials, run, first) } {
      starts_ranking(result, run, first)
    }
  }

  // The sort is stable, so ties stay in the order of their indexes. Negating could overflow.
  var all = found.flatten()
  all.sort_by_int(trial => ~trial.amount)

  // As many trials as `last`'s rank, which are in order and end with it, can have no gap.
  is_whole = all.size == last.rank
    and all.last() == last.trial(first)
    and (all.size - 1).all_below(k => is_ahead(all[k], all[k + 1]))
  if not is_whole { panic("each of the worst trials was found once") }
  prove every run: Run {
    if last.is_in(run) and every trials in found { are_in(trials, run, first) } {
      starts_ranking(all, run, first)
    }
  } by {
    prove are_in(all, run, first)
    has_no_gap(all, run, first)
  }

  all
}

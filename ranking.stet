// Finds the trial at a given rank. Larger amounts come first, and of equal amounts the earlier.
//
// Once a rank's amount is known, a census says how many trials have more, and which part holds the
// right one of those that tie. So only that part has to run again.
import parallel
import ./census { Census, Part, batch_size }

// The trial at a rank, which counts from 1, and the total of the ranking up to and including it.
pub data Place { rank: Int, offset: Int, amount: Int, total: i128 }

// A Place that's still being looked for. `passed` counts the trials that are known to rank ahead of
// it: all those with more, and the ties that have been gone through.
data Target { rank: Int, amount: Int, total: i128, part: Int, passed: Int }

// Finds each rank's place, in no particular order. `losses[k]` is the amount at `ranks[k]`.
pub fn places<E>(
  counted: Census,
  ranks: [Int],
  losses: [Int],
  amounts_in: pure fn(Int, Int) -> List<Int> fails E,
) -> List<Place> fails E {
  require ranks.size == losses.size

  targets = List.filled_by(ranks.size, k => Target.of(counted, ranks[k], losses[k]))
  found = parallel.filled_by(counted.parts.size, number => {
    places_in(counted.parts[number], targets.filter(target => target.part == number), amounts_in)
  })

  found.flatten()
}

fn Target.of(counted: Census, rank: Int, amount: Int) -> Target {
  level = counted.level_of(amount)
  var passed = 0, total = i128(0)
  for part in counted.parts {
    passed += part.levels[level].above
    total += part.levels[level].above_total
  }

  if passed >= rank { panic("fewer trials than the rank are above its amount") }
  total += i128(rank - passed) * amount
  for number, part in counted.parts {
    ties = part.levels[level].ties
    if passed + ties >= rank { return Target { rank, amount, total, part: number, passed } }
    passed += ties
  }

  panic("enough trials have the rank's amount")
}

// The part runs once, however many targets it holds.
fn places_in<E>(
  part: Part,
  take targets: List<Target>,
  amounts_in: pure fn(Int, Int) -> List<Int> fails E,
) -> List<Place> fails E {
  var found = List<Place>(), at = part.start
  while at < part.end and found.size < targets.size {
    next = at + min(batch_size, part.end - at)
    batch = amounts_in(at, next)
    for edit target in targets {
      if target.passed < target.rank and target.look_in(at, batch) is some(place) {
        found.push(place)
      }
    }

    at = next
  }

  found
}

fn Target.look_in(edit self, start: Int, batch: [Int]) -> Place? {
  for k, amount in batch {
    @passed += Int(amount == @amount)
    if @passed == @rank {
      return Place { rank: @rank, offset: start + k, amount, total: @total }
    }
  }

  none
}

// Returns the ranking up to and including `last`, as each trial's offset and amount.
pub fn up_to<E>(
  counted: Census,
  last: Place,
  amounts_in: pure fn(Int, Int) -> List<Int> fails E,
) -> List<(Int, Int)> fails E {
  level = counted.level_of(last.amount)
  found = parallel.map(counted.parts, part => {
    // Most parts have none of the few worst trials, and needn't run again.
    counts = part.levels[level]
    has_some = counts.above > 0 or (counts.ties > 0 and part.start <= last.offset)
    if has_some { up_to_in(part, last, amounts_in) } else { [] }
  })

  // The sort is stable, so ties stay in the order of their offsets. Negating could overflow.
  var trials = found.flatten()
  trials.sort_by_int(((_, amount)) => ~amount)
  trials
}

fn up_to_in<E>(
  part: Part,
  last: Place,
  amounts_in: pure fn(Int, Int) -> List<Int> fails E,
) -> List<(Int, Int)> fails E {
  var found = List<(Int, Int)>(), at = part.start
  while at < part.end {
    next = at + min(batch_size, part.end - at)
    for k, amount in amounts_in(at, next) {
      if amount > last.amount or (amount == last.amount and at + k <= last.offset) {
        found.push((at + k, amount))
      }
    }

    at = next
  }

  found
}

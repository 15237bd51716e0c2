// Why a fold visits each trial of its range once, as `visits_by_fold` claims.
part of proved

// Counts the visits to one trial.
data Watch { index: Int, visits: u64 }

// The right count for the trials in `start..end`.
spec fn watch_after(index: Int, start: Int, end: Int) -> Watch {
  require Int.min_value() <= index <= Int.max_value()

  Watch { index, visits: if start <= index < end { 1 } else { 0 } }
}

// Whether these do what the closures in `visits_by_fold` do.
spec fn counts_visits(
  add: pure fn(edit Watch, edit Trial),
  join: pure fn(edit Watch, take Watch),
) -> Bool {
  adds_visits = every watch: Watch {
    every trial: Trial {
      tally_after(watch, trial, add) == Watch {
        index: watch.index,
        visits: watch.visits +% if trial.index == watch.index { 1 } else { 0 },
      }
    }
  }

  adds_visits and every early: Watch {
    every later: Watch {
      parts.paired(early, later, join)
        == Watch { index: early.index, visits: early.visits +% later.visits }
    }
  }
}

// A claim can't write a closure that edits, so this gives the two closures their names.
fn watched_fold(
  stream: Stream,
  count: Int,
  first: TrialIndex,
  index: Int,
  add: pure fn(edit Watch, edit Trial),
  join: pure fn(edit Watch, take Watch),
) -> Watch {
  require count >= 0, count - 1 <= Int.max_value() - first
  claim result == watch_after(index, first, first + count)

  proof joins_keep_count(stream, count, first, index, 0, promised_parts, add, join)
  stream.fold(count, Watch { index, visits: 0 }, add, join, first)
}

// Joining `size` parts from `part` on counts the visits in all of them.
proof fn joins_keep_count(
  stream: Stream,
  count: Int,
  first: TrialIndex,
  index: Int,
  part: Int,
  size: Int,
  add: pure fn(edit Watch, edit Trial),
  join: pure fn(edit Watch, take Watch),
) {
  require count >= 0, count - 1 <= Int.max_value() - first, counts_visits(add, join)
  require 0 <= part, part + size <= promised_parts
  require [1, 2, 4, 8, 16, 32, 64, 128, 256, 512, promised_parts].has(size)
  decreases size

  spec tallies = stream.plain_parts(first, count, Watch { index, visits: 0 }, add)
  spec start = first + parts.part_start(count, part)
  spec end = first + parts.part_start(count, part + size)
  claim parts.joined(tallies, part, size, join) == watch_after(index, start, end)

  if size > 1 {
    joins_keep_count(stream, count, first, index, part, size / 2, add, join)
    joins_keep_count(stream, count, first, index, part + size / 2, size / 2, add, join)
  } else {
    adds_keep_count(stream, index, start, end, add, join)
  }
}

// Adding the trials of one part counts the visits in it.
proof fn adds_keep_count(
  stream: Stream,
  index: Int,
  start: Int,
  end: Int,
  add: pure fn(edit Watch, edit Trial),
  join: pure fn(edit Watch, take Watch),
) {
  require 0 <= start <= end <= Int.max_value() + 1, counts_visits(add, join)
  decreases end - start
  claim stream.plain_tally(start, end, Watch { index, visits: 0 }, add)
    == watch_after(index, start, end)

  if start < end { adds_keep_count(stream, index, start, end - 1, add, join) }
}

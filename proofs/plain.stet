// Plain runs, which `total`, `fold` and `summarize` are proved to match. They start each trial by
// itself, and share no code with the real runs. Only proofs use them.
//
// A closure is given a whole Trial, so for all that the prover knows, it could tell a run's trial
// from a lone one by what was made in advance. A user's can't, since those fields are private and
// no draw depends on them. So each claim has that as its condition, and proved.stet shows that a
// closure which makes every kind of draw meets it.
part of hailstorm

// What `amount` returns for this trial. To a proof, it's none if the call fails or never returns.
internal fn amount_for<E>(trial: Trial, amount: pure fn(edit Trial) -> Int fails E) -> Int? {
  var own = copy trial
  amount(edit own) catch _ { return none }
}

internal spec fn Stream.lone_amount<E>(
  self,
  index: Int,
  amount: pure fn(edit Trial) -> Int fails E,
) -> Int? {
  if 0 <= index <= Int.max_value() { amount_for(@trial(index), amount) } else { none }
}

// Whether `amount` can't tell the lone trial at this index from any other that starts there.
internal spec fn Stream.amount_repeats<E>(
  self,
  index: Int,
  amount: pure fn(edit Trial) -> Int fails E,
) -> Bool {
  every trial: Trial {
    if trial.is_start_of(self, index) and amount_for(trial, amount) returns some(found) {
      @lone_amount(index, amount) == found
    }
  }
}

spec fn Trial.is_start_of(self, stream: Stream, index: Int) -> Bool {
  @stream == stream and @index == index and @position == 0
}

// The sum of the amounts of the trials in `start..end`, or none if one of them has no amount.
internal spec fn Stream.plain_total<E>(
  self,
  start: Int,
  end: Int,
  amount: pure fn(edit Trial) -> Int fails E,
) -> Int? {
  decreases end - start

  if end <= start { return 0 }
  (try @plain_total(start, end - 1, amount)) + (try @lone_amount(end - 1, amount))
}

// The lone trials' amounts. A summary that succeeds has run every trial, so none is missing.
spec fn Stream.plain_run<E>(
  self,
  first: Int,
  count: Int,
  amount: pure fn(edit Trial) -> Int fails E,
) -> amounts.Run {
  amounts.Run {
    amounts: range_list(0, count).map(offset => @lone_amount(first + offset, amount) else 0),
    is_missing: range_list(0, count).map(offset => @lone_amount(first + offset, amount) is none),
  }
}

internal spec fn Stream.has_plain_summary<E>(
  self,
  first: Int,
  count: Int,
  amount: pure fn(edit Trial) -> Int fails E,
  periods: [Int],
  worst: Int,
  found: Summary,
) -> Bool {
  found.is_of(@plain_run(first, count, amount), first, periods, worst)
}

// What `add` makes of this tally and this trial.
internal fn tally_after<Tally: Owned + Copy, E>(
  take tally: Tally,
  trial: Trial,
  add: pure fn(edit Tally, edit Trial) fails E,
) -> Tally? {
  var own = copy trial
  add(edit tally, edit own) catch _ { return none }
  tally
}

internal spec fn Stream.add_lone<Tally: Owned + Copy, E>(
  self,
  tally: Tally,
  index: Int,
  add: pure fn(edit Tally, edit Trial) fails E,
) -> Tally? {
  if 0 <= index <= Int.max_value() { tally_after(tally, @trial(index), add) } else { none }
}

// Whether `add` can't tell the lone trial at this index from any other that starts there.
internal spec fn Stream.add_repeats<Tally: Owned + Copy, E>(
  self,
  index: Int,
  add: pure fn(edit Tally, edit Trial) fails E,
) -> Bool {
  every tally: Tally {
    every trial: Trial {
      if trial.is_start_of(self, index) and tally_after(tally, trial, add) returns some(found) {
        identical(@add_lone(tally, index, add), some(found))
      }
    }
  }
}

// Adds the trials in `start..end` to `empty`, in order.
internal spec fn Stream.plain_tally<Tally: Owned + Copy, E>(
  self,
  start: Int,
  end: Int,
  empty: Tally,
  add: pure fn(edit Tally, edit Trial) fails E,
) -> Tally? {
  decreases end - start

  if end <= start { return empty }
  @add_lone(try @plain_tally(start, end - 1, empty, add), end - 1, add)
}

// The tallies of a fold's parts.
internal spec fn Stream.plain_parts<Tally: Owned + Copy, E>(
  self,
  first: Int,
  count: Int,
  empty: Tally,
  add: pure fn(edit Tally, edit Trial) fails E,
) -> List<Tally?> {
  range_list(0, promised_parts).map(
    part => @plain_tally(
      first + parts.part_start(count, part),
      first + parts.part_start(count, part + 1),
      empty,
      add,
    )
  )
}

// Rules about several calls. This file is only here for its proofs, and users can't import it. It
// isn't in proofs/, since Stet has a proved.stet stand for the modules in its own folder and below.
import ./hailstorm { Stream, Summary, Trial, TrialIndex, WeightedTable, amount_for, tally_after }
import ./parts { promised_parts }

part proofs/visits

pub fn jumping_matches_stepping(stream: Stream, index: TrialIndex, position: u64) -> Bool {
  claim result

  var stepped = stream.trial(index), jumped = stream.trial(index)
  while stepped.position < position { _ = stepped.raw() }

  jumped.jump_to(position)
  stepped.raw() == jumped.raw()
}

// Two trials in the same place make the same draws, however each got there: by steps or by a jump,
// alone or in a run, and whatever it has made in advance.
pub fn draws_depend_only_on_the_place(
  edit a: Trial,
  edit b: Trial,
  limit: Int,
  rate: F64,
  choices: WeightedTable,
) -> Bool {
  require limit > 0, 0.0 <= rate <= 1_000_000.0
  claim if old (a.stream == b.stream and a.index == b.index and a.position == b.position) { result }

  a.raw() == b.raw()
    and a.uniform().bits() == b.uniform().bits()
    and a.below(limit) == b.below(limit)
    and a.normal().bits() == b.normal().bits()
    and a.poisson(rate) == b.poisson(rate)
    and a.choose(choices) == b.choose(choices)
}

const sizes = WeightedTable.new([80, 17, 3])

// This makes every kind of draw, and reads all else that a closure can learn from a trial.
fn storm(edit trial: Trial) -> Int {
  var bits = trial.raw() ^ trial.uniform().bits()
  trial.jump_to(bits ^ trial.position)
  bits ^= trial.normal().bits() ^ trial.stream.raw_at(trial.index, 7)
  Int.wrap(bits) ^ trial.below(1000) ^ trial.poisson(1.3) ^ trial.choose(sizes)
}

// A real closure meets the condition in `total`'s claim. A draw that rejects values isn't proved to
// end, so this supposes that the lone trial does.
pub proof fn a_storm_repeats(stream: Stream, index: TrialIndex) {
  claim if amount_for(stream.trial(index), storm) returns some(_) {
    stream.amount_repeats(index, storm)
  }
}

fn add_storm(edit sum: u64, edit trial: Trial) { sum +%= u64.wrap(storm(edit trial)) }

// The same goes for the condition in `fold`'s claim.
pub proof fn adding_a_storm_repeats(stream: Stream, index: TrialIndex) {
  claim if every sum: u64 {
    tally_after(sum, stream.trial(index), add_storm) returns some(_)
  } {
    stream.add_repeats(index, add_storm)
  }
}

// A generic function is only proved for what it's given, so this gives `fold` any closures at all.
pub fn fold_of_floats<E>(
  stream: Stream,
  count: Int,
  empty: F64,
  add: pure fn(edit F64, edit Trial) fails E,
  join: pure fn(edit F64, take F64),
  first: TrialIndex,
) -> F64 fails E {
  require count >= 0, count - 1 <= Int.max_value() - first
  claim if succeeds and every index in first..first + count { stream.add_repeats(index, add) } {
    identical(
      parts.joined(stream.plain_parts(first, count, empty, add), 0, promised_parts, join),
      some(result),
    )
  }

  stream.fold(count, empty, add, join, first)
}

// The same goes for `summarize`.
pub fn summary_of_any<E>(
  stream: Stream,
  count: Int,
  amount: pure fn(edit Trial) -> Int fails E,
  periods: [Int],
  worst: Int,
  first: TrialIndex,
) -> Summary fails E {
  require count > 0, count - 1 <= Int.max_value() - first, worst >= 0
  claim if succeeds
      and every index in first..first + count { stream.amount_repeats(index, amount) } {
    stream.has_plain_summary(first, count, amount, periods, min(worst, count), result)
  }

  stream.summarize(count, amount, periods, worst, first)
}

// Two batches are cut differently from the whole run, and still add up to its total.
pub fn batches_add_up<E>(
  stream: Stream,
  first: TrialIndex,
  early: Int,
  late: Int,
  amount: pure fn(edit Trial) -> Int fails E,
) -> Bool fails E {
  require early >= 0, late >= 0, early + late <= Int.max_value() - first
  claim if succeeds
      and every index in first..first + early + late { stream.amount_repeats(index, amount) } {
    result
  }

  proof plain_totals_join(stream, first, first + early, first + early + late, amount)
  stream.total(early, amount, first) + stream.total(late, amount, first + early)
    == stream.total(early + late, amount, first)
}

proof fn plain_totals_join<E>(
  stream: Stream,
  start: Int,
  middle: Int,
  end: Int,
  amount: pure fn(edit Trial) -> Int fails E,
) {
  require start <= middle <= end
  decreases end - middle
  claim if stream.plain_total(start, middle, amount) is some(early)
      and stream.plain_total(middle, end, amount) is some(late) {
    stream.plain_total(start, end, amount) == early + late
  }

  if middle < end { plain_totals_join(stream, start, middle, end - 1, amount) }
}

// No trial is left out or run twice, and none is run from outside the range.
pub fn visits_by_fold(stream: Stream, count: Int, first: TrialIndex, index: Int) -> u64 {
  require count >= 0, count - 1 <= Int.max_value() - first
  claim result == if first <= index < first + count { 1 } else { 0 }

  watched = watched_fold(
    stream,
    count,
    first,
    index,
    (edit watch, edit trial) => {
      if trial.index == watch.index { watch.visits +%= 1 }
    },
    (edit watch, take later) => { watch.visits +%= later.visits },
  )

  watched.visits
}

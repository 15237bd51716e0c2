// Rules about several calls. This file is only here for its proofs, and users can't import it.
import ./hailstorm { Stream, Trial, TrialIndex, WeightedTable, amount_for }

pub fn jumping_matches_stepping(stream: Stream, index: TrialIndex, position: u64) -> Bool {
  claim result

  var stepped = stream.trial(index), jumped = stream.trial(index)
  while stepped.position < position { _ = stepped.raw() }

  jumped.jump_to(position)
  stepped.raw() == jumped.raw()
}

// Two trials in the same place make the same draws, however each got there: by steps or by a jump,
// alone or in a run, and whatever it has made in advance.
pub fn draws_depend_only_on_the_place(
  edit a: Trial,
  edit b: Trial,
  limit: Int,
  choices: WeightedTable,
) -> Bool {
  require limit > 0
  claim if old (a.stream == b.stream and a.index == b.index and a.position == b.position) { result }

  a.raw() == b.raw()
    and a.uniform().bits() == b.uniform().bits()
    and a.below(limit) == b.below(limit)
    and a.normal().bits() == b.normal().bits()
    and a.choose(choices) == b.choose(choices)
}

const sizes = WeightedTable.new([80, 17, 3])

// This makes every kind of draw, and reads all else that a closure can learn from a trial.
fn storm(edit trial: Trial) -> Int {
  var bits = trial.raw() ^ trial.uniform().bits()
  trial.jump_to(bits ^ trial.position)
  bits ^= trial.normal().bits() ^ trial.stream.raw_at(trial.index, 7)
  Int.wrap(bits) ^ trial.below(1000) ^ trial.choose(sizes)
}

// A real closure meets the condition in `total`'s claim. A draw that rejects values isn't proved to
// end, so this supposes that the lone trial does.
pub proof fn a_storm_repeats(stream: Stream, index: TrialIndex) {
  claim if amount_for(stream.trial(index), storm) returns some(_) {
    stream.amount_repeats(index, storm)
  }
}

// Two batches are cut differently from the whole run, and still add up to its total.
pub fn batches_add_up<E>(
  stream: Stream,
  first: TrialIndex,
  early: Int,
  late: Int,
  amount: pure fn(edit Trial) -> Int fails E,
) -> Bool fails E {
  require early >= 0, late >= 0, early + late <= Int.max_value() - first
  claim if succeeds
      and every index in first..first + early + late { stream.amount_repeats(index, amount) } {
    result
  }

  proof plain_totals_join(stream, first, first + early, first + early + late, amount)
  stream.total(early, amount, first) + stream.total(late, amount, first + early)
    == stream.total(early + late, amount, first)
}

proof fn plain_totals_join<E>(
  stream: Stream,
  start: Int,
  middle: Int,
  end: Int,
  amount: pure fn(edit Trial) -> Int fails E,
) {
  require start <= middle <= end
  decreases end - middle
  claim if stream.plain_total(start, middle, amount) is some(early)
      and stream.plain_total(middle, end, amount) is some(late) {
    stream.plain_total(start, end, amount) == early + late
  }

  if middle < end { plain_totals_join(stream, start, middle, end - 1, amount) }
}

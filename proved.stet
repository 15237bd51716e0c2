// Rules about several calls. This file is only here for its proofs, and users can't import it.
import ./hailstorm { Stream, Trial, TrialIndex, WeightedTable }

pub fn jumping_matches_stepping(stream: Stream, index: TrialIndex, position: u64) -> Bool {
  claim result

  var stepped = stream.trial(index), jumped = stream.trial(index)
  while stepped.position < position { _ = stepped.raw() }

  jumped.jump_to(position)
  stepped.raw() == jumped.raw()
}

// Two trials in the same place make the same draws, however each got there: by steps or by a jump,
// alone or in a run, and whatever it has made in advance.
pub fn draws_depend_only_on_the_place(
  edit a: Trial,
  edit b: Trial,
  limit: Int,
  choices: WeightedTable,
) -> Bool {
  require limit > 0
  claim if old (a.stream == b.stream and a.index == b.index and a.position == b.position) { result }

  a.raw() == b.raw()
    and a.uniform().bits() == b.uniform().bits()
    and a.below(limit) == b.below(limit)
    and a.normal().bits() == b.normal().bits()
    and a.choose(choices) == b.choose(choices)
}

// Rules about several calls. This file is only here for its proofs, and users can't import it.
import ./hailstorm { Stream, TrialIndex }

pub fn jumping_matches_stepping(stream: Stream, index: TrialIndex, position: u64) -> Bool {
  claim result

  var stepped = stream.trial(index), jumped = stream.trial(index)
  while stepped.position < position { _ = stepped.raw() }

  jumped.jump_to(position)
  stepped.raw() == jumped.raw()
}

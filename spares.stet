// A draw that has to reject its raw value tries again with spare values, and not with those that
// follow it, so that later draws keep their positions.
//
// Each method's own module does the retrying, and a function here hands it the spares of one
// position.
part of hailstorm

fn Stream.spares(self, index: TrialIndex, position: u64, attempt: u64) -> Block {
  philox.scramble(@key, [position, u64(index), attempt, for_spares])
}

fn Stream.below_with_spares(self, index: TrialIndex, position: u64, limit: Int) -> Int {
  require limit > 0
  claim 0 <= result < limit

  uniform.retry_below(limit, attempt => @spares(index, position, attempt))
}

fn Stream.normal_with_spares(self, index: TrialIndex, position: u64, value: u64) -> F64 {
  ziggurat.normal(value, attempt => @spares(index, position, attempt))
}

fn Stream.poisson_with_spares(
  self,
  index: TrialIndex,
  position: u64,
  value: u64,
  rate: F64,
) -> Int {
  poisson.draw(rate, value, attempt => @spares(index, position, attempt))
}

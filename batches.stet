// Reads a run's amounts a few at a time, so that they stay in the processor's cache.
import ./proofs/amounts { Run }

pub const batch_size = 2048

// The amounts of the trials from `start` on.
pub data Batch { start: Int, amounts: List<Int> }

// A walk through some of a run's trials. Those in `at..end` are still to be read.
pub data Batches { at: Int, end: Int }

// Runs the next batch of trials, or returns none if there are no more.
pub fn Batches.next<E>(edit self, amounts_in: pure fn(Int, Int) -> List<Int> fails E) -> Batch?
    fails E {
  claim @end == old @end
  claim if succeeds {
    if result is some(batch) {
      batch.start == old @at and old @at < @at <= @end
    } else {
      @at == old @at and @at >= @end
    }
  }

  // With this, a loop's proof needn't look inside `is_read_by`.
  claim if succeeds and result is some(batch) {
    every run: Run {
      if 0 <= batch.start
          and @end <= run.amounts.size <= Int.max_value()
          and run.is_read_by(amounts_in) {
        run.has_batch(batch.start, @at, batch.amounts)
      }
    }
  }

  if @at >= @end { return none }
  start = @at
  @at += min(batch_size, @end - start)
  Batch { start, amounts: amounts_in(start, @at) }
}

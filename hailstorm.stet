// Random numbers for simulations that have to give the same answer on any number of cores.
//
// A seed makes a Stream. A stream has numbered child streams and numbered trials, and a trial has a
// raw value at each numbered position. Each value is worked out from those numbers alone, so there
// is no state to share, and nothing has to be stepped through. Every kind of draw takes exactly one
// position.

pub module

part runs, spares, proofs/plain

import ./forecast { Forecast, most_blocks }
import ./parts { promised_parts }
import ./philox { Block, Group, Key, for_children, for_spares, for_values, group_size }
import ./poisson
import ./proofs/amounts
import ./summary
import ./uniform
import ./weighted
import ./ziggurat

pub type TrialIndex = Int where it >= 0
pub type Summary = summary.Summary
pub type Tail = summary.Tail
pub type WorstTrial = summary.WorstTrial
pub type WeightedTable = weighted.WeightedTable
pub type WeightError = weighted.WeightError

// A stream never changes, so any number of threads can use the same one.
pub type Stream { key: Key }

// One trial's place among its own numbers. A copy makes the same draws as the original, so pass it
// to a helper with `edit`.
//
// Its first `ready` values are made in advance, in `head`. Philox makes later ones four at a time,
// and `block` keeps the four that were made last, unless `block_number` is still 0.
pub type Trial {
  pub readonly stream: Stream,
  pub readonly index: TrialIndex,
  pub readonly position: u64 = 0,
  ready: Ready,
  head: Head,
  block_number: u64 = 0,
  block: Block = [0; 4],
  has_jumped: Bool = false,

  // The head of the run's next trial. It's only a hint about what to prefetch, and is never drawn.
  next_head: Head? = none,
}
  claim @stream.starts_with(@index, @head, Int(@ready))
  claim @block_number == 0 or @block == @stream.block(@index, @block_number)

const head_size = 4 * most_blocks

type Head = [u64; head_size]
type Ready = u64 where 4 <= it <= head_size

// Whether the first `count` values of `head` are this trial's.
spec fn Stream.starts_with(self, index: TrialIndex, head: Head, count: Int) -> Bool {
  require count <= head_size

  every i in 0..count { head[i] == @raw_at(index, u64(i)) }
}

pub fn Stream.new(seed: u64) -> Stream { Stream { key: [seed, 0] } }

// Returns a stream that's unrelated to this one and to its other children. It can be split again.
pub fn Stream.child(self, number: u64) -> Stream {
  claim never allocates
  claim never panics

  words = philox.scramble(@key, [number, 0, 0, for_children])
  Stream { key: [words[0], words[1]] }
}

// Starts a trial at position 0. Asking for the same index again gives the same numbers again.
pub inline fn Stream.trial(self, index: TrialIndex) -> Trial {
  claim result.stream == self and result.index == index and result.position == 0
  claim never allocates
  claim never panics

  @trial_with(index, @block(index, 0))
}

inline fn Stream.trial_with(self, index: TrialIndex, first_block: Block) -> Trial {
  proved require first_block == @block(index, 0)
  claim result.stream == self and result.index == index and result.position == 0

  var head = [u64(0); head_size]
  for word in 0..4 { head[word] = first_block[word] }

  Trial { stream: self, index, ready: 4, head }
}

// Returns the raw value at one position of one trial.
pub fn Stream.raw_at(self, index: TrialIndex, position: u64) -> u64 {
  claim never allocates
  claim never panics

  @block(index, position / 4)[position % 4]
}

// Runs `count` trials on all cores, from index `first` on, and adds up what `amount` returns for
// them. No such sum can overflow an i128, so the totals of a run's batches always add up to the
// run's.
//
// In some places, such as `tasks.isolated` and `cores.compute`, any kind of run has just one core.
// README.md lists them, and shows how to use all cores there.
pub inline fn Stream.total<E>(
  self,
  count: Int,
  amount: pure fn(edit Trial) -> Int fails E,
  first: TrialIndex = 0,
) -> i128 fails E {
  require count >= 0, count - 1 <= Int.max_value() - first

  // Every trial is counted once, with the amount that it has when it's run alone.
  claim if succeeds and every index in first..first + count { @amount_repeats(index, amount) } {
    @plain_total(first, first + count, amount) == result
  } by {
    prove every start in 0..=count {
      every end in start..=count {
        @plain_run(first, count, amount).sum(start, end)
          == @plain_total(first + start, first + end, amount)
      }
    }
  }

  parts.total(count, (start, end) => @total_of_part(first + start, end - start, amount))
}

// Like `total`, for a tally of your own. The run is cut into parts. Each part starts with a copy of
// `empty` and calls `add` for its trials in order, and then `join` merges the parts in order. So
// joining `empty` to a tally should change nothing, or it's counted once for every part. To carry
// on from an opening balance or an earlier batch, join the fold's result to that.
//
// If calls fail, the run fails as the trial with the lowest index did. After a failure, later
// trials may or may not run, so count neither on their running nor on an early stop.
pub inline fn Stream.fold<Tally: Owned + Copy, E>(
  self,
  count: Int,
  empty: Tally,
  add: pure fn(edit Tally, edit Trial) fails E,
  join: pure fn(edit Tally, take Tally),
  first: TrialIndex = 0,
) -> Tally fails E {
  require count >= 0, count - 1 <= Int.max_value() - first

  // Each part adds its trials once and in order, as if they were run alone.
  claim if succeeds and every index in first..first + count { @add_repeats(index, add) } {
    identical(
      parts.joined(@plain_parts(first, count, empty, add), 0, promised_parts, join),
      some(result),
    )
  }

  parts.fold(count, (start, end) => {
    // An empty part at the very end may start past the last index.
    if start < end { @tally_of_part(first + start, end - start, empty, add) } else { empty }
  }, join)
}

// Like `total`, and also gives the mean's standard error, the tail for each return period, and up
// to `worst` of the worst trials. In the ranking, larger amounts come first, and of equal amounts
// the one with the lower index.
pub inline fn Stream.summarize<E>(
  self,
  count: Int,
  amount: pure fn(edit Trial) -> Int fails E,
  periods: [Int],
  worst: Int,
  first: TrialIndex = 0,
) -> Summary fails E {
  require count > 0, count - 1 <= Int.max_value() - first, worst >= 0

  // The whole numbers are those of lone trials, ranked.
  claim if succeeds and every index in first..first + count { @amount_repeats(index, amount) } {
    @has_plain_summary(first, count, amount, periods, min(worst, count), result)
  }

  // As a `require`, this would warn most callers that it runs a loop.
  if not periods.all(period => 1 <= period <= count) { panic("a period is from 1 to the count") }

  request = summary.Request { first, count, periods, worst: min(worst, count) }
  request.answer((start, end) => @amounts_of_part(first + start, end - start, amount))
}

inline fn Stream.block(self, index: TrialIndex, number: u64) -> Block {
  philox.scramble(@key, [number, u64(index), 0, for_values])
}

// Moves to any position, forward or back, in constant time.
pub fn Trial.jump_to(edit self, position: u64) {
  claim @stream == old @stream and @index == old @index and @position == position
  claim never allocates
  claim never panics

  @position = position
  @has_jumped = true
}

// Draws 64 random bits. The positions form a cycle, so 0 comes after 2^64 - 1.
pub inline fn Trial.raw(edit self) -> u64 {
  claim result == @stream.raw_at(@index, old @position)
  claim @is_one_step_after(old self)
  claim never allocates
  claim never panics

  value = if @position < @ready { @head[@position] } else { @later_value() }
  @position = @position +% 1
  value
}

inline fn Trial.later_value(edit self) -> u64 {
  if @position / 4 != @block_number {
    @block_number = @position / 4
    @block = @stream.block(@index, @block_number)
  }

  @block[@position % 4]
}

// Draws a multiple of 2^-53 that's at least 0 and less than 1. All are equally likely.
pub inline fn Trial.uniform(edit self) -> F64 {
  claim result == uniform.fraction(@stream.raw_at(@index, old @position))
  claim 0.0 <= result < 1.0
  claim @is_one_step_after(old self)
  claim never allocates
  claim never panics

  uniform.fraction(@raw())
}

// Draws a whole number from 0 to `limit - 1`. All are equally likely, however large the limit is.
pub inline fn Trial.below(edit self, limit: Int) -> Int {
  require limit > 0
  claim result == @stream.below_at(@index, old @position, limit)
  claim 0 <= result < limit
  claim @is_one_step_after(old self)
  claim never allocates

  position = @position
  uniform.below(@raw(), limit) else @stream.below_with_spares(@index, position, limit)
}

// What `below` draws at this position. It's given no Trial, so it can't depend on a trial's past.
spec fn Stream.below_at(self, index: TrialIndex, position: u64, limit: Int) -> Int {
  require limit > 0

  uniform.below(@raw_at(index, position), limit) else @below_with_spares(index, position, limit)
}

// Draws from the normal distribution with a mean of 0 and a standard deviation of 1.
pub inline fn Trial.normal(edit self) -> F64 {
  claim identical(result, @stream.normal_at(@index, old @position))
  claim @is_one_step_after(old self)
  claim never allocates

  position = @position
  value = @raw()
  ziggurat.quick_normal(value) else @stream.normal_with_spares(@index, position, value)
}

// What `normal` draws at this position.
spec fn Stream.normal_at(self, index: TrialIndex, position: u64) -> F64 {
  value = @raw_at(index, position)
  ziggurat.quick_normal(value) else @normal_with_spares(index, position, value)
}

// Draws a Poisson count, such as a year's number of storms when they average `rate` a year. The
// chance of the count k is e^-rate * rate^k / k!.
pub inline fn Trial.poisson(edit self, rate: F64) -> Int {
  require 0.0 <= rate <= 1_000_000.0
  claim result == @stream.poisson_at(@index, old @position, rate)
  claim result >= 0
  claim if rate == 0.0 { result == 0 }
  claim @is_one_step_after(old self)
  claim never allocates

  position = @position
  value = @raw()
  @stream.poisson_with_spares(@index, position, value, rate)
}

// What `poisson` draws at this position.
spec fn Stream.poisson_at(self, index: TrialIndex, position: u64, rate: F64) -> Int {
  @poisson_with_spares(index, position, @raw_at(index, position), rate)
}

// Draws an index into the weights that the table was made from, in constant time.
pub inline fn Trial.choose(edit self, choices: WeightedTable) -> Int {
  claim result == choices.outcome_of(@stream.raw_at(@index, old @position))
  claim @is_one_step_after(old self)
  claim never allocates

  // The next trial will probably use the same table at the same position.
  if @next_head is some(next) and @position < @ready { choices.prefetch(next[@position]) }
  choices.outcome_of(@raw())
}

pub spec fn Trial.is_one_step_after(self, before: Trial) -> Bool {
  @stream == before.stream and @index == before.index and @position == before.position +% 1
}

// Looks for a slow band anywhere among the allowed Poisson rates. Counts cost the most at a rate of
// 30, where the two methods meet, so they should only get cheaper from there down to 0, and from
// there up to the highest rate. The timings are short, so run this on one core.
import hailstorm { Stream, Trial }

const slowest_rate = 30.0
const highest_rate = 1e6
const most_over_cheapest = 1.2

// The rates are cut into slices by their bits, with 128 slices from each power of two to the next.
const slice_size: u64 = 1 << 45
const trials = 2000

// A timing may be held up, or lucky, so no few of them can fail a slice.
const tries = 100

fn slice_of(rate: F64) -> Int { Int(rate.bits() / slice_size) }

fn rate_in(slice: Int, offset: u64) -> F64 {
  min(F64.from_bits(u64(slice) * slice_size + offset), highest_rate)
}

// The compiler moves work ahead of a loop that doesn't change it. That could hide a cost, so each
// trial has a rate of its own. It could also add one, so a trial draws its counts in a loop.
fn counts_in(slice: Int, edit trial: Trial) -> Int {
  rate = rate_in(slice, trial.raw() % slice_size)
  var sum = 0
  for _ in 0..=trial.index % 2 { sum += trial.poisson(rate) }
  sum
}

// Each timing has a new seed, or the processor would learn which way its branches go.
fn seconds_for(slice: Int) -> F64 {
  stream = Stream.new(u64(Random.below(Int.max_value())))
  start = Clock.monotonic()
  total = stream.total(trials, (edit trial) => counts_in(slice, edit trial))
  if total < 0 { panic("the total is used, so that its work isn't dropped") }
  (Clock.monotonic() - start).float_seconds()
}

// The two take turns, since a machine's speed drifts. The slice is cleared once it has kept up in
// most of the tries so far.
fn stays_slower(slice: Int, other: Int) -> Bool {
  var kept_up = 0
  for tried in 1..=tries {
    if seconds_for(slice) <= most_over_cheapest * seconds_for(other) { kept_up += 1 }
    if 2 * kept_up > tried { return false }
  }

  true
}

// Returns the slices that are slower than the cheapest one before them in the list.
fn slow_slices(slices: [Int]) -> List<Int> {
  var slow = List<Int>(), cheapest = slices[0], least = F64.infinity()
  for slice in slices {
    seconds = seconds_for(slice)
    if seconds < least { (cheapest, least) = (slice, seconds) }
    if seconds > most_over_cheapest * least and stays_slower(slice, cheapest) { slow.push(slice) }
  }

  slow
}

fn main() -> u8 {
  slices = List.filled_by(slice_of(highest_rate) + 1, slice => slice)
  middle = slice_of(slowest_rate)
  slow = (slow_slices(slices[..middle].reversed()) + slow_slices(slices[middle..])).sorted()
  Console.print("Of {slices.size} slices of the rates, {slow.size} are slow.")

  var start = 0.0
  for k, slice in slow {
    if slow.get(k - 1) != slice - 1 { start = rate_in(slice, 0) }
    if slow.get(k + 1) != slice + 1 {
      Log.line("counts are slow at rates from {start} to {rate_in(slice, slice_size)}")
    }
  }

  if slow.is_empty() { 0 } else { 1 }
}

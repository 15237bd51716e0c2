// Turns random bits into a Poisson count. A low rate searches the odds from 0 up. That takes a step
// for each count, so a higher rate picks points under a hat until one is also under the odds.
//
// Changing any number here would change the counts that a seed gives.

import ./philox { Block }
import ./uniform

// Under this rate, the odds of 0 round to 1.
const negligible_rate = 1e-17

// The hat fits from a rate of 10 up, but a search is quicker until this one.
const least_hat_rate = 30.0

// Returns the count for any value. `spares` has to give fresh bits for each attempt.
pub fn draw(rate: F64, first_value: u64, spares: fn(u64) -> Block) -> Int {
  // Arithmetic on such a rate can reach subnormal numbers, which take ten times as long.
  if rate < negligible_rate { return 0 }

  draw_from(0, rate, first_value, spares)
}

// This retries by calling itself, which also keeps it from being inlined in a caller's loop. The
// compiler would move both methods' arithmetic ahead of any loop, where it would run at every rate.
// The search's e^-rate is then subnormal, and slow, at rates such as 720.
//
// The methods share this function and its last call for speed too. When each has a retrying call of
// its own, the compiler makes that a loop, and low rates take over a tenth longer.
fn draw_from(attempt: u64, rate: F64, value: u64, spares: fn(u64) -> Block) -> Int {
  claim result >= 0

  next_value = if rate < least_hat_rate {
    if search(rate, value) is some(count) { return count }
    spares(attempt)[1]
  } else {
    words = spares(attempt)
    if Hat.new(rate).attempt(value, words[0]) is some(count) { return count }
    words[1]
  }

  // allow(may-not-terminate): under a fifth of attempts fail, so even 50 in a row never will.
  draw_from(attempt + 1, rate, next_value, spares)
}

// Lays the odds of 0, 1, 2 and so on end to end, and finds the count that the value lands on.
// Rounding can leave a few values past them all. Those give none, and not some far-off count.
fn search(rate: F64, value: u64) -> Int? {
  point = uniform.fraction(value)
  var count = 0, odds = (-rate).exp(), covered = odds
  while covered <= point {
    count += 1
    odds *= rate / F64(count)

    // The odds are never negative, so the sum can't shrink, and this is true just when they're too
    // small to change it. `==` would say the same, but is slower to test.
    if covered + odds <= covered { return none }
    covered += odds
  }

  count
}

// A curve that lies over every count's odds, from Hörmann, "The transformed rejection method for
// generating Poisson random variables" (1993). An offset from -0.5 to 0.5 is stretched into a place
// along it, and the count at that place is kept if a random height there is under the count's odds.
type Hat {
  rate: F64,
  flare: F64,       // the paper's a, which stretches the tails
  spread: F64,      // its b, which stretches the middle
  area: F64,        // its 1 / alpha
  sure_share: F64,  // its v_r: within `sure_offset`, this much of the height is under the odds
}

// The paper only has a sure share for offsets that are no further from 0 than this.
const sure_offset = 0.43

// The paper centers the hat this far past the rate. It equals `sure_offset` only by chance.
const center_shift = 0.43

// With the paper's constants alone, the hat dips under the odds by 0.4% at a rate of 30.185, and
// the sure share rises 0.6% over them at 30.86. This keeps both clear.
const margin = 1.01

inline fn Hat.new(rate: F64) -> Hat {
  spread = 0.931 + 2.53 * rate.sqrt()
  Hat {
    rate,
    flare: 0.02483 * spread - 0.059,
    spread,
    area: (1.1239 + 1.1328 / (spread - 3.4)) * margin,
    sure_share: (0.9277 - 3.6224 / (spread - 2.0)) / (margin * margin),
  }
}

// Makes one attempt at a count. The first value picks the place, and the second the height.
inline fn Hat.attempt(self, first: u64, second: u64) -> Int? {
  offset = uniform.fraction(first) - 0.5
  count = try @place(offset).floor().to_int(low: 0)

  // This is never 0, which would keep any count, however far off.
  share = 1.0 - uniform.fraction(second)
  if offset.abs() <= sure_offset and share <= @sure_share { return count }
  if share * @height(offset) <= odds_of(@rate, F64(count)) { count } else { none }
}

inline fn Hat.place(self, offset: F64) -> F64 {
  (2.0 * @flare / (0.5 - offset.abs()) + @spread) * offset + @rate + center_shift
}

// The hat is lower where `place` moves faster, so this divides by its slope.
inline fn Hat.height(self, offset: F64) -> F64 {
  to_edge = 0.5 - offset.abs()
  @area / (@flare / (to_edge * to_edge) + @spread)
}

fn odds_of(rate: F64, count: F64) -> F64 {
  (count * rate.ln() - rate - (count + 1.0).ln_gamma()).exp()
}

// Philox for 32 consecutive trials at once, with one trial in each lane of a vector.
part of philox

pub const group_size = 32

// `group[word][k]` is that word of the k-th trial's block.
pub type Group = [[u64; group_size]; 4]

pub inline fn block_in(group: Group, k: Int) -> Block {
  require 0 <= k < group_size

  [group[0][k], group[1][k], group[2][k], group[3][k]]
}

// Four rows of eight lanes are enough to keep AVX-512's multipliers busy.
const lanes = 8
const rows = group_size / lanes

const low_half: u64 = 0xffff_ffff

// Scrambles the counters `[number, first + k, 0, for_values]`.
pub fn scramble_group(key: Key, number: u64, first: u64, edit group: Group) {
  claim same as scramble_singly

  // Narrower vectors are slower than plain multiplications. A user's `stet build` doesn't tell a
  // package what the processor has, so there we guess that it has wide ones.
  if has_vectors() and not has_avx512() {
    scramble_singly(key, number, first, edit group)
  } else {
    scramble_in_lanes(Schedule.new(key, number), first, edit group)
  }
}

fn scramble_singly(key: Key, number: u64, first: u64, edit group: Group) {
  claim every k in 0..group_size {
    block_in(group, k) == scramble(key, [number, first +% u64(k), 0, for_values])
  }

  for k in 0..group_size {
    block = scramble(key, [number, first +% u64(k), 0, for_values])
    for word in 0..4 { group[word][k] = block[word] }
  }
}

// Only one word of the counter differs between lanes, and it takes three rounds to reach all the
// others. So four of those rounds' six products are the same in every lane. They're worked out
// once, and mixed into `keys`, apart from the one that becomes `d` in the third round.
type Schedule { keys: [Key; rounds], third_d: u64 }

inline fn Schedule.new(key: Key, number: u64) -> Schedule {
  claim every index: u64 {
    result.after(index, rounds) == scrambled(key, [number, index, 0, for_values], rounds)
  } by {
    counter: Block = [number, index, 0, for_values]
    opening_agrees(result, key, counter)
    lane_agrees(result, key, counter, rounds)
  }

  var keys = [[u64(0); 2]; rounds]
  for round in 0..rounds {
    keys[round][0] = key[0] +% key_steps[0] *% u64(round)
    keys[round][1] = key[1] +% key_steps[1] *% u64(round)
  }

  first_c = number.mul_high(multipliers[0]) ^ for_values ^ keys[0][1]
  second_a = first_c.mul_high(multipliers[1]) ^ keys[1][0]
  keys[1][1] ^= number *% multipliers[0]
  keys[2][0] ^= first_c *% multipliers[1]
  keys[2][1] ^= second_a.mul_high(multipliers[0])
  Schedule { keys, third_d: second_a *% multipliers[0] }
}

simd fn scramble_in_lanes(schedule: Schedule, first: u64, edit group: Group) {
  claim every k in 0..group_size {
    block_in(group, k) == schedule.after(first +% u64(k), rounds)
  }

  var state = [Row {}; rows]
  for r in 0..rows {
    invariant every i in 0..r { state[i].holds(schedule, first +% u64(i * lanes), 3) }

    state[r].open(schedule, first +% u64(r * lanes))
  }

  for round in 3..rounds {
    invariant every i in 0..rows { state[i].holds(schedule, first +% u64(i * lanes), round) }

    for r in 0..rows {
      invariant every i in 0..r { state[i].holds(schedule, first +% u64(i * lanes), round + 1) }

      state[r].mix(schedule.keys[round])
    }
  }

  for r in 0..rows { state[r].store(r * lanes, edit group) }
}

// The four words of eight blocks, as a vector each.
type Row {
  a: [u64; lanes] = [0; lanes],
  b: [u64; lanes] = [0; lanes],
  c: [u64; lanes] = [0; lanes],
  d: [u64; lanes] = [0; lanes],
}

spec fn Row.block(self, k: Int) -> Block {
  require 0 <= k < lanes

  [@a[k], @b[k], @c[k], @d[k]]
}

spec fn Row.holds(self, schedule: Schedule, first: u64, round: Int) -> Bool {
  require 3 <= round <= rounds

  every k in 0..lanes { @block(k) == schedule.after(first +% u64(k), round) }
}

// Does the first three rounds. A loop for each gives better code than one for all.
inline fn Row.open(edit self, schedule: Schedule, first: u64) {
  claim @holds(schedule, first, 3)

  for k in 0..lanes {
    invariant every j in 0..k { @a[j] == (first +% u64(j)) ^ schedule.keys[0][0] }

    @a[k] = (first +% u64(k)) ^ schedule.keys[0][0]
  }

  for k in 0..lanes {
    invariant every j in 0..k {
      @c[j] == @a[j].mul_high(multipliers[0]) ^ schedule.keys[1][1]
    }

    invariant every j in 0..k { @d[j] == @a[j] *% multipliers[0] }

    (a_high, a_low) = multiply(@a[k], multipliers[0])
    @c[k] = a_high ^ schedule.keys[1][1]
    @d[k] = a_low
  }

  for k in 0..lanes {
    invariant every j in 0..k { @block(j) == schedule.after(first +% u64(j), 3) }

    (c_high, c_low) = multiply(@c[k], multipliers[1])
    @a[k] = c_high ^ schedule.keys[2][0]
    @b[k] = c_low
    @c[k] = @d[k] ^ schedule.keys[2][1]
    @d[k] = schedule.third_d
  }
}

inline fn Row.mix(edit self, key: Key) {
  claim every k in 0..lanes { @block(k) == mixed((old self).block(k), key) }

  for k in 0..lanes {
    (a_high, a_low) = multiply(@a[k], multipliers[0])
    (c_high, c_low) = multiply(@c[k], multipliers[1])
    @a[k] = c_high ^ @b[k] ^ key[0]
    @c[k] = a_high ^ @d[k] ^ key[1]
    @b[k] = c_low
    @d[k] = a_low
  }
}

inline fn Row.store(self, at: Size, edit group: Group) {
  require at + lanes <= group_size
  claim every k in 0..at { block_in(group, k) == block_in(old group, k) }
  claim every k in at..at + lanes { block_in(group, k) == @block(k - at) }

  for k in 0..lanes { group[0][at + k] = @a[k] }
  for k in 0..lanes { group[1][at + k] = @b[k] }
  for k in 0..lanes { group[2][at + k] = @c[k] }
  for k in 0..lanes { group[3][at + k] = @d[k] }
}

// Returns the high and low words of a product. Vectors can only multiply halves of words.
inline fn multiply(x: u64, m: u64) -> (u64, u64) {
  claim result.0 == x.mul_high(m) and result.1 == x *% m

  low = (x & low_half) * (m & low_half)
  cross = (x >> 32) * (m & low_half)
  middle = (x & low_half) * (m >> 32) +% (low >> 32) +% cross
  high = (x >> 32) * (m >> 32) +% (middle >> 32)

  // This is long multiplication in base 2^32, and `exact` is its middle column.
  spec half = 1 << 32
  spec word = 1 << 64
  spec top = Int(x >> 32) * Int(m >> 32)
  spec other = Int(x & low_half) * Int(m >> 32)
  spec exact = other + Int(cross) + Int(low) / half
  prove Int(x) * Int(m) == top * word + (other + Int(cross)) * half + Int(low)
  prove (middle < cross) == (exact >= word)

  // The columns give the product's two words, of which this is the high one.
  prove Int(x) * Int(m) / word == top + exact / half
  prove Int(x) * Int(m) % word == exact % half * half + Int(low) % half  // The low one.
  prove Int((middle <<% 32) | (low & low_half)) == Int(middle <<% 32) + Int(low & low_half) by bits

  // `middle` can need 65 bits, and the one that it drops is carried into the high word.
  (if middle < cross { high +% (1 << 32) } else { high }, (middle <<% 32) | (low & low_half))
}

// Philox for 32 consecutive trials at once, with one trial in each lane of a vector.
part of philox

pub const group_size = 32

// `group[word][k]` is that word of the k-th trial's block.
pub type Group = [[u64; group_size]; 4]

// Four rows of eight lanes are enough to keep AVX-512's multipliers busy.
const lanes = 8
const rows = group_size / lanes

const low_half: u64 = 0xffff_ffff

// Scrambles the counters `[number, first + k, 0, 0]`.
pub fn scramble_group(key: Key, number: u64, first: u64, edit group: Group) {
  tested claim same as scramble_singly

  // Narrower vectors are slower than plain multiplications. A user's `stet build` doesn't tell a
  // package what the processor has, so there we guess that it has wide ones.
  if has_vectors() and not has_avx512() {
    scramble_singly(key, number, first, edit group)
  } else {
    scramble_in_lanes(Schedule.new(key, number), first, edit group)
  }
}

fn scramble_singly(key: Key, number: u64, first: u64, edit group: Group) {
  for k in 0..group_size {
    block = scramble(key, [number, first +% u64(k), 0, 0])
    for word in 0..4 { group[word][k] = block[word] }
  }
}

// Only one word of the counter differs between lanes, and it takes three rounds to reach all the
// others. So four of those rounds' six products are the same in every lane. They're worked out
// once, and mixed into `keys`, apart from the one that becomes `d` in the third round.
type Schedule { keys: [Key; rounds], third_d: u64 }

inline fn Schedule.new(key: Key, number: u64) -> Schedule {
  var keys = [[u64(0); 2]; rounds]
  for round in 0..rounds {
    keys[round][0] = key[0] +% key_steps[0] *% u64(round)
    keys[round][1] = key[1] +% key_steps[1] *% u64(round)
  }

  first_c = number.mul_high(multipliers[0]) ^ keys[0][1]
  second_a = first_c.mul_high(multipliers[1]) ^ keys[1][0]
  keys[1][1] ^= number *% multipliers[0]
  keys[2][0] ^= first_c *% multipliers[1]
  keys[2][1] ^= second_a.mul_high(multipliers[0])
  Schedule { keys, third_d: second_a *% multipliers[0] }
}

simd fn scramble_in_lanes(schedule: Schedule, first: u64, edit group: Group) {
  var a = [[u64(0); lanes]; rows], b = [[u64(0); lanes]; rows]
  var c = [[u64(0); lanes]; rows], d = [[u64(0); lanes]; rows]

  // Each of the first three rounds has a loop of its own, which gives better code than one for all.
  for r in 0..rows {
    start = first +% u64(r * lanes)
    for k in 0..lanes { a[r][k] = (start +% u64(k)) ^ schedule.keys[0][0] }
  }

  for r in 0..rows {
    for k in 0..lanes {
      (a_high, a_low) = multiply(a[r][k], multipliers[0])
      c[r][k] = a_high ^ schedule.keys[1][1]
      d[r][k] = a_low
    }
  }

  for r in 0..rows {
    for k in 0..lanes {
      (c_high, c_low) = multiply(c[r][k], multipliers[1])
      a[r][k] = c_high ^ schedule.keys[2][0]
      c[r][k] = d[r][k] ^ schedule.keys[2][1]
      b[r][k] = c_low
      d[r][k] = schedule.third_d
    }
  }

  for round in 3..rounds {
    first_key = schedule.keys[round][0]
    second_key = schedule.keys[round][1]
    for r in 0..rows {
      for k in 0..lanes {
        (a_high, a_low) = multiply(a[r][k], multipliers[0])
        (c_high, c_low) = multiply(c[r][k], multipliers[1])
        a[r][k] = c_high ^ b[r][k] ^ first_key
        c[r][k] = a_high ^ d[r][k] ^ second_key
        b[r][k] = c_low
        d[r][k] = a_low
      }
    }
  }

  for r in 0..rows {
    for k in 0..lanes { group[0][r * lanes + k] = a[r][k] }
    for k in 0..lanes { group[1][r * lanes + k] = b[r][k] }
    for k in 0..lanes { group[2][r * lanes + k] = c[r][k] }
    for k in 0..lanes { group[3][r * lanes + k] = d[r][k] }
  }
}

// Returns the high and low words of a product. Vectors can only multiply halves of words.
inline fn multiply(x: u64, m: u64) -> (u64, u64) {
  low = (x & low_half) * (m & low_half)
  cross = (x >> 32) * (m & low_half)
  middle = (x & low_half) * (m >> 32) +% (low >> 32) +% cross
  high = (x >> 32) * (m >> 32) +% (middle >> 32)

  // `middle` can need 65 bits, and the one that it drops is carried into the high word.
  (if middle < cross { high +% (1 << 32) } else { high }, (middle <<% 32) | (low & low_half))
}

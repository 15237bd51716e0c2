// The mixing function: Philox4x64-10, from Salmon, Moraes, Dror and Shaw, "Parallel Random Numbers:
// As Easy as 1, 2, 3" (2011). It's made for simulations, and not for secrets.

part groups, proofs/groups

pub type Key = [u64; 2]
pub type Block = [u64; 4]

// The last word of each counter says what it's for, so that no two uses of a key share a counter.
// Changing these, or the order of a counter's words, would change every user's results.
pub const for_values: u64 = 0
pub const for_children: u64 = 1
pub const for_spares: u64 = 2

const rounds = 10
const multipliers: [u64; 2] = [0xd2e7_470e_e14c_6c93, 0xca5a_8263_9512_1157]
const key_steps: [u64; 2] = [0x9e37_79b9_7f4a_7c15, 0xbb67_ae85_84ca_a73b]

// Turns a counter into four random words. It's inline so that a loop over counters works out the
// round keys only once, and drops the products of any words that don't change.
pub inline fn scramble(key: Key, counter: Block) -> Block {
  claim result == scrambled(key, counter, rounds)
  claim never allocates
  claim never panics

  var a = counter[0], b = counter[1], c = counter[2], d = counter[3]
  var first_key = key[0], second_key = key[1]
  for round in 0..rounds {
    invariant [a, b, c, d] == scrambled(key, counter, round)
    invariant [first_key, second_key] == round_key(key, round)

    (a, b, c, d) = (
      c.mul_high(multipliers[1]) ^ b ^ first_key,
      c *% multipliers[1],
      a.mul_high(multipliers[0]) ^ d ^ second_key,
      a *% multipliers[0],
    )

    first_key = first_key +% key_steps[0]
    second_key = second_key +% key_steps[1]
  }

  [a, b, c, d]
}

// What a counter has become after `done` rounds.
spec fn scrambled(key: Key, counter: Block, done: Int) -> Block {
  opaque

  require 0 <= done <= rounds
  decreases done

  if done == 0 {
    counter
  } else {
    mixed(scrambled(key, counter, done - 1), round_key(key, done - 1))
  }
}

spec fn round_key(key: Key, round: Int) -> Key {
  require 0 <= round <= rounds

  [key[0] +% key_steps[0] *% u64(round), key[1] +% key_steps[1] *% u64(round)]
}

spec fn mixed(block: Block, key: Key) -> Block {
  [
    block[2].mul_high(multipliers[1]) ^ block[1] ^ key[0],
    block[2] *% multipliers[1],
    block[0].mul_high(multipliers[0]) ^ block[3] ^ key[1],
    block[0] *% multipliers[0],
  ]
}

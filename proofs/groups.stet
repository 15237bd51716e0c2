// Why a lane that follows a Schedule ends with the block that Philox gives.
part of philox

// What a lane holds after this many rounds.
spec fn Schedule.after(self, index: u64, round: Int) -> Block {
  require 3 <= round <= rounds
  decreases round

  if round > 3 { return mixed(@after(index, round - 1), @keys[round - 1]) }
  first_a = index ^ @keys[0][0]
  second_c = first_a.mul_high(multipliers[0]) ^ @keys[1][1]
  [
    second_c.mul_high(multipliers[1]) ^ @keys[2][0],
    second_c *% multipliers[1],
    (first_a *% multipliers[0]) ^ @keys[2][1],
    @third_d,
  ]
}

// What the schedule mixed into its keys is what the first three rounds would have worked out.
proof fn opening_agrees(schedule: Schedule, key: Key, counter: Block) {
  spec first_c = counter[0].mul_high(multipliers[0]) ^ counter[3] ^ key[1]
  spec second_a = first_c.mul_high(multipliers[1]) ^ round_key(key, 1)[0]

  require counter[2] == 0, schedule.keys[0][0] == key[0]
  require schedule.keys[1][1] == round_key(key, 1)[1] ^ (counter[0] *% multipliers[0])
  require schedule.keys[2][0] == round_key(key, 2)[0] ^ (first_c *% multipliers[1])
  require schedule.keys[2][1] == round_key(key, 2)[1] ^ second_a.mul_high(multipliers[0])
  require schedule.third_d == second_a *% multipliers[0]

  claim schedule.after(counter[1], 3) == scrambled(key, counter, 3)

  first_a = counter[1] ^ key[0]
  first_d = counter[0] *% multipliers[0]
  prove scrambled(key, counter, 1) == [first_a, 0, first_c, first_d]

  second_b = first_c *% multipliers[1]
  second_c = first_a.mul_high(multipliers[0]) ^ schedule.keys[1][1]
  second_d = first_a *% multipliers[0]
  any_order(first_a.mul_high(multipliers[0]), first_d, round_key(key, 1)[1])
  prove scrambled(key, counter, 2) == [second_a, second_b, second_c, second_d]

  any_order(second_c.mul_high(multipliers[1]), second_b, round_key(key, 2)[0])
  any_order(second_a.mul_high(multipliers[0]), second_d, round_key(key, 2)[1])
  unfold scrambled(key, counter, 3)
}

proof fn any_order(x: u64, y: u64, z: u64) {
  claim x ^ y ^ z == x ^ (z ^ y) and x ^ y ^ z == y ^ (z ^ x) by bits
}

// A lane that agrees with Philox after three rounds goes on agreeing, since its later keys are
// Philox's.
proof fn lane_agrees(schedule: Schedule, key: Key, counter: Block, round: Int) {
  require 3 <= round <= rounds
  require schedule.after(counter[1], 3) == scrambled(key, counter, 3)
  require every i in 3..rounds { schedule.keys[i] == round_key(key, i) }
  decreases round
  claim schedule.after(counter[1], round) == scrambled(key, counter, round)

  if round > 3 { lane_agrees(schedule, key, counter, round - 1) }
}

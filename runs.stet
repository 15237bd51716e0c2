// Runs one part of a total, a fold or a summary, on one core. parts.stet cuts a run into parts.
part of hailstorm

// Fewer blocks than this are quicker to make one at a time than as a whole group.
const fewest_in_lanes = 24

inline fn Stream.total_of_part<E>(
  self,
  first: TrialIndex,
  count: Int,
  amount: pure fn(edit Trial) -> Int fails E,
) -> i128 fails E {
  claim if succeeds and every index in first..first + count { @amount_repeats(index, amount) } {
    @plain_total(first, first + count, amount) == result
  }

  // Adding Ints is quicker, so `recent` takes as many amounts as it can hold.
  var earlier = i128(0), recent = 0
  @each_trial(first, count, (offset, edit trial) => {
    invariant if every index in first..first + count { @amount_repeats(index, amount) } {
      @plain_total(first, first + offset, amount) == earlier + recent
    }

    // Both of each_trial's loops go through the indexes in order.
    prove trial.index == first + offset
    spec fresh = trial
    more = amount(edit trial)
    prove amount_for(fresh, amount) == more
    if recent.checked_add(more) is some(sum) {
      recent = sum
    } else {
      earlier += recent
      recent = more
    }
  })

  earlier + recent
}

inline fn Stream.tally_of_part<Tally: Owned + Copy, E>(
  self,
  first: TrialIndex,
  count: Int,
  empty: Tally,
  add: pure fn(edit Tally, edit Trial) fails E,
) -> Tally fails E {
  claim if succeeds and every index in first..first + count { @add_repeats(index, add) } {
    identical(@plain_tally(first, first + count, empty, add), some(result))
  }

  var tally = empty
  @each_trial(first, count, (offset, edit trial) => {
    invariant if every index in first..first + count { @add_repeats(index, add) } {
      identical(@plain_tally(first, first + offset, empty, add), some(tally))
    }

    spec fresh = trial
    spec before = tally
    add(edit tally, edit trial)
    prove identical(tally_after(before, fresh, add), some(tally))
  })

  tally
}

fn Stream.amounts_of_part<E>(
  self,
  first: TrialIndex,
  count: Int,
  amount: pure fn(edit Trial) -> Int fails E,
) -> List<Int> fails E {
  claim if succeeds { result.size == count }
  claim if succeeds and every index in first..first + count { @amount_repeats(index, amount) } {
    every k in 0..count { @lone_amount(first + k, amount) == result[k] }
  }

  var found = List.filled(count, 0)
  @each_trial(first, count, (offset, edit trial) => {
    invariant found.size == count
    invariant if every index in first..first + count { @amount_repeats(index, amount) } {
      every k in 0..offset { @lone_amount(first + k, amount) == found[k] }
    }

    prove trial.index == first + offset
    spec fresh = trial
    more = amount(edit trial)
    prove amount_for(fresh, amount) == more
    found[offset] = more
  })

  found
}

// A block is a long chain of multiplications, so a group's blocks are made side by side, before any
// are used. That also keeps them out from between the trials' reads of large tables, so that the
// processor can wait for more of those at once.
//
// `visit` is also given the number of trials before its own, for a proof to count by.
//
// This is `simd` so that the caller's code gets the processor's newer instructions too.
simd fn Stream.each_trial<E>(
  self,
  first: TrialIndex,
  count: Int,
  visit: fn(Int, edit Trial) fails E,
) fails E {
  var group = [[u64(0); group_size]; 4], forecast = Forecast.new()
  for done in 0..count by group_size {
    start = first + done
    size = min(group_size, count - done)
    blocks = forecast.blocks
    var draws: u64 = 0

    // Short trials have a loop of their own, in which the compiler can keep a trial in registers.
    if blocks == 1 {
      @fill_group(start, size, 0, edit group)
      for k in 0..size {
        var trial = @trial_with(start + k, philox.block_in(group, k))
        visit(done + k, edit trial)
        draws = trial.draws_from_start()
      }
    } else {
      heads = @heads(start, size, blocks)
      for k in 0..size {
        var trial = Trial {
          stream: self,
          index: start + k,
          ready: u64(4 * blocks),
          head: heads[k],
          next_head: heads[k + 1],
        }

        visit(done + k, edit trial)
        draws = trial.draws_from_start()
      }
    }

    forecast.add(draws)
  }
}

// A trial that jumps may have passed over its first values, so it doesn't count as drawing them.
inline fn Trial.draws_from_start(self) -> u64 {
  if @has_jumped { 0 } else { @position }
}

// Makes the first `blocks` blocks of each of `size` trials. There's a spare head at the end, so
// that every trial has a next one.
simd fn Stream.heads(self, first: TrialIndex, size: Int, blocks: Int) -> [Head; group_size + 1] {
  require 0 < size <= group_size, size - 1 <= Int.max_value() - first, 0 <= blocks <= most_blocks
  claim every k in 0..size { @starts_with(first + k, result[k], 4 * blocks) }

  var group = [[u64(0); group_size]; 4], heads = [[u64(0); head_size]; group_size + 1]
  for number in 0..blocks {
    // Each pass makes every head one block longer.
    invariant every k in 0..size { @starts_with(first + k, heads[k], 4 * number) }

    @fill_group(first, size, u64(number), edit group)
    for k in 0..group_size {
      for word in 0..4 { heads[k][4 * number + word] = group[word][k] }
    }
  }

  heads
}

// Makes one block for each of `size` trials.
fn Stream.fill_group(self, first: TrialIndex, size: Int, number: u64, edit group: Group) {
  require 0 < size <= group_size, size - 1 <= Int.max_value() - first
  claim every k in 0..size { philox.block_in(group, k) == @block(first + k, number) }

  if size >= fewest_in_lanes {
    philox.scramble_group(@key, number, u64(first), edit group)
  } else {
    for k in 0..size {
      block = @block(first + k, number)
      for word in 0..4 { group[word][k] = block[word] }
    }
  }
}

// Guesses how many blocks of four values a run's next trials will draw, from a sample of its
// earlier ones. A wrong guess costs time, and never changes a value.

pub const most_blocks = 4

// A block that's made in advance costs a fraction of one that a trial has to stop for. So it's
// worth making for every trial if one in this many will use it.
const worthwhile = 4

type Blocks = Int where 1 <= it <= most_blocks

// `users[n]` counts the samples that drew from block n.
pub type Forecast { pub readonly blocks: Blocks, samples: Int, users: [Int; most_blocks] }

pub fn Forecast.new() -> Forecast { Forecast { blocks: 1, samples: 0, users: [0; most_blocks] } }

// Adds a sample, which is how many values one trial drew.
pub inline fn Forecast.add(edit self, draws: u64) {
  @samples += 1
  if draws <= 4 and @blocks == 1 { return }

  @blocks = 1
  for number in 1..most_blocks {
    @users[number] += Int(draws > u64(4 * number))
    if @users[number] > @samples / worthwhile { @blocks = number + 1 }
  }
}

test "the rough bins cover every Int, in order" {
  var next = i128(Int.min_value())
  for bin in 0..2 * rough_bins_per_sign {
    window = rough_window(bin)
    expect window.low == next and window.bits <= 51
    expect rough_bin(window.low) == bin and rough_bin(window.high()) == bin
    next = i128(window.high()) + 1
  }

  expect next == i128(Int.max_value()) + 1
}

fn expect_every_rank(amounts: [Int]) {
  ranks = List.filled_by(amounts.size, i => amounts.size - i)
  expect losses(amounts.size, ranks, (start, end) => copy amounts[start..end]) == amounts.sorted()
}

test "each rank's amount is found" (amounts: List<Int>) { expect_every_rank(amounts) }

test "each rank's amount is found on both sides of every power of two" {
  var amounts: List<Int> = [Int.min_value(), Int.max_value()]
  for bits in 0..63 {
    for near in -1..=1 { amounts.extend([(1 << bits) + near, near - (1 << bits)]) }
  }

  expect_every_rank(amounts)
}

// These give the step, and then the number of bins.
fn grid_for(windows: Int) -> (Int, Int) {
  grid = Grid.of(List.filled_by(windows, k => Bracket { window: rough_window(k), rank: 1 }))
  (grid.step, grid.bins())
}

test grid_for {
  1    => (15, 32_768)
  8    => (15, 262_144)
  9    => (14, 147_456)
  32   => (13, 262_144)
  1024 => (8, 262_144)
  2000 => (8, 512_000)
}

// Summarizes the payouts of the demo's billion storms, and checks the answers, the time and the
// memory. The answers and the limits are the owner's, and the limits are for four cores.
import hailstorm { Stream, Summary }
import unix
import /demo/vineyard { Climate, payout }

const storms = 1_000_000_000
const most_totals = 6.0
const most_bytes = 256_000_000

// Each has a period, a size, a loss, an index and a total.
const tails: List<(Int, Int, Int, Int, i128)> = [
  (2, 500_000_000, 0, 309_255_594, 1_266_313_341_820_043),
  (10, 100_000_000, 4_218_084, 659_410_762, 973_093_328_418_389),
  (200, 5_000_000, 21_304_836, 131_620_574, 119_537_928_477_818),
  (1000, 1_000_000, 25_000_000, 432_125_843, 25_000_000_000_000),
]

const worst = [(120, 25_000_000), (369, 25_000_000), (671, 25_000_000)]

fn is_right(found: Summary) -> Bool {
  rows = found.tails.map(tail => (tail.period, tail.size, tail.loss, tail.index, tail.total))
  found.total == 1_266_313_341_820_043
    and found.standard_error.map(error => error.to_fixed(4)) == "106.2795"
    and rows == tails
    and found.worst.size == 100
    and found.worst[..3].map(trial => (trial.index, trial.amount)) == worst
}

fn main() -> u8 {
  climate = Climate.new()
  stream = Stream.new(2027).child(0)
  start = Clock.monotonic()
  total = stream.total(storms, (edit trial) => payout(climate.storm(edit trial).damage))
  middle = Clock.monotonic()
  found = stream.summarize(
    storms,
    (edit trial) => payout(climate.storm(edit trial).damage),
    [2, 10, 200, 1000],
    100,
  )

  totals = (Clock.monotonic() - middle).float_seconds() / (middle - start).float_seconds()
  :ok(_, _, bytes) = unix.Process.resource_usage() else panic("a process can read its own usage")
  Console.print(
    "The summary took as long as {totals.to_fixed(1)} totals, and {bytes / 1_000_000} MB."
  )
  if total != found.total or not is_right(found) {
    Log.line("its answers are wrong: {found}")
    return 1
  }

  if totals > most_totals or bytes >= most_bytes {
    Log.line("that's over its limits")
    return 1
  }

  0
}

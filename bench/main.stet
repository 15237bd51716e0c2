// Times an insurer's pricing run, in three parts. The answers go to standard output and the times
// to standard error, so that two builds' answers can be compared.
import cli
import hailstorm { Stream, Trial, WeightedTable }
import /demo/vineyard { Climate }

// Times an insurer's pricing run.
data Options {
  only: Part? = none,  // run just this part
  shrink: Shrink = 1,  // divide each part's work by this
}

type Part = storms | years | vineyards
type Shrink = Int where it > 0

Options is cli.Cli { only as "--only" }

const events = 1_000_000
const bins = 400_000
const cents_per_bin = 10_00

// The odds of 0 to 10 storms in a year, which are Poisson's for a mean of 3.
const storm_count_weights = [498, 1494, 2240, 2240, 1680, 1008, 504, 216, 81, 27, 12]

data Event { mean_cents: F64, deviation_cents: F64 }

type Catalogue { storm_counts: WeightedTable, choices: WeightedTable, events: List<Event> }

fn Catalogue.new(stream: Stream) -> Catalogue {
  var trial = stream.trial(0)
  Catalogue {
    storm_counts: WeightedTable.new(storm_count_weights),
    choices: WeightedTable.new(List.filled_by(events, _ => 1 + trial.below(1_000_000))),
    events: List.filled_by(events, _ => {
      mean_cents = 1_000_000_00.0 * trial.uniform()
      Event { mean_cents, deviation_cents: 0.3 * mean_cents }
    }),
  }
}

fn Catalogue.year_damage(self, edit trial: Trial) -> Int {
  var cents = 0
  for _ in 0..trial.choose(@storm_counts) {
    event = @events[trial.choose(@choices)]
    exact = trial.uniform() * (event.mean_cents + event.deviation_cents * trial.normal())
    cents += max(0, exact.to_int() else panic("the damage is finite"))
  }

  cents
}

fn price_storms(stream: Stream, count: Int) -> i128 {
  climate = Climate.new()
  stream.total(count, (edit trial) => climate.storm(edit trial).damage)
}

// Returns a checksum of the histogram.
fn price_years(stream: Stream, count: Int) -> i128 {
  catalogue = Catalogue.new(stream.child(0))
  histogram = stream.fold(
    count,
    List.filled(bins, 0),
    (edit counts, edit trial) => {
      counts[min(catalogue.year_damage(edit trial) / cents_per_bin, bins - 1)] += 1
    },
    (edit counts, take later) => {
      for bin, years in later { counts[bin] += years }
    },
  )

  var checksum = i128(0)
  for bin, years in histogram { checksum += i128(bin + 1) * years }
  checksum
}

// Returns a checksum of the vineyards' totals.
fn price_vineyards(stream: Stream, count: Int) -> i128 {
  climate = Climate.new()
  var checksum = i128(0)
  for number in 0..count {
    total = stream.child(u64(number)).total(1000, (edit trial) => climate.storm(edit trial).damage)
    checksum += total * (number + 1)
  }

  checksum
}

fn main() -> u8 {
  options = cli.read<Options>("bench") catch e { return cli.report(e) }
  for part in Part.all {
    if options.only is some(only) and only != part { continue }
    stream = Stream.new(2027).child(u64(Int(part)))
    start = Clock.monotonic()
    answer = match part {
      :storms => price_storms(stream, 1_000_000_000 / options.shrink)
      :years => price_years(stream, 100_000_000 / options.shrink)
      :vineyards => price_vineyards(stream, 100_000 / options.shrink)
    }

    Log.line("{part.name} took {(Clock.monotonic() - start).ms()} ms")
    Console.print("{part.name} {answer}")
  }

  0
}

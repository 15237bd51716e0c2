// Prices hail cover for a vineyard, and then replays the worst storm from its index alone.
import cli
import hailstorm { Stream, Summary, Trial, TrialIndex }
import ./vineyard { Cents, Climate, payout }

// Simulates hailstorms over a vineyard.
data Options {
  storms: StormCount = 10_000_000,  // how many storms to simulate
  seed: u64 = 2027,                 // the same seed gives the same report
  vineyard: u64 = 0,                // each vineyard has a stream of its own
  tail: Bool = false,               // also report the payout's standard error and its worst losses
}

type StormCount = Int where it > 0

Options is cli.Cli

const periods = [10, 200, 1000]

data Tally {
  damage: i128 = 0,
  payouts: i128 = 0,
  claims: Int = 0,
  worst_damage: Cents = 0,
  worst_index: TrialIndex = 0,
}

fn Tally.add_storm(edit self, climate: Climate, edit trial: Trial) {
  claim never allocates

  damage = climate.storm(edit trial).damage
  paid = payout(damage)
  @join(Tally {
    damage,
    payouts: paid,
    claims: Int(paid > 0),
    worst_damage: damage,
    worst_index: trial.index,
  })
}

// Of two storms that tie for worst, the earlier is kept.
inline fn Tally.join(edit self, later: Tally) {
  @damage += later.damage
  @payouts += later.payouts
  @claims += later.claims
  if later.worst_damage > @worst_damage {
    @worst_damage = later.worst_damage
    @worst_index = later.worst_index
  }
}

fn dollars(cents: i128) -> Text {
  "${(cents / 100).text().with_commas()}.{Int(cents % 100).zero_pad(2)}"
}

// A run has no tail for a period that's longer than it is.
fn summarize_payouts(stream: Stream, climate: Climate, storms: StormCount) -> Summary {
  fitting = periods.filter(period => period <= storms)
  stream.summarize(storms, (edit trial) => payout(climate.storm(edit trial).damage), fitting, 0)
}

// Money is rounded down to cents. A mean comes from the exact total, as its float may be rounded
// up.
fn tail_report(payouts: Summary) -> List<Text> {
  var lines = List<Text>()
  if payouts.standard_error is some(error) {
    cents = error.floor().to_int() else panic("the error is less than the largest payout")
    lines.push("Standard error   {dollars(cents)}")
  }

  for tail in payouts.tails {
    label = "1-in-{tail.period.with_commas()} loss"
    lines.push(
      "{label.pad_end(16)} {dollars(tail.loss)}, at index {tail.index.with_commas()}, "
        + "with a tail mean of {dollars(tail.total / tail.size)}"
    )
  }

  lines
}

fn main() -> u8 {
  options = cli.read<Options>("hail") catch e { return cli.report(e) }
  stream = Stream.new(options.seed).child(options.vineyard)
  climate = Climate.new()
  tally = stream.fold(
    options.storms,
    Tally {},
    (edit part, edit trial) => part.add_storm(climate, edit trial),
    (edit part, take later) => part.join(later),
  )

  Console.print("Storms           {options.storms.with_commas()}")
  Console.print("Claims           {tally.claims.with_commas()}")
  Console.print("Total damage     {dollars(tally.damage)}")
  Console.print("Total payouts    {dollars(tally.payouts)}")
  Console.print("Payout a storm   {dollars(tally.payouts / options.storms)}")

  var replay = stream.trial(tally.worst_index)
  worst = climate.storm(edit replay)
  Console.print("Worst storm      {dollars(worst.damage)}, at index {replay.index.with_commas()}")
  Console.print(
    "                 {worst.stones.name.replace("_", " ")}-sized hail on "
      + "{(worst.area_share * 100.0).to_fixed(2)}% of the {worst.season.name} vines"
  )

  if options.tail {
    for line in tail_report(summarize_payouts(stream, climate, options.storms)) {
      Console.print(line)
    }
  }

  0
}

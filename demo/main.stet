// Prices hail cover for a vineyard, and then replays the worst storm from its index alone.
import cli
import hailstorm { Stream, Trial, TrialIndex }
import ./vineyard { Cents, Climate, payout }

// Simulates hailstorms over a vineyard.
data Options {
  storms: StormCount = 10_000_000,  // how many storms to simulate
  seed: u64 = 2027,                 // the same seed gives the same report
  vineyard: u64 = 0,                // each vineyard has a stream of its own
}

type StormCount = Int where it > 0

Options is cli.Cli

data Tally {
  damage: i128 = 0,
  payouts: i128 = 0,
  claims: Int = 0,
  worst_damage: Cents = 0,
  worst_index: TrialIndex = 0,
}

fn Tally.add_storm(edit self, climate: Climate, edit trial: Trial) {
  claim never allocates

  damage = climate.storm(edit trial).damage
  paid = payout(damage)
  @join(Tally {
    damage,
    payouts: paid,
    claims: Int(paid > 0),
    worst_damage: damage,
    worst_index: trial.index,
  })
}

// Of two storms that tie for worst, the earlier is kept.
inline fn Tally.join(edit self, later: Tally) {
  @damage += later.damage
  @payouts += later.payouts
  @claims += later.claims
  if later.worst_damage > @worst_damage {
    @worst_damage = later.worst_damage
    @worst_index = later.worst_index
  }
}

fn dollars(cents: i128) -> Text {
  "${(cents / 100).text().with_commas()}.{Int(cents % 100).zero_pad(2)}"
}

fn main() -> u8 {
  options = cli.read<Options>("hail") catch e { return cli.report(e) }
  stream = Stream.new(options.seed).child(options.vineyard)
  climate = Climate.new()
  tally = stream.fold(
    options.storms,
    Tally {},
    (edit part, edit trial) => part.add_storm(climate, edit trial),
    (edit part, take later) => part.join(later),
  )

  Console.print("Storms           {options.storms.with_commas()}")
  Console.print("Claims           {tally.claims.with_commas()}")
  Console.print("Total damage     {dollars(tally.damage)}")
  Console.print("Total payouts    {dollars(tally.payouts)}")
  Console.print("Payout a storm   {dollars(tally.payouts / options.storms)}")

  var replay = stream.trial(tally.worst_index)
  worst = climate.storm(edit replay)
  Console.print("Worst storm      {dollars(worst.damage)}, at index {replay.index.with_commas()}")
  Console.print(
    "                 {worst.stones.name.replace("_", " ")}-sized hail on "
      + "{(worst.area_share * 100.0).to_fixed(2)}% of the {worst.season.name} vines"
  )
  0
}

// A simple model of one hailstorm over one vineyard. Its figures are made up.
import hailstorm { Trial, WeightedTable }

// Money is in cents.
const crop_value = 400_000_00
const deductible = 20_000_00
const payout_limit = 250_000_00

pub type Cents = Int where 0 <= it <= crop_value

// The losses are shares of the fruit that's under the storm.
pub table Stones | weight: Int | mean_loss: F64 | loss_deviation: F64 {
  pea            | 55          | 0.03           | 0.02
  marble         | 28          | 0.15           | 0.07
  walnut         | 12          | 0.40           | 0.12
  golf_ball      | 4           | 0.70           | 0.15
  egg            | 1           | 0.90           | 0.10
}

// Vines that are hit early in the year grow part of their crop again.
pub table Season | weight: Int | lasting_share: F64 {
  budding        | 15          | 0.35
  flowering      | 30          | 0.70
  fruiting       | 35          | 0.90
  ripening       | 20          | 1.00
}

pub data Storm { stones: Stones, season: Season, area_share: F64, damage: Cents }

pub type Climate { stones: WeightedTable, seasons: WeightedTable }

pub fn Climate.new() -> Climate {
  Climate {
    stones: WeightedTable.new(Stones.all.map(stones => stones.weight)),
    seasons: WeightedTable.new(Season.all.map(season => season.weight)),
  }
}

// Makes a storm from four draws.
pub inline fn Climate.storm(self, edit trial: Trial) -> Storm {
  claim never allocates

  stones = Stones.all[trial.choose(@stones)]
  season = Season.all[trial.choose(@seasons)]
  area_share = trial.uniform()

  // A vine can't gain fruit from hail, or lose more than it has.
  loss = (stones.mean_loss + stones.loss_deviation * trial.normal()).clamp(0.0, 1.0)

  // Each storm is rounded down to whole cents, so that the order of adding can't matter.
  exact = F64(crop_value) * area_share * loss * season.lasting_share
  damage = exact.to_int(0, crop_value) else panic("every share is from 0 to 1")
  Storm { stones, season, area_share, damage }
}

pub fn payout(damage: Cents) -> Cents {
  claim result <= damage and result <= payout_limit

  (damage - deductible).clamp(0, payout_limit)
}

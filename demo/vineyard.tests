import hailstorm { Stream }

test payout {
  0          => 0
  20_000_00  => 0
  20_000_01  => 1
  270_000_00 => 250_000_00
  400_000_00 => 250_000_00
}

// By integration, a storm takes 7.19% of the crop's value times the mean lasting share, 0.7775.
test "the mean damage is what the model's figures give" {
  climate = Climate.new()
  total = Stream.new(1).total(200_000, (edit trial) => climate.storm(edit trial).damage)
  expect (F64(Int(total)) / 200_000.0 / (F64(crop_value) * 0.0719 * 0.7775)).is_near(1.0, 0.015)
}

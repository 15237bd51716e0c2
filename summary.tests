import ./hailstorm { Stream }

fn summary_of(amounts: [Int]) -> Summary {
  Stream.new(1).summarize(amounts.size, (edit trial) => amounts[trial.index])
}

// The ticket's standard errors are rounded to 12 digits.
fn has_error(found: Summary, rounded: F64) -> Bool {
  found.standard_error is some(error) and (error / rounded).is_near(1.0, 5e-12)
}

const ten_amounts = [0, 700, 0, 300, 700, 0, -50, 300, 0, 1000]

test "ten amounts with ties" {
  found = summary_of(ten_amounts)
  expect found.count == 10 and found.total == 2950 and found.mean == 295.0
  expect has_error(found, 119.826263120)
}

test "huge amounts that are nearly equal" {
  found = summary_of(List.filled_by(4, i => Int.max_value() - i))
  expect found.total == 36_893_488_147_419_103_222
  expect has_error(found, 0.645497224368)
}

test "the least amount and the greatest" {
  found = summary_of([Int.min_value(), Int.max_value()])
  expect found.total == -1 and found.mean == -0.5
}

test "drawn amounts, from a large first index" {
  stream = Stream.new(2027).child(4)
  found = stream.summarize(100_003, (edit trial) => trial.below(1000), 5_000_000_000)
  expect found.total == 49_970_361
  expect has_error(found, 0.909504167502)
}

test "a million equal amounts" {
  found = Stream.new(1).summarize(1_000_000, (edit _) => 7, 50)
  expect found.standard_error == 0.0
}

test "one trial" {
  found = Stream.new(1).summarize(1, (edit _) => 7, 50)
  expect found.total == 7 and found.standard_error is none
}

data Refused { index: Int }

test "a summary fails as its lowest failing trial did" {
  expect Stream.new(1).summarize(1_000_000, (edit trial) => {
    if trial.index == 400_000 or trial.index == 900_000 { fail Refused { index: trial.index } }
    1
  }) fails Refused { index: 400_000 }
}

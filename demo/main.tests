expect dollars(5) == "$0.05"
expect dollars(123_456_789) == "$1,234,567.89"

test "the earlier of two equally bad storms is the worst" {
  var tally = Tally { damage: 9, payouts: 2, claims: 1, worst_damage: 9, worst_index: 3 }
  tally.join(Tally { damage: 10, payouts: 3, claims: 2, worst_damage: 9, worst_index: 8 })
  expect tally == Tally { damage: 19, payouts: 5, claims: 3, worst_damage: 9, worst_index: 3 }
}

fn usual_tail_report(storms: StormCount) -> List<Text> {
  tail_report(summarize_payouts(Stream.new(2027).child(0), Climate.new(), storms))
}

test "the tail report has the standard error and three losses" {
  expect usual_tail_report(100_003) == [
    "Standard error   $106.89",
    "1-in-10 loss     $41,953.00, at index 63,574, with a tail mean of $97,985.86",
    "1-in-200 loss    $212,976.04, at index 88,778, with a tail mean of $239,630.51",
    "1-in-1,000 loss  $250,000.00, at index 41,733, with a tail mean of $250,000.00",
  ]
}

test "the tail report leaves out whatever the run is too short for" {
  (storms, lines) = each((1, 0), (2, 1), (9, 1), (10, 2), (199, 2), (200, 3), (999, 3), (1000, 4))
  labels: List<Text> = ["Standard", "1-in-10", "1-in-200", "1-in-1,000"]
  expect usual_tail_report(storms).map(line => Text(line.cut(' ').0))[..] == labels[..lines]
}

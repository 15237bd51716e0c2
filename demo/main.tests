expect dollars(5) == "$0.05"
expect dollars(123_456_789) == "$1,234,567.89"

test "the earlier of two equally bad storms is the worst" {
  var tally = Tally { damage: 9, payouts: 2, claims: 1, worst_damage: 9, worst_index: 3 }
  tally.join(Tally { damage: 10, payouts: 3, claims: 2, worst_damage: 9, worst_index: 8 })
  expect tally == Tally { damage: 19, payouts: 5, claims: 3, worst_damage: 9, worst_index: 3 }
}

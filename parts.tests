// The plain version keeps every part's tally until all are done.
fn plain_fold(count: Int) -> Text {
  parallel.fold(promised_parts, promised_parts, Text(), (edit text, part) => {
    text.add("{i128(count) * part / promised_parts}..{i128(count) * (part + 1) / promised_parts}")
  }, bracket)
}

// This shows the order and the grouping of the joins.
fn bracket(edit text: Text, take later: Text) { text = "({text} {later})" }

test "a fold cuts and joins just as the plain version does" {
  count = each(0, 1, 1000, 1025, 131_072, 131_073, 100_000_007, Int.max_value())
  expect fold(count, (start, end) => "{start}..{end}", bracket) == plain_fold(count)
}

// These sums only add up to the whole range's if the parts meet, with no gap or overlap.
fn expect_whole_range(count: Int) {
  expect i128(count) * count == total(count, (start, end) => {
    expect 0 <= start < end <= count
    i128(end) * end - i128(start) * start
  })
}

test "a total's parts cover the run, and none is empty" (count: u32) { expect_whole_range(count) }

test "the parts of the shortest and longest totals cover the run, and none is empty" {
  expect_whole_range(each(0, 1, 31, 32, 33, 1000, 2047, 2113, 65_537, Int.max_value()))
}

test "a summary's parts come in order and cover the run, and none is empty" {
  count = each(1, 31, 32, 33, 1000, 2047, 2113, 65_537, Int.max_value())
  cuts = bounds(count)
  expect cuts.first() == 0 and cuts.last() == count and cuts.size <= 1025
  for k in 1..cuts.size { expect cuts[k - 1] < cuts[k] }
}

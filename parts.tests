// The plain version keeps every part's tally until all are done.
fn plain_fold(count: Int) -> Text {
  parallel.fold(1024, 1024, Text(), (edit text, part) => {
    text.add("{i128(count) * part / 1024}..{i128(count) * (part + 1) / 1024}")
  }, bracket)
}

// This shows the order and the grouping of the joins.
fn bracket(edit text: Text, take later: Text) { text = "({text} {later})" }

test "a fold cuts and joins just as the plain version does" {
  count = each(0, 1, 1000, 1025, 131_072, 131_073, 100_000_007, Int.max_value())
  expect fold(count, (start, end) => "{start}..{end}", bracket) == plain_fold(count)
}

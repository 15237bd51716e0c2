// Returns each batch's start and size, and checks that its amounts are those of its trials.
fn walk(start: Int, end: Int) -> List<(Int, Int)> {
  var batches = Batches { at: start, end }, found = List<(Int, Int)>()
  while batches.next((from, to) => List.filled_by(to - from, k => from + k)) is some(batch) {
    expect batch.amounts == List.filled_by(batch.amounts.size, k => batch.start + k)
    found.push((batch.start, batch.amounts.size))
  }

  found
}

test walk {
  5, 5                                 => []
  5, 6                                 => [(5, 1)]
  0, 2048                              => [(0, 2048)]
  1, 4098                              => [(1, 2048), (2049, 2048), (4097, 1)]
  Int.max_value() - 3, Int.max_value() => [(Int.max_value() - 3, 3)]
}

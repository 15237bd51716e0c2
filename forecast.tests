fn blocks_after(samples: [u64]) -> Int {
  var forecast = Forecast.new()
  for draws in samples { forecast.add(draws) }
  forecast.blocks
}

test blocks_after {
  []                  => 1
  [4]                 => 1
  [5]                 => 2
  [12, 12]            => 3
  [1000]              => most_blocks
  [1, 7, 10, 13]      => 3
  [16, 1, 1, 1]       => 1
  [1, 1, 1, 1, 16, 9] => 3
}

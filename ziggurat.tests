import ./philox
import /test/helpers/statistics { fits, normal_odds_above }

fn spares_for(sample: Int, attempt: u64) -> Block {
  philox.scramble([1, 2], [u64(sample), attempt, 0, 0])
}

// Returns a value that lands in this layer, this share of the way along it.
fn value_at(layer: Int, share: F64) -> u64 {
  point = (share * F64(1 << 53)).to_int() else panic("the share isn't finite")
  u64.wrap(point << 10) | u64(layer)
}

test "every layer has the same area, and the last one ends at the top of the curve" {
  expect widths[layers] == 0.0 and heights[layers] == 1.0
  expect (widths[0] * heights[1] / layer_area).is_near(1.0, 1e-9)
  for i in 1..layers {
    expect (widths[i] * (heights[i + 1] - heights[i]) / layer_area).is_near(1.0, 1e-9)
  }
}

test "opposite values give opposite points in the same layer" (value: u64) {
  (layer, x) = layer_and_point(value)
  expect layer_and_point(value ^ ~u64(layers - 1)) == (layer, -x)
}

test "extreme bits give finite normal draws" {
  value = each(u64(0), 1023, 1 << 63, (1 << 63) - 1024, u64.max_value())
  words = [each(u64(0), u64.max_value()), each(u64(0), u64.max_value()), 0, 0]
  x = normal(value, attempt => if attempt == 0 { words } else { spares_for(0, attempt) })
  expect x.abs() < 14.0
}

// Few draws leave the quick path, so a test of the whole curve wouldn't notice a slip in these two.
test "a point at a layer's edge is kept as often as it's under the curve" {
  layer = each(1, 500, layers - 1)
  x = 0.25 * widths[layer] + 0.75 * widths[layer + 1]
  value = value_at(layer, x / widths[layer])
  odds = ((-x * x / 2.0).exp() - heights[layer]) / (heights[layer + 1] - heights[layer])

  var kept = 0
  for sample in 0..10_000 {
    if normal(value, attempt => spares_for(sample, attempt)).is_near(x, 1e-12) { kept += 1 }
  }

  expect fits([kept, 10_000 - kept], [odds, 1.0 - odds])
}

test "each tail has the normal curve's shape" {
  sign = each(1.0, -1.0)
  starts = [tail_start, 4.1, 4.2, 4.3, 4.5, 4.75, 5.0, 5.3, F64.infinity()]
  var counts = List.filled(starts.size - 1, 0)
  for sample in 0..50_000 {
    x = sign * normal(value_at(0, sign * 0.99), attempt => spares_for(sample, attempt))
    counts[starts.partition_point(start => start <= x) - 1] += 1
  }

  odds = List.filled_by(counts.size, i => {
    (normal_odds_above(starts[i]) - normal_odds_above(starts[i + 1]))
      / normal_odds_above(tail_start)
  })

  expect fits(counts, odds)
}

// A seed's recorded draws are too few to pin down what follows a rejected point in the tail. This
// was recorded from this package.
test "draws from the tail are the same to the last bit" {
  var checksum: u64 = 0
  for sample in 0..2000 {
    x = normal(value_at(0, 0.99), attempt => spares_for(sample, attempt))
    checksum = checksum *% 31 +% x.bits()
  }

  expect checksum == 12613754513411365605
}

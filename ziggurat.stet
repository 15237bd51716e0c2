// Turns random bits into a standard normal number, by Marsaglia and Tsang's ziggurat.
//
// Half of the bell curve is covered by a stack of layers of equal area. A value picks a layer and a
// point along it. For 99.6% of values the layer above reaches past that point, so the point is
// under the curve and is the answer. The bottom layer's overhang stands for the tail.

import math { pi }
import ./philox { Block }
import ./uniform

const layers = 1024

// This is the one start for which the top layer ends at the top of the curve.
const tail_start = 4.038849846109504

const layer_area =
  tail_start * density(tail_start) + (pi / 2.0).sqrt() * (tail_start / 2.0.sqrt()).erfc()

// Layer i is widths[i] wide, and above the bottom one, it runs from heights[i] to heights[i + 1].
const widths: [F64; layers + 1] = layer_widths()
const heights: [F64; layers + 1] = layer_heights()

fn density(x: F64) -> F64 { (-0.5 * x * x).exp() }

fn layer_widths() -> [F64; layers + 1] {
  var found = [0.0; layers + 1]
  found[0] = layer_area / density(tail_start)
  found[1] = tail_start
  for i in 1..layers - 1 {
    top = density(found[i]) + layer_area / found[i]
    found[i + 1] = (-2.0 * top.ln()).sqrt()
  }

  found
}

fn layer_heights() -> [F64; layers + 1] {
  var found = [0.0; layers + 1]
  for i, width in widths { found[i] = density(width) }
  found
}

// The low 10 bits pick the layer, and the other 54 pick the point and its sign. The point is an odd
// multiple of 2^-53 of the width, so that both signs are exactly as likely.
inline fn layer_and_point(value: u64) -> (Int, F64) {
  layer = Int(value % layers)
  (layer, F64((Int.wrap(value) >> 10) | 1) / F64(1 << 53) * widths[layer])
}

// Returns the answer if this value is enough to settle it.
pub inline fn quick_normal(value: u64) -> F64? {
  (layer, x) = layer_and_point(value)
  if x.abs() < widths[layer + 1] { x } else { none }
}

// Returns the answer for any value. `spares` has to give fresh bits for each attempt.
pub fn normal(first_value: u64, spares: fn(u64) -> Block) -> F64 {
  var value = first_value, attempt: u64 = 0
  loop {
    if quick_normal(value) is some(x) { return x }
    (layer, x) = layer_and_point(value)
    words = spares(attempt)
    attempt += 1

    if layer == 0 {
      // The tail has had its share of the odds, so a rejection stays in it and keeps the value.
      if tail_point(words[0], words[1]) is some(far) { return far.copysign(x) }
    } else {
      y = heights[layer] + uniform.fraction(words[0]) * (heights[layer + 1] - heights[layer])
      if y < density(x) { return x }
      value = words[1]
    }
  }
}

// Makes one attempt at a point beyond tail_start, by Marsaglia's method of 1964.
fn tail_point(first: u64, second: u64) -> F64? {
  beyond = exponential(first) / tail_start
  if 2.0 * exponential(second) > beyond * beyond { tail_start + beyond } else { none }
}

// A fraction can be 0 but not 1, so this never takes the logarithm of 0.
fn exponential(value: u64) -> F64 { -(1.0 - uniform.fraction(value)).ln() }

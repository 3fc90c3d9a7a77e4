// What the layers work out, in the plainest terms. Claims use these, and no run does.
import half { F16 }
import ./arithmetic { fused }
import ./shapes { Shape, Window }

// One half-precision multiply-add, rounded once.
pub spec fn multiply_add(a: F32, b: F32, sum: F32) -> F32 {
  opaque

  fused(a, b, sum)
}

// What a convolution or a dense layer adds its bias to. A sum that overflowed has lost its number,
// and even its sign may be wrong, so it mustn't pass for an infinity that ReLU or pooling can drop.
pub spec fn dot_or_nan(weights: [F32], values: [F32], interval: Int) -> F32 {
  opaque

  require weights.size == values.size, interval >= 1

  if not sums_are_finite(weights, values, interval, 0) { return F32.nan() }
  plain_dot(weights, values, interval)
}

// Whether each interval from `start` on ends with a finite half-precision sum.
pub spec fn sums_are_finite(weights: [F32], values: [F32], interval: Int, start: Int) -> Bool {
  require weights.size == values.size, interval >= 1, start >= 0
  decreases max(0, values.size - start)

  if start >= values.size { return true }
  partial_sum(weights, values, start, min(start + interval, values.size)).is_finite()
    and sums_are_finite(weights, values, interval, start + interval)
}

// The plain loop, which does one multiply-add for each element. Its halves are held as singles.
pub spec fn plain_dot(weights: [F32], values: [F32], interval: Int) -> F32 {
  opaque

  require weights.size == values.size, interval >= 1

  claim identical(result, total_from(weights, values, interval, 0, 0.0))
  claim not identical(result, -0.0)

  var total = F32(0), partial = F32(0), start = 0
  for i, value in values {
    invariant 0 <= start <= i < start + interval and (start == i or i < values.size)
    invariant not identical(total, -0.0)
    invariant identical(partial, partial_sum(weights, values, start, i))
    invariant identical(
      total_from(weights, values, interval, start, total),
      total_from(weights, values, interval, 0, 0.0),
    )

    partial = multiply_add(weights[i], value, partial)
    if i + 1 - start == interval or i + 1 == values.size {
      (total, partial, start) = (total + partial, 0.0, i + 1)
    }
  }

  total
}

// The half-precision sum of the products from `start` up to `end`.
pub spec fn partial_sum(weights: [F32], values: [F32], start: Int, end: Int) -> F32 {
  require weights.size == values.size, start >= 0, end <= max(start, values.size)
  decreases max(0, end - start)

  if end <= start { return 0.0 }
  multiply_add(weights[end - 1], values[end - 1], partial_sum(weights, values, start, end - 1))
}

// What the plain loop ends with, if its total is `total` as it comes to `start`.
pub spec fn total_from(
  weights: [F32],
  values: [F32],
  interval: Int,
  start: Int,
  total: F32,
) -> F32 {
  require weights.size == values.size, interval >= 1, start >= 0
  decreases max(0, values.size - start)

  if start >= values.size { return total }
  partial = partial_sum(weights, values, start, min(start + interval, values.size))
  total_from(weights, values, interval, start + interval, total + partial)
}

// An interval that's longer than the dot product makes no difference.
pub proof fn interval_is_capped(weights: [F32], values: [F32], interval: Int) {
  steps = min(interval, values.size)

  require weights.size == values.size, steps >= 1

  claim identical(dot_or_nan(weights, values, steps), dot_or_nan(weights, values, interval))
}

pub spec fn singles_of(halves: [F16]) -> [F32] {
  opaque

  claim result.size == halves.size
  claim every at in 0..halves.size { identical(result[at], halves[at].to_f32()) }

  halves.map(half => half.to_f32())
}

pub spec fn halves_of(image: [F32]) -> [F16] {
  opaque

  claim result.size == image.size and every at, value in image { result[at] == F16.from_f32(value) }

  image.map(value => F16.from_f32(value))
}

// A value of an image that's surrounded by zeros.
pub spec fn padded_value(image: [F16], shape: Shape, channel: Int, y: Int, x: Int) -> F32 {
  if y < 0 or y >= shape.height or x < 0 or x >= shape.width { return 0.0 }
  value = image.get((channel * shape.height + y) * shape.width + x) else return 0.0
  value.to_f32()
}

// Value number `at` of the patch whose corner is at `top` and `left`. `window_order` has their
// order.
pub spec fn window_value(
  image: [F16],
  shape: Shape,
  window: Window,
  top: Int,
  left: Int,
  at: Int,
) -> F32 {
  opaque

  (line, x) = (at / window.across.kernel, at % window.across.kernel)
  padded_value(image, shape, line / window.down.kernel, top + line % window.down.kernel, left + x)
}

// The values that the window covers, for the output in this row and column.
pub spec fn patch_of(image: [F16], shape: Shape, window: Window, row: Int, column: Int) -> [F32] {
  opaque
  spec (top, left) = (window.down.corner(row), window.across.corner(column))

  claim result.size == shape.channels * window.area()
  claim every at in 0..result.size {
    identical(result[at], window_value(image, shape, window, top, left, at))
  }

  range_list(0, shape.channels * window.area()).map(
    at => window_value(
      image,
      shape,
      window,
      window.down.corner(row),
      window.across.corner(column),
      at,
    )
  )
}

// A patch goes channel by channel, and row by row.
pub proof fn window_order(
  image: [F16],
  shape: Shape,
  window: Window,
  top: Int,
  left: Int,
  channel: Int,
  y: Int,
  x: Int,
) {
  at = (channel * window.down.kernel + y) * window.across.kernel + x

  require channel >= 0, 0 <= y < window.down.kernel, 0 <= x < window.across.kernel

  claim identical(
    window_value(image, shape, window, top, left, at),
    padded_value(image, shape, channel, top + y, left + x),
  )
}

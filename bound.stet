// The bound on how far an estimate can be from the plain loop's total, for one dot product.
// estimates.stet has the idea, and `bound_is_right` in proofs/bound.stet proves it. Nothing here is
// part of a run.
part proofs/sums, proofs/drift, proofs/lengths, proofs/bound

import ./arithmetic { arithmetic_holds }
import ./dots {
  applies, has_finite_factors, max_dot_size, product_ceiling, rounds_closely, stays_finite,
}
import ./plain { partial_sum, plain_dot, total_from }

// The sizes that the bound was worked out for, with products too small to overflow a sum.
pub spec fn can_bound(weights: [F32], values: [F32], steps: Int) -> Bool {
  weights.size == values.size
    and 1 <= steps <= min(64, values.size)
    and values.size <= 16_384
    and every at, value in values { applies(:careful, weights[at], value, steps, true) }
}

pub spec fn is_bounded(weights: [F32], values: [F32], steps: Int) -> Bool {
  require weights.size == values.size, values.size <= max_dot_size, 1 <= steps <= max_dot_size

  spread = weighted_squares_of(weights, steps, weights.size).sqrt()
  low_of(weights, values, spread)
    <= plain_dot(weights, values, steps)
    <= high_of(weights, values, spread)
}

pub spec fn low_of(weights: [F32], values: [F32], spread: F32) -> F32 {
  require weights.size == values.size, values.size <= max_dot_size

  length = squares_of(values, values.size).sqrt()
  estimate_of(weights, values, values.size) - margin_of(spread, length, values.size)
}

pub spec fn high_of(weights: [F32], values: [F32], spread: F32) -> F32 {
  require weights.size == values.size, values.size <= max_dot_size

  length = squares_of(values, values.size).sqrt()
  estimate_of(weights, values, values.size) + margin_of(spread, length, values.size)
}

// The last term is for sums that are subnormal halves.
pub spec fn margin_of(spread: F32, length: F32, size: Size) -> F32 {
  spread.mul_add(length, F32(size) * (1.0 / 16_777_216.0))
}

// The single-precision sum of the first `count` products.
pub spec fn estimate_of(weights: [F32], values: [F32], count: Int) -> F32 {
  require weights.size == values.size, 0 <= count <= values.size

  if count == 0 { return 0.0 }
  values[count - 1].mul_add(weights[count - 1], estimate_of(weights, values, count - 1))
}

pub spec fn squares_of(values: [F32], count: Int) -> F32 {
  require 0 <= count <= values.size

  if count == 0 { return 0.0 }
  values[count - 1].mul_add(values[count - 1], squares_of(values, count - 1))
}

// The same for weights, with each multiplied by its share of the error.
pub spec fn weighted_squares_of(weights: [F32], steps: Int, count: Int) -> F32 {
  require 0 <= count <= weights.size, weights.size <= max_dot_size, 1 <= steps <= max_dot_size

  if count == 0 { return 0.0 }
  half_share = F32(steps - (count - 1) % steps) * (1.0 / 2048.0)
  error = weights[count - 1] * (1.04 * (half_share + F32(2 * weights.size) * (1.0 / 16_777_216.0)))
  error.mul_add(error, weighted_squares_of(weights, steps, count - 1))
}

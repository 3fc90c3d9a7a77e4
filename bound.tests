import half { F16 }
import random
import ./helpers { Values, random_values, singles }

// The tests below check this claim at each call.
fn try_bound(weights: [F32], values: [F32], steps: Size) {
  tested claim if can_bound(weights, values, steps) { is_bounded(weights, values, steps) }

  expect weights.size == values.size and steps >= 1
}

fn nearest(x: F64) -> F32 { F16.from_f64(x).to_f32() }

test "the bound holds on any values" (kind: Values, seed: u64) {
  var rng = random.new(seed)
  size = 1 + rng.below(100)
  (weights, values) = (random_values(edit rng, kind, size), random_values(edit rng, kind, size))
  try_bound(singles(weights), singles(values), 1 + rng.below(min(size, 64)))
}

// Each interval begins at a power of two, where a rounding costs the most, and its other products
// are all just over or all just under half of a step. The values are in proportion to the weights'
// shares, so Cauchy-Schwarz gives nothing away.
test "the bound holds when every rounding goes the same way" (seed: u64) {
  var rng = random.new(seed)
  steps = [1, 2, 3, 16, 63, 64][rng.below(6)]
  first = F64(2).powi(rng.below(30) - 22)
  half_step = max(first / 2048.0, 1.0 / 33_554_432.0)
  nudge = 1.0 + (if rng.below(2) == 0 { 0.002 } else { -0.002 })
  sign = if rng.below(2) == 0 { F32(1) } else { -1.0 }
  var weights = List<F32>(), values = List<F32>()
  for at in 0..steps * (1 + rng.below(3)) {
    product = if at % steps == 0 { first + half_step * nudge } else { half_step * nudge }
    weight = nearest((product / F64(steps - at % steps)).sqrt() * (1.0 + rng.float() / 50.0))
    weights.push(sign * weight)
    values.push(nearest(product / F64(weight)))
  }

  try_bound(weights, values, steps)
}

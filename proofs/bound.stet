// Joins the drift and Cauchy-Schwarz into the bound.
part of bound

spec fn share_of(left: Int, size: Int) -> F32 {
  require 1 <= left <= 64, 1 <= size <= 16_384

  1.04 * (F32(left) * (1.0 / 2048.0) + F32(2 * size) * (1.0 / 16_777_216.0))
}

// Each weight, multiplied by its share of the error.
spec fn errors_of(weights: [F32], steps: Int) -> [F32] {
  opaque

  require 1 <= steps <= 64, weights.size <= 16_384

  claim result.size == weights.size
  claim every at, weight in weights {
    identical(result[at], weight * share_of(steps - at % steps, weights.size))
  }

  range_list(0, weights.size).map(at => weights[at] * share_of(steps - at % steps, weights.size))
}

proof fn spread_is_a_length(weights: [F32], steps: Int, count: Int) {
  require 1 <= steps <= 64, weights.size <= 16_384, 0 <= count <= weights.size
  decreases count

  claim identical(
    weighted_squares_of(weights, steps, count),
    squares_of(errors_of(weights, steps), count),
  )

  if count > 0 { spread_is_a_length(weights, steps, count - 1) }
}

proof fn share_is_enough(weight: F32, value: F32, left: Int, size: Int) {
  require 1 <= left <= 64,
    1 <= size <= 16_384,
    weight.abs() <= 65_504.0,
    value.abs() <= 65_504.0,
    weight.abs() * value.abs() <= product_ceiling

  (share, product) = (share_of(left, size), size_of_product(weight, value))

  claim (weight * share).abs() <= 65_504.0
  claim 1.0399 * (half_error * times(left, product) + single_error * times(2 * size, product))
    <= size_of(weight * share) * size_of(value) + 1e-30

  prove 0.0005 <= share <= 0.04
  takes_its_share(weight.abs(), value.abs(), share, (weight * share).abs())
}

proof fn takes_its_share(weight: F32, value: F32, share: F32, error: F32) {
  require 0.0 <= weight <= 65_504.0,
    0.0 <= value <= 65_504.0,
    0.0005 <= share <= 0.04,
    0.0 <= error <= 65_504.0
  require F64(weight) * F64(share) <= 1.000001 * F64(error) + 1e-40

  claim F64(share) * F64(weight * value) <= 1.00001 * (F64(error) * F64(value)) + 1e-32
}

proof fn times_a_sum(count: Int, x: F64, y: F64) {
  require 0 <= count <= 32_768, 0.0 <= x <= 1e15, 0.0 <= y <= 1e10

  claim times(count, x + y) <= 1.00000000000001 * (times(count, x) + times(count, y)) + 1e-50
}

proof fn errors_are_small(weights: [F32], values: [F32], steps: Int) {
  require arithmetic_holds(), can_bound(weights, values, steps)

  claim are_small(values) and are_small(errors_of(weights, steps))

  have_sizes(weights, values, steps)
  prove every at in 0..values.size { errors_of(weights, steps)[at].abs() <= 65_504.0 } by {
    share_is_enough(weights[at], values[at], steps - at % steps, values.size)
  }
}

proof fn shares_are_enough(weights: [F32], values: [F32], steps: Int, count: Int) {
  require arithmetic_holds(), can_bound(weights, values, steps), 0 <= count <= values.size
  decreases count

  (terms, products) = (sizes(weights, values), paired(errors_of(weights, steps), values))
  (weighted, twice, step) =
    (repeated(terms, steps), 2 * values.size, 1e-12 * sum_of(products) + 1e-25)

  claim 1.0399
      * (half_error * sum_to(weighted, count) + single_error * times(twice, sum_to(terms, count)))
    <= sum_to(products, count) + times(count, step)

  have_sizes(weights, values, steps)
  errors_are_small(weights, values, steps)
  pairs_are_sizes(errors_of(weights, steps), values)
  sum_grows(products, count)
  if count > 0 {
    at = count - 1
    shares_are_enough(weights, values, steps, at)
    share_is_enough(weights[at], values[at], steps - at % steps, values.size)
    sum_grows(terms, at)
    sum_grows(weighted, at)
    sum_grows(products, at)
    times_a_sum(twice, sum_to(terms, at), terms[at])
    one_more(at, step)
    shares_add_up(
      (sum_to(weighted, at), weighted[at]),
      (
        times(twice, sum_to(terms, at)),
        times(twice, terms[at]),
        times(twice, sum_to(terms, count)),
      ),
      (sum_to(products, at), products[at]),
      sum_of(products),
      times(at, step),
      times(count, step),
    )
  }
}

proof fn shares_add_up(
  halves: (F64, F64),
  singles: (F64, F64, F64),
  products: (F64, F64),
  all: F64,
  allowed: F64,
  next_allowed: F64,
) {
  require 0.0 <= halves.0 <= 1e15,
    0.0 <= halves.1 <= 1e10,
    0.0 <= products.0 <= 1e15,
    0.0 <= products.1 <= 1e10
  require 0.0 <= singles.0 <= 1e20,
    0.0 <= singles.1 <= 1e20,
    0.0 <= singles.2 <= 1.00000000000001 * (singles.0 + singles.1) + 1e-50
  require products.0 + products.1 <= all <= 1e15, 0.0 <= allowed <= 1e10
  require allowed + 0.9999 * (1e-12 * all + 1e-25)
    <= next_allowed
    <= 16_385.0 * (1e-12 * all + 1e-25)
  require 1.0399 * (half_error * halves.0 + single_error * singles.0) <= products.0 + allowed
  require 1.0399 * (half_error * halves.1 + single_error * singles.1) <= products.1 + 1e-30

  claim 1.0399 * (half_error * (halves.0 + halves.1) + single_error * singles.2)
    <= products.0 + products.1 + next_allowed
}

proof fn steps_add_up(size: Int, all: F64, all_repeated: F64) {
  require 1 <= size <= 16_384, 0.0 <= all <= 1e15, 0.0 <= all_repeated <= 1e15

  claim 0.0
    <= times(size, gap_step(all, all_repeated))
    <= 1.02 * single_error * times(2 * size, all)
      + 0.001 * compound_error * all_repeated
      + 3.7e-8 * F64(size)
}

proof fn margin_is_enough(spread: F32, length: F32, size: Size) {
  require 0.0 <= spread <= 4.9e7, 0.0 <= length <= 4.9e7, 1 <= size <= 16_384

  margin = margin_of(spread, length, size)

  claim 0.0 <= margin <= 1e16
  claim 0.9999 * ((F64(spread) + 1e-16) * (F64(length) + 1e-16)) + 4.5e-8 * F64(size) <= F64(margin)
}

proof fn is_within_margin(total: F32, estimate: F32, margin: F32) {
  require total.abs() <= 1e16,
    estimate.abs() <= 2e15,
    0.0 <= margin <= 1e16,
    gap_of(total, 0.0, estimate) + 1.01 * single_error * size_of(estimate) + 1e-30
      <= 0.9999 * F64(margin)

  claim estimate - margin <= total <= estimate + margin

  size_is_abs(estimate)
  prove (F64(total) - F64(estimate)).abs() + 1.01 * single_error * F64(estimate).abs() + 1e-30
    <= 0.9999 * F64(margin)
  prove estimate - margin <= total
  prove total <= estimate + margin by { cases estimate >= 0.0, total >= 0.0 }
}

// The plain loop's total is within the margin of its estimate.
pub proof fn bound_is_right(weights: [F32], values: [F32], steps: Int) {
  require arithmetic_holds(), can_bound(weights, values, steps)

  claim is_bounded(weights, values, steps)

  (terms, errors, size) = (sizes(weights, values), errors_of(weights, steps), values.size)
  (weighted, products) = (repeated(terms, steps), paired(errors, values))
  (spread, length) = (squares_of(errors, size).sqrt(), squares_of(values, size).sqrt())
  have_sizes(weights, values, steps)
  errors_are_small(weights, values, steps)
  pairs_are_sizes(errors, values)
  sum_grows(terms, size)
  sum_grows(weighted, size)
  sum_grows(products, size)
  spread_is_a_length(weights, steps, size)
  length_is_enough(errors)
  length_is_enough(values)
  estimate_is_small(weights, values, steps, size)

  prove every at, term in terms { term <= weighted[at] } by {
    times_at_least_once(steps - at % steps, term)
  }

  sum_is_no_larger(terms, weighted, size)
  ends_close(weights, values, steps)

  steps_add_up(size, sum_of(terms), sum_of(weighted))
  shares_are_enough(weights, values, steps, size)
  one_more(size - 1, 1e-12 * sum_of(products) + 1e-25)
  cauchy_schwarz(errors, values)
  margin_is_enough(spread, length, size)

  limit_is_in_margin(
    sum_of(terms),
    sum_of(weighted),
    times(2 * size, sum_of(terms)),
    times(size, gap_step(sum_of(terms), sum_of(weighted))),
    sum_of(products),
    times(size, 1e-12 * sum_of(products) + 1e-25),
    length_of(errors) * length_of(values),
    F64(size),
    size_of(estimate_of(weights, values, size)),
    F64(margin_of(spread, length, size)),
    gap_of(plain_dot(weights, values, steps), 0.0, estimate_of(weights, values, size)),
  )
  is_within_margin(
    plain_dot(weights, values, steps),
    estimate_of(weights, values, size),
    margin_of(spread, length, size),
  )
}

proof fn limit_is_in_margin(
  all: F64,
  halves: F64,
  singles: F64,
  steps: F64,
  products: F64,
  allowed: F64,
  lengths: F64,
  size: F64,
  estimate: F64,
  margin: F64,
  gap: F64,
) {
  require 0.0 <= gap <= compound_error * halves + steps
  require 0.0 <= all <= halves, 0.0 <= estimate <= 1.001 * all + 1e-15
  require 0.0 <= halves <= 1e15,
    0.0 <= singles <= 1e20,
    0.0 <= products <= 1e15,
    0.0 <= lengths <= 3e15,
    1.0 <= size <= 16_384.0,
    margin <= 1e17
  require 0.0
    <= steps
    <= 1.02 * single_error * singles + 0.001 * compound_error * halves + 3.7e-8 * size
  require 0.0 <= allowed <= 16_385.0 * (1e-12 * products + 1e-25)
  require 1.0399 * (half_error * halves + single_error * singles) <= products + allowed
  require products <= 1.0014 * lengths + 2e-9, 0.9999 * lengths + 4.5e-8 * size <= margin

  claim gap + 1.01 * single_error * estimate + 1e-30 <= 0.9999 * margin
}

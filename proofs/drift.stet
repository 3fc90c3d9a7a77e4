// How far the plain loop's total can be from the estimate, in terms of the products' sizes.
part of bound

spec fn sizes(weights: [F32], values: [F32]) -> [F64] {
  opaque

  require weights.size == values.size

  claim result.size == values.size
  claim every at in 0..values.size {
    identical(result[at], F64(weights[at].abs() * values[at].abs()))
  }

  range_list(0, values.size).map(at => F64(weights[at].abs() * values[at].abs()))
}

// Each size, once for each step that's left in its interval.
spec fn repeated(terms: [F64], steps: Int) -> [F64] {
  opaque

  require 1 <= steps <= 64

  claim result.size == terms.size
  claim every at, term in terms { identical(result[at], times(steps - at % steps, term)) }

  range_list(0, terms.size).map(at => times(steps - at % steps, terms[at]))
}

proof fn have_sizes(weights: [F32], values: [F32], steps: Int) {
  require arithmetic_holds(), can_bound(weights, values, steps)

  claim every at, value in values {
    weights[at].abs() <= 65_504.0
      and value.abs() <= 65_504.0
      and 0.0 <= weights[at].abs() * value.abs() <= product_ceiling
  } by {
    has_finite_factors(weights[at], value, steps)
  }

  claim are_sizes(sizes(weights, values)) and are_sizes(repeated(sizes(weights, values), steps))
}

// Errors compound by up to 3.2% in 64 steps.
const compound_error: F64 = 1.035 * half_error

// What one step may add to the estimate's error, and to the gap. `all` is the sum of all the sizes,
// and `all_repeated` is that of the repeated ones.
spec fn estimate_step(all: F64) -> F64 { 1.003 * single_error * all + 1e-20 }

spec fn gap_step(all: F64, all_repeated: F64) -> F64 {
  2.02 * single_error * all + 1.01 * single_error * compound_error * all_repeated + 3.6e-8
}

spec fn gap_of(total: F32, partial: F32, estimate: F32) -> F64 {
  (F64(total) + F64(partial) - F64(estimate)).abs()
}

// Whether the gap is within `limit`, with room for the partial sum to be rounded `left` more times.
spec fn has_room(total: F32, partial: F32, estimate: F32, left: Int, limit: F64) -> Bool {
  opaque

  0 <= left <= 64
    and total.abs() <= 1e16
    and partial.abs() <= 65_504.0
    and estimate.abs() <= 2e15
    and gap_of(total, partial, estimate) + compound_error * times(left, size_of(partial)) <= limit
}

spec fn size_of_product(weight: F32, value: F32) -> F64 { F64(weight.abs() * value.abs()) }

proof fn estimate_rounds_closely(weight: F32, value: F32, estimate: F32) {
  (next, size) = (value.mul_add(weight, estimate), size_of_product(weight, value))

  require weight.abs() <= 65_504.0, value.abs() <= 65_504.0, estimate.abs() <= 2e15

  claim (F64(next) - (F64(weight) * F64(value) + F64(estimate))).abs()
    <= 1.0001 * single_error * (size_of(estimate) + size) + 1e-30
  claim (F64(weight) * F64(value)).abs() <= 1.0000001 * size + 1e-30
  claim next.abs() <= 3e15 and (F64(weight) * F64(value)).abs() <= 1e10
}

proof fn estimate_is_small(weights: [F32], values: [F32], steps: Int, count: Int) {
  require arithmetic_holds(), can_bound(weights, values, steps), 0 <= count <= values.size
  decreases count

  (terms, estimate) = (sizes(weights, values), estimate_of(weights, values, count))

  claim size_of(estimate)
    <= 1.000001 * sum_to(terms, count) + times(count, estimate_step(sum_of(terms)))
  claim estimate.abs() <= 2e15 and size_of(estimate) <= 1.001 * sum_of(terms) + 1e-15

  have_sizes(weights, values, steps)
  sum_grows(terms, count)
  if count > 0 {
    estimate_is_small(weights, values, steps, count - 1)
    sum_grows(terms, count - 1)
    (weight, value, before) =
      (weights[count - 1], values[count - 1], estimate_of(weights, values, count - 1))
    estimate_rounds_closely(weight, value, before)
    one_more(count - 1, estimate_step(sum_of(terms)))
    estimate_grows(
      before,
      estimate,
      F64(weight) * F64(value),
      terms[count - 1],
      sum_to(terms, count - 1),
      sum_of(terms),
      times(count - 1, estimate_step(sum_of(terms))),
      times(count, estimate_step(sum_of(terms))),
    )
  }
}

proof fn estimate_grows(
  estimate: F32,
  next: F32,
  product: F64,
  size: F64,
  so_far: F64,
  all: F64,
  allowed: F64,
  next_allowed: F64,
) {
  require estimate.abs() <= 2e15,
    next.abs() <= 3e15,
    product.abs() <= 1e10,
    0.0 <= size <= 1e10,
    0.0 <= so_far <= all <= 1e15,
    so_far + size <= all
  require 0.0 <= allowed <= 1e13,
    allowed + 0.9999 * estimate_step(all) <= next_allowed <= 16_385.0 * estimate_step(all)
  require size_of(estimate) <= 1.000001 * so_far + allowed,
    product.abs() <= 1.0000001 * size + 1e-30
  require (F64(next) - (product + F64(estimate))).abs()
    <= 1.0001 * single_error * (size_of(estimate) + size) + 1e-30

  claim size_of(next) <= 1.000001 * (so_far + size) + next_allowed
  claim next.abs() <= 2e15 and size_of(next) <= 1.001 * all + 1e-15

  prove size_of(estimate) + size <= 1.001 * all + 1e-15

  size_is_abs(next)
  size_is_abs(estimate)
  is_near_a_sum(F64(next), product, F64(estimate), 1.002 * single_error * all + 1e-21)
  prove size_of(next)
    <= 1.000000000001 * (product.abs() + size_of(estimate) + (1.002 * single_error * all + 1e-21))
      + 1e-40
}

// Rounding a sum makes it a little larger, for each of the steps that are left.
proof fn room_is_used(left: Int, partial: F64, size: F64, next: F64) {
  require 1 <= left <= 64,
    0.0 <= partial <= 65_504.0,
    0.0 <= size <= product_ceiling,
    0.0 <= next <= 65_504.0
  require next <= (1.0 + 1.01 * half_error) * (partial + size) + 3.1e-8

  claim 1.035 * times(left - 1, next) + 1.001 * (partial + size)
    <= 1.035 * (times(left, partial) + times(left, size)) + 3e-6
}

proof fn gap_grows(
  total: F32,
  partial: F32,
  estimate: F32,
  next_partial: F32,
  next_estimate: F32,
  product: F64,
  size: F64,
) {
  require total.abs() <= 1e16,
    partial.abs() <= 65_504.0,
    estimate.abs() <= 2e15,
    next_partial.abs() <= 65_504.0,
    next_estimate.abs() <= 3e15
  require 0.0 <= size <= product_ceiling, product.abs() <= 1.0000001 * size + 1e-30
  require (F64(next_estimate) - (product + F64(estimate))).abs()
    <= 1.0001 * single_error * (size_of(estimate) + size) + 1e-30
  require (F64(next_partial) - (product + F64(partial))).abs()
    <= (size_of(partial) + size) / 2048.0 + 3e-8

  claim gap_of(total, next_partial, next_estimate)
    <= 1.000000000002 * gap_of(total, partial, estimate)
      + 1.0005 * half_error * (size_of(partial) + size)
      + 1.0003 * single_error * size_of(estimate)
      + 3.2e-8
  claim size_of(next_partial) <= (1.0 + 1.01 * half_error) * (size_of(partial) + size) + 3.1e-8

  (partial_error, estimate_error) = (
    (size_of(partial) + size) / 2048.0 + 3e-8,
    1.0001 * single_error * (size_of(estimate) + size) + 1e-30,
  )
  errors_add(
    F64(total),
    F64(partial),
    F64(estimate),
    F64(next_partial),
    F64(next_estimate),
    product,
    partial_error,
    estimate_error,
  )
  total_is_near(total, partial, estimate)
  size_is_abs(partial)
  size_is_abs(next_partial)
  size_is_abs(estimate)
  is_near_a_sum(F64(next_partial), product, F64(partial), partial_error)
}

// Whether the partial sum and the estimate have each added the product, to within their errors.
spec fn are_steps(
  total: F64,
  partial: F64,
  estimate: F64,
  next_partial: F64,
  next_estimate: F64,
  product: F64,
  partial_error: F64,
  estimate_error: F64,
) -> Bool {
  total.abs() <= 1e17
    and partial.abs() <= 1e5
    and estimate.abs() <= 1e16
    and next_partial.abs() <= 1e5
    and next_estimate.abs() <= 1e16
    and product.abs() <= 1e5
    and 0.0 <= partial_error <= 1e5
    and 0.0 <= estimate_error <= 1e10
    and (next_partial - (product + partial)).abs() <= partial_error
    and (next_estimate - (product + estimate)).abs() <= estimate_error
}

proof fn errors_add(
  total: F64,
  partial: F64,
  estimate: F64,
  next_partial: F64,
  next_estimate: F64,
  product: F64,
  partial_error: F64,
  estimate_error: F64,
) {
  require are_steps(
    total, partial, estimate, next_partial, next_estimate, product, partial_error, estimate_error,
  )

  most = (total + partial - estimate).abs()
    + 1.00001 * (partial_error + estimate_error)
    + 1e-12 * (total.abs() + estimate.abs())
    + 1e-9

  claim total + next_partial - next_estimate <= most
    and -most <= total + next_partial - next_estimate

  // In one step, this has too many roundings for the search to be sure of finding it. So it goes
  // from the new sum to the new estimate by way of the old ones, each with the product added.
  sum_moves(total, partial, next_partial, product, partial_error)
  product_cancels(total, partial, estimate, product)
  distances_add(total + next_partial, product + (total + partial), product + estimate)
  distances_add(total + next_partial, product + estimate, next_estimate)
  prove apart(next_estimate, product + estimate) <= estimate_error
  prove apart(total + partial, estimate) == (total + partial - estimate).abs()
  prove apart(total + partial, estimate) <= 1.01 * (total.abs() + estimate.abs()) + 1.01e5
  prove apart(total + next_partial, next_estimate) <= most
  unfold apart(total + next_partial, next_estimate)
}

proof fn sum_moves(total: F64, partial: F64, next: F64, product: F64, error: F64) {
  require total.abs() <= 1e17, partial.abs() <= 1e5, next.abs() <= 1e5, product.abs() <= 1e5
  require 0.0 <= error <= 1e5, (next - (product + partial)).abs() <= error

  claim apart(total + next, product + (total + partial))
    <= 1.000001 * error + 1e-14 * total.abs() + 3e-10
}

proof fn product_cancels(total: F64, partial: F64, estimate: F64, product: F64) {
  require total.abs() <= 1e17, partial.abs() <= 1e5, estimate.abs() <= 1e16, product.abs() <= 1e5

  claim apart(product + (total + partial), product + estimate)
    <= apart(total + partial, estimate) + 1e-14 * (total.abs() + estimate.abs()) + 2e-10
}

proof fn total_is_near(total: F32, partial: F32, estimate: F32) {
  require total.abs() <= 1e16, partial.abs() <= 65_504.0, estimate.abs() <= 2e15

  claim 0.0 <= gap_of(total, partial, estimate) <= 1e17
  claim F64(total).abs()
    <= 1.001 * (gap_of(total, partial, estimate) + size_of(estimate) + size_of(partial)) + 1e-30
}

// The most that the gap can be, after `count` products.
spec fn limit_of(terms: [F64], steps: Int, count: Int) -> F64 {
  require 0 <= count <= terms.size <= 16_384, 1 <= steps <= 64

  weighted = repeated(terms, steps)
  compound_error * sum_to(weighted, count) + times(count, gap_step(sum_of(terms), sum_of(weighted)))
}

proof fn adds_a_product(
  total: F32,
  partial: F32,
  estimate: F32,
  next_partial: F32,
  next_estimate: F32,
  product: F64,
  size: F64,
  left: Int,
  limit: F64,
  all: F64,
) {
  require 1 <= left <= 64,
    has_room(total, partial, estimate, left, limit),
    0.0 <= limit <= 1e14,
    0.0 <= all <= 1e15
  require next_partial.abs() <= 65_504.0,
    next_estimate.abs() <= 2e15,
    size_of(estimate) <= 1.001 * all + 1e-15
  require 0.0 <= size <= product_ceiling, product.abs() <= 1.0000001 * size + 1e-30
  require (F64(next_estimate) - (product + F64(estimate))).abs()
    <= 1.0001 * single_error * (size_of(estimate) + size) + 1e-30
  require (F64(next_partial) - (product + F64(partial))).abs()
    <= (size_of(partial) + size) / 2048.0 + 3e-8

  claim has_room(
    total,
    next_partial,
    next_estimate,
    left - 1,
    1.00000000001 * limit
      + compound_error * times(left, size)
      + 1.003 * single_error * all
      + 3.4e-8,
  )

  unfold has_room(total, partial, estimate, left, limit)
  gap_grows(total, partial, estimate, next_partial, next_estimate, product, size)
  room_is_used(left, size_of(partial), size, size_of(next_partial))
  unfold has_room(
    total,
    next_partial,
    next_estimate,
    left - 1,
    1.00000000001 * limit
      + compound_error * times(left, size)
      + 1.003 * single_error * all
      + 3.4e-8,
  )
}

// The limit after an interval's sum has been added to the total.
spec fn after_move(limit: F64, all: F64) -> F64 {
  (1.0 + 1.001 * single_error) * limit + 1.003 * single_error * all + 1.1e-9
}

proof fn moves_to_the_total(
  total: F32,
  partial: F32,
  estimate: F32,
  left: Int,
  steps: Int,
  limit: F64,
  next_limit: F64,
  all: F64,
) {
  require 1 <= steps <= 64,
    has_room(total, partial, estimate, left, limit),
    0.0 <= limit <= 1e14,
    0.0 <= all <= 1e15
  require size_of(estimate) <= 1.001 * all + 1e-15, after_move(limit, all) <= next_limit

  claim has_room(total + partial, 0.0, estimate, steps, next_limit)
    and has_room(total, partial, estimate, left, next_limit)
  claim (total + partial).abs() <= 1e16 and gap_of(total + partial, 0.0, estimate) <= next_limit

  unfold has_room(total, partial, estimate, left, limit)
  prove gap_of(total, partial, estimate) <= limit
  prove (F64(total) + F64(partial)).abs() <= 1.00001 * (limit + size_of(estimate)) + 1e-30
  prove (total + partial).abs() <= 1e16
  size_is_abs(estimate)
  sum_rounds_closely(total, partial, estimate)
  prove gap_of(total + partial, 0.0, estimate) <= after_move(limit, all)
  prove times(steps, size_of(0.0)) == 0.0 by { unfold times(steps, size_of(0.0)) }
  unfold has_room(total + partial, 0.0, estimate, steps, next_limit)
  unfold has_room(total, partial, estimate, left, next_limit)
}

proof fn sum_rounds_closely(total: F32, partial: F32, estimate: F32) {
  sum = F64(total) + F64(partial)

  require total.abs() <= 1e16, partial.abs() <= 65_504.0, estimate.abs() <= 2e15

  most = gap_of(total, partial, estimate)
    + 1.0002 * single_error * sum.abs()
    + 1e-14 * F64(estimate).abs()
    + 1e-9

  claim gap_of(total + partial, 0.0, estimate) <= most

  prove (F64(total + partial) - sum).abs()
      <= 1.0001 * single_error * sum.abs()
        + 1e-15 * (F64(total).abs() + F64(partial).abs())
        + 1e-30 by {
    cases total + partial >= 0.0, sum >= 0.0
  }

  prove F64(total + partial) + F64(F32(0)) - F64(estimate) <= most
    and -most <= F64(total + partial) + F64(F32(0)) - F64(estimate)
}

spec fn after_product(limit: F64, repeated_size: F64, all: F64) -> F64 {
  1.00000000001 * limit + compound_error * repeated_size + 1.003 * single_error * all + 3.4e-8
}

// The limit grows by enough for a product and a move.
proof fn limit_grows(terms: [F64], steps: Int, count: Int) {
  require 1 <= steps <= 64,
    are_sizes(terms),
    are_sizes(repeated(terms, steps)),
    0 <= count < terms.size

  (weighted, limit) = (repeated(terms, steps), limit_of(terms, steps, count))
  between = after_product(limit, weighted[count], sum_of(terms))

  claim 0.0 <= limit <= 1e14 and 0.0 <= between <= 1e14 and 0.0 <= sum_of(terms) <= 1e15
  claim after_move(between, sum_of(terms)) <= limit_of(terms, steps, count + 1)

  sum_grows(terms, count)
  sum_grows(weighted, count)
  sum_grows(weighted, count + 1)
  step = gap_step(sum_of(terms), sum_of(weighted))
  one_more(count, step)
  step_is_enough(
    sum_to(weighted, count),
    weighted[count],
    sum_of(terms),
    sum_of(weighted),
    times(count, step),
    times(count + 1, step),
  )
}

proof fn step_is_enough(
  so_far: F64,
  size: F64,
  all: F64,
  all_repeated: F64,
  allowed: F64,
  next_allowed: F64,
) {
  (limit, step) = (compound_error * so_far + allowed, gap_step(all, all_repeated))

  require 0.0 <= so_far <= all_repeated <= 1e15,
    0.0 <= size <= 1e10,
    so_far + size <= all_repeated,
    0.0 <= all <= 1e15
  require 0.0 <= allowed <= 1e13, allowed + 0.9999 * step <= next_allowed <= 16_385.0 * step

  claim 0.0 <= limit <= 1e14 and 0.0 <= after_product(limit, size, all) <= 1e14
  claim after_move(after_product(limit, size, all), all)
    <= compound_error * (so_far + size) + next_allowed
}

proof fn stays_close(weights: [F32], values: [F32], steps: Int, start: Int, at: Int, total: F32) {
  (terms, size) = (sizes(weights, values), values.size)

  require arithmetic_holds(),
    can_bound(weights, values, steps),
    start % steps == 0,
    0 <= start <= at < min(start + steps, size)
  require has_room(
    total,
    partial_sum(weights, values, start, at),
    estimate_of(weights, values, at),
    start + steps - at,
    limit_of(terms, steps, at),
  )
  decreases size - at

  last = total_from(weights, values, steps, start, total)

  claim last.abs() <= 1e16
    and gap_of(last, 0.0, estimate_of(weights, values, size)) <= limit_of(terms, steps, size)

  takes_a_step(weights, values, steps, start, at, total)
  if at + 1 == size {
    unfold total_from(weights, values, steps, start, total) 2
  } else if at + 1 == start + steps {
    stays_close(
      weights,
      values,
      steps,
      at + 1,
      at + 1,
      total + partial_sum(weights, values, start, at + 1),
    )
  } else {
    stays_close(weights, values, steps, start, at + 1, total)
  }
}

proof fn takes_a_step(weights: [F32], values: [F32], steps: Int, start: Int, at: Int, total: F32) {
  (terms, left) = (sizes(weights, values), start + steps - at)

  require arithmetic_holds(),
    can_bound(weights, values, steps),
    start % steps == 0,
    0 <= start <= at < min(start + steps, values.size)
  require has_room(
    total,
    partial_sum(weights, values, start, at),
    estimate_of(weights, values, at),
    left,
    limit_of(terms, steps, at),
  )

  (partial, estimate, limit) = (
    partial_sum(weights, values, start, at + 1),
    estimate_of(weights, values, at + 1),
    limit_of(terms, steps, at + 1),
  )

  claim has_room(total, partial, estimate, left - 1, limit)
    and has_room(total + partial, 0.0, estimate, steps, limit)
  claim (total + partial).abs() <= 1e16 and gap_of(total + partial, 0.0, estimate) <= limit

  (weight, value, all) = (weights[at], values[at], sum_of(terms))
  (last_partial, last_estimate, last_limit) = (
    partial_sum(weights, values, start, at),
    estimate_of(weights, values, at),
    limit_of(terms, steps, at),
  )
  have_sizes(weights, values, steps)
  stays_finite(weights, values, steps, start, at)
  rounds_closely(weight, value, last_partial, at - start, steps)
  estimate_is_small(weights, values, steps, at)
  estimate_is_small(weights, values, steps, at + 1)
  estimate_rounds_closely(weight, value, last_estimate)
  limit_grows(terms, steps, at)
  prove steps - at % steps == left
  adds_a_product(
    total,
    last_partial,
    last_estimate,
    partial,
    estimate,
    F64(weight) * F64(value),
    terms[at],
    left,
    last_limit,
    all,
  )
  moves_to_the_total(
    total,
    partial,
    estimate,
    left - 1,
    steps,
    after_product(last_limit, times(left, terms[at]), all),
    limit,
    all,
  )
}

proof fn ends_close(weights: [F32], values: [F32], steps: Int) {
  require arithmetic_holds(), can_bound(weights, values, steps)

  (total, size) = (plain_dot(weights, values, steps), values.size)

  claim total.abs() <= 1e16
    and gap_of(total, 0.0, estimate_of(weights, values, size))
      <= limit_of(sizes(weights, values), steps, size)

  terms = sizes(weights, values)
  have_sizes(weights, values, steps)
  limit_grows(terms, steps, 0)

  stays_close(weights, values, steps, 0, 0, 0.0)
}

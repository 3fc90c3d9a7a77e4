// Follows one lane of a paired loop, to show that it keeps the plain loop's sums. A convolution and
// a dense layer both use these lemmas. Nothing here is part of a run.
import ./arithmetic { arithmetic_holds, is_half, short_roundings_agree, stands_for }
import ./pairs { Method, add_product, finite_or_nan, lanes, safe_limit, scale, sum_of }
import ./plain { dot_or_nan, multiply_add, partial_sum, plain_dot, sums_are_finite, total_from }

// The most products that a dot product can have. A list has at most 2^48 items, and a convolution's
// block has `lanes` weights for each product. A proof's own numbers have no limit, so it needs this
// one to turn a count into a float.
pub const max_dot_size = (1 << 48) / lanes

// `is_safe` rounds as it multiplies, so the exact figure that it passes can be just over its limit.
const unrounded_limit = safe_limit + 10.0

// No product of a safe layer is larger than this. It's for proofs that only need a rough range, and
// has room to spare so that they needn't follow the rounding in `product_limit`.
pub const product_ceiling = safe_limit + 1000.0

// The dot product that a lane works out. It's safe if none of its sums can overflow.
pub spec data Dot { weights: List<F32>, values: List<F32>, interval: Int, is_safe: Bool }
  where weights.size == values.size and weights.size <= max_dot_size and interval >= 1

// The most products that one partial sum has.
pub spec fn Dot.steps(self) -> Int { max(1, min(@interval, @values.size)) }

// The size that each product can have, if there are `steps` of them.
pub spec fn product_limit(steps: Int) -> F64 {
  opaque

  require 1 <= steps <= max_dot_size

  unrounded_limit / F64(steps)
}

// Whether a method can take the product of `a` and `b`. With none, the product is skipped.
pub spec fn applies(method: Method?, a: F32, b: F32, steps: Int, is_safe: Bool) -> Bool {
  opaque

  require 1 <= steps <= max_dot_size

  product = a.abs() * b.abs()
  is_half(a) and is_half(b) and match method {
    some(:general) => not is_safe
    some(:careful) => is_safe and F64(product) <= product_limit(steps)
    some(:quick) => is_safe and F64(product) <= product_limit(steps) and product < 1.0
    none => is_safe and F64(product) <= product_limit(steps) and product == 0.0
  }
}

pub spec fn Dot.allows(self, method: Method?, at: Int) -> Bool {
  0 <= at < @values.size and applies(method, @weights[at], @values[at], @steps(), @is_safe)
}

// Whether `partial` holds the plain loop's sum of `count` products from `start` on, or of as many
// as there are.
pub spec fn Dot.has_partial(self, partial: F32, start: Int, count: Int) -> Bool {
  opaque

  done = max(0, min(count, @values.size - start))
  start >= 0
    and done <= @steps()
    and holds(
      partial,
      partial_sum(@weights, @values, start, start + done),
      done,
      @steps(),
      @is_safe,
    )
}

// Whether `total` is the plain loop's, once it has added the products before `start`.
pub spec fn Dot.has_total(self, total: F32, start: Int) -> Bool {
  opaque

  start >= 0
    and not identical(total, -0.0)
    and (total.is_finite() or not @is_safe)
    and identical(
      total_from(@weights, @values, @interval, start, total),
      plain_dot(@weights, @values, @interval),
    )
}

// Whether `partial` holds `sum`. A safe one is also far enough from overflow, after `count`
// products.
spec fn holds(partial: F32, sum: F32, count: Int, steps: Int, is_safe: Bool) -> Bool {
  opaque

  require 0 <= count <= steps, 1 <= steps <= max_dot_size

  is_half(sum)
    and if is_safe {
      stands_for(partial, sum)
        and sum.abs() <= 65_504.0
        and F64(sum.abs()) <= 2.1 * F64(count) * product_limit(steps)
    } else {
      identical(partial, sum * scale)
    }
}

pub proof fn Dot.begins_interval(self, start: Int) {
  require start >= 0

  claim @has_partial(0.0, start, 0)

  zero_holds(@steps(), @is_safe)
}

pub proof fn Dot.adds(self, method: Method?, partial: F32, start: Int, count: Int) {
  at = start + count

  require arithmetic_holds(), 0 <= count < @interval
  require @has_partial(partial, start, count), @allows(method, at)

  claim @has_partial(after(method, @weights[at], @values[at], partial), start, count + 1)

  step_holds(
    method,
    @weights[at],
    @values[at],
    partial,
    partial_sum(@weights, @values, start, at),
    count,
    @steps(),
    @is_safe,
  )
}

// There's nothing to add after the last product.
pub proof fn Dot.rests(self, partial: F32, start: Int, count: Int, later: Int) {
  require @has_partial(partial, start, count), start + count >= @values.size, later >= count

  claim @has_partial(partial, start, later)
}

pub proof fn Dot.ends_interval(self, total: F32, partial: F32, start: Int) {
  require arithmetic_holds(), @has_total(total, start), @has_partial(partial, start, @interval)

  claim @has_total(total + sum_of(partial), start + @interval)

  done = max(0, min(@interval, @values.size - start))
  sum = partial_sum(@weights, @values, start, start + done)
  sum_is_read(partial, sum, done, @steps(), @is_safe, total)
  adding_keeps_finite(total, sum)
  prove if done == 0 { identical(total + sum, total) }
}

// Whether `marked` is what a run leaves of a total. It doesn't look for overflows in a safe layer.
pub spec fn is_marked(marked: F32, total: F32, is_safe: Bool) -> Bool {
  identical(marked, finite_or_nan(total)) or (is_safe and identical(marked, total))
}

pub proof fn Dot.ends(self, total: F32, marked: F32, start: Int) {
  require arithmetic_holds(), @has_total(total, start), start >= @values.size
  require is_marked(marked, total, @is_safe)

  claim identical(marked, dot_or_nan(@weights, @values, @interval))

  total_shows_overflow(@weights, @values, @interval, 0, 0.0)
}

// A total ends up finite exactly when each of its sums is.
proof fn total_shows_overflow(
  weights: [F32],
  values: [F32],
  interval: Int,
  start: Int,
  total: F32,
) {
  require arithmetic_holds(), weights.size == values.size, interval >= 1, start >= 0
  decreases max(0, values.size - start)

  claim total_from(weights, values, interval, start, total).is_finite()
    == (total.is_finite() and sums_are_finite(weights, values, interval, start))

  if start < values.size {
    sum = partial_sum(weights, values, start, min(start + interval, values.size))
    prove is_half(sum)
    adding_keeps_finite(total, sum)
    total_shows_overflow(weights, values, interval, start + interval, total + sum)
  }
}

// A finite half is too small to take even the largest single to infinity.
proof fn adding_keeps_finite(total: F32, sum: F32) {
  require arithmetic_holds(), is_half(sum)

  claim (total + sum).is_finite() == (total.is_finite() and sum.is_finite())
}

// If the careful method applies to each product, no sum from `start` on overflows.
pub proof fn never_overflows(weights: [F32], values: [F32], steps: Int, start: Int) {
  require arithmetic_holds(), weights.size == values.size, 1 <= steps <= max_dot_size, start >= 0
  require every at, value in values { applies(:careful, weights[at], value, steps, true) }
  decreases max(0, values.size - start)

  claim sums_are_finite(weights, values, steps, start)

  if start < values.size {
    stays_finite(weights, values, steps, start, min(start + steps, values.size))
    never_overflows(weights, values, steps, start + steps)
  }
}

// A partial sum after a method has added a product, or none has.
pub spec fn after(method: Method?, a: F32, b: F32, partial: F32) -> F32 {
  if method is some(chosen) { add_product(chosen, a, b, partial) } else { partial }
}

// If the careful method applies to each product, a plain partial sum is far from overflow.
pub proof fn stays_finite(weights: [F32], values: [F32], steps: Int, start: Int, end: Int) {
  require arithmetic_holds(), weights.size == values.size, 1 <= steps <= max_dot_size
  require 0 <= start <= end <= min(start + steps, values.size)
  require every at, value in values { applies(:careful, weights[at], value, steps, true) }
  decreases end - start

  sum = partial_sum(weights, values, start, end)

  claim is_half(sum)
    and sum.abs() <= 65_504.0
    and F64(sum.abs()) <= 2.1 * F64(end - start) * product_limit(steps)

  if end == start {
    zero_holds(steps, true)
  } else {
    stays_finite(weights, values, steps, start, end - 1)
    rounds_closely(
      weights[end - 1],
      values[end - 1],
      partial_sum(weights, values, start, end - 1),
      end - 1 - start,
      steps,
    )
  }
}

pub proof fn rounds_closely(a: F32, b: F32, sum: F32, count: Int, steps: Int) {
  (product, next) = (a.abs() * b.abs(), multiply_add(a, b, sum))

  require arithmetic_holds(),
    0 <= count < steps <= max_dot_size,
    applies(:careful, a, b, steps, true)
  require is_half(sum),
    sum.abs() <= 65_504.0,
    F64(sum.abs()) <= 2.1 * F64(count) * product_limit(steps)

  claim is_half(next)
    and next.abs() <= 65_504.0
    and F64(next.abs()) <= 2.1 * F64(count + 1) * product_limit(steps)
  claim (F64(next) - (F64(a) * F64(b) + F64(sum))).abs()
    <= (F64(sum.abs()) + F64(product)) / 2048.0 + 3e-8

  stays_in_range(sum.abs(), product, count, steps)
  prove stands_for(sum * scale, sum)
  prove short_roundings_agree(a, b, sum, sum * scale)
}

pub proof fn has_finite_factors(a: F32, b: F32, steps: Int) {
  require arithmetic_holds(), 1 <= steps <= max_dot_size, applies(:careful, a, b, steps, true)

  claim a.abs() <= 65_504.0 and b.abs() <= 65_504.0 and 0.0 <= a.abs() * b.abs() <= product_ceiling

  prove a.abs() * b.abs() <= product_ceiling
  prove a.is_finite() and b.is_finite()
}

proof fn zero_holds(steps: Int, is_safe: Bool) {
  require 1 <= steps <= max_dot_size

  claim holds(0.0, 0.0, 0, steps, is_safe)
}

proof fn step_holds(
  method: Method?,
  a: F32,
  b: F32,
  partial: F32,
  sum: F32,
  count: Int,
  steps: Int,
  is_safe: Bool,
) {
  require arithmetic_holds(), 0 <= count < steps <= max_dot_size
  require applies(method, a, b, steps, is_safe), holds(partial, sum, count, steps, is_safe)

  claim holds(after(method, a, b, partial), multiply_add(a, b, sum), count + 1, steps, is_safe)

  if is_safe {
    product = a.abs() * b.abs()
    stays_in_range(sum.abs(), product, count, steps)
    short_step(a, b, sum, partial)
  } else {
    general_step(a, b, sum)
  }
}

// The limit on products leaves room for each of them to move a sum by twice its size.
proof fn stays_in_range(size: F32, product: F32, count: Int, steps: Int) {
  require 0 <= count < steps <= max_dot_size, 0.0 <= size <= 65_504.0, product >= 0.0
  require F64(product) <= product_limit(steps), F64(size) <= 2.1 * F64(count) * product_limit(steps)

  claim F64(size) + 2.0 * F64(product) <= 2.1 * F64(count + 1) * product_limit(steps)
  claim F64(size) + 2.0 * F64(product) <= 65_504.0
}

proof fn short_step(a: F32, b: F32, sum: F32, partial: F32) {
  (product, next) = (a.abs() * b.abs(), multiply_add(a, b, sum))

  require arithmetic_holds(), is_half(a), is_half(b), is_half(sum), stands_for(partial, sum)
  require F64(sum.abs()) + 2.0 * F64(product) <= 65_504.0

  claim F64(next.abs()) <= F64(sum.abs()) + 2.0 * F64(product)
  claim stands_for(add_product(:careful, a, b, partial), next)
  claim if product < 1.0 { stands_for(add_product(:quick, a, b, partial), next) }
  claim if product == 0.0 { stands_for(partial, next) }

  prove short_roundings_agree(a, b, sum, partial)
}

proof fn general_step(a: F32, b: F32, sum: F32) {
  require arithmetic_holds(), is_half(sum)

  claim identical(add_product(:general, a, b, sum * scale), multiply_add(a, b, sum) * scale)
}

proof fn half_converts(x: F32) {
  require arithmetic_holds(), is_half(x)

  claim identical(x * scale * (1.0 / scale), x) and (x * scale == 0.0) == (x == 0.0)
  claim sum_of(x * scale) == x or (x.is_nan() and sum_of(x * scale).is_nan())
}

// A partial sum may lose a zero's sign, which no total shows.
proof fn sum_is_read(partial: F32, sum: F32, count: Int, steps: Int, is_safe: Bool, total: F32) {
  require arithmetic_holds(), 0 <= count <= steps, 1 <= steps <= max_dot_size
  require holds(partial, sum, count, steps, is_safe), not identical(total, -0.0)

  claim identical(total + sum_of(partial), total + sum) and not identical(total + sum, -0.0)

  unfold holds(partial, sum, count, steps, is_safe)
  half_converts(sum)
  prove if is_safe and sum == 0.0 { sum_of(partial) == 0.0 }
  prove if is_safe and sum != 0.0 { identical(partial, sum * scale) }
  prove sum_of(partial) == sum or (sum.is_nan() and sum_of(partial).is_nan())
}

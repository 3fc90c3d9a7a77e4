// Cauchy-Schwarz, for lengths that are worked out in single precision.
part of bound

spec fn are_small(values: [F32]) -> Bool {
  values.size <= 16_384 and every value in values { value.abs() <= 65_504.0 }
}

// The size of each product, in double precision.
spec fn paired(xs: [F32], ys: [F32]) -> [F64] {
  opaque

  require xs.size == ys.size

  claim result.size == xs.size
  claim every at in 0..xs.size { identical(result[at], size_of(xs[at]) * size_of(ys[at])) }

  range_list(0, xs.size).map(at => size_of(xs[at]) * size_of(ys[at]))
}

proof fn pairs_are_sizes(xs: [F32], ys: [F32]) {
  require xs.size == ys.size, are_small(xs), are_small(ys)

  claim are_sizes(paired(xs, ys))
}

proof fn squares_are_close(xs: [F32], count: Int) {
  require are_small(xs), 0 <= count <= xs.size
  decreases count

  (terms, squares) = (paired(xs, xs), squares_of(xs, count))

  claim 0.0 <= squares <= 2e15
    and (F64(squares) - sum_to(terms, count)).abs() <= times(count, square_step(sum_of(terms)))

  sum_grows(terms, count)
  if count > 0 {
    step = square_step(sum_of(terms))
    squares_are_close(xs, count - 1)
    sum_grows(terms, count - 1)
    one_more(count - 1, step)
    square_rounds_closely(xs[count - 1], squares_of(xs, count - 1))
    squares_grow(
      squares_of(xs, count - 1),
      squares,
      terms[count - 1],
      sum_to(terms, count - 1),
      sum_of(terms),
      times(count - 1, step),
      times(count, step),
    )
  }
}

spec fn square_step(all: F64) -> F64 { 1.003 * single_error * all + 1e-40 }

proof fn square_rounds_closely(x: F32, squares: F32) {
  (next, square) = (x.mul_add(x, squares), size_of(x) * size_of(x))

  require x.abs() <= 65_504.0, 0.0 <= squares <= 2e15

  claim 0.0 <= next <= 3e15
    and (F64(next) - (square + F64(squares))).abs()
      <= 1.0001 * single_error * (square + F64(squares)) + 1e-42
}

proof fn squares_grow(
  squares: F32,
  next: F32,
  square: F64,
  so_far: F64,
  all: F64,
  allowed: F64,
  next_allowed: F64,
) {
  require 0.0 <= squares <= 2e15,
    0.0 <= next <= 3e15,
    0.0 <= square <= 1e10,
    0.0 <= so_far <= all <= 1e15,
    so_far + square <= all
  require 0.0 <= allowed <= 1e13,
    allowed + 0.9999 * square_step(all) <= next_allowed <= 16_385.0 * square_step(all)
  require (F64(squares) - so_far).abs() <= allowed
  require (F64(next) - (square + F64(squares))).abs()
    <= 1.0001 * single_error * (square + F64(squares)) + 1e-42

  claim next <= 2e15 and (F64(next) - (so_far + square)).abs() <= next_allowed

  prove square + F64(squares) <= 1.001 * all + 1e-35
}

// A length, with a little added so that it's never 0.
spec fn length_of(xs: [F32]) -> F64 { F64(squares_of(xs, xs.size).sqrt()) + 1e-16 }

proof fn length_is_enough(xs: [F32]) {
  require are_small(xs), xs.size >= 1

  claim 0.0 <= squares_of(xs, xs.size).sqrt() <= 4.9e7 and 1e-17 <= length_of(xs) <= 5e7
  claim sum_of(paired(xs, xs)) <= 1.0012 * (length_of(xs) * length_of(xs))

  sum_grows(paired(xs, xs), xs.size)
  squares_are_close(xs, xs.size)
}

spec fn scaled(factor: F64, x: F64) -> F64 {
  opaque

  claim if 0.0 <= factor <= 3e15 and 0.0 <= x <= 2e15 { 0.0 <= result <= 1e31 }
  claim if 0.0 <= factor <= 3e15 and x == 0.0 { result == 0.0 }

  factor * x
}

proof fn scales_a_sum(factor: F64, x: F64, y: F64, all: F64) {
  require 0.0 <= factor <= 3e15, 0.0 <= x <= 1e15, 0.0 <= y <= 1e10, x + y <= all <= 1e15

  claim scaled(factor, x + y) <= 1.00000000000001 * (scaled(factor, x) + scaled(factor, y)) + 1e-50
  claim scaled(factor, x) + scaled(factor, y) <= 1.00000000000001 * scaled(factor, x + y) + 1e-50
  claim scaled(factor, x + y) <= scaled(factor, all)
}

// This is (bx - ay)^2 >= 0.
proof fn square_is_positive(a: F64, b: F64, x: F64, y: F64) {
  require 1e-17 <= a <= 5e7, 1e-17 <= b <= 5e7, 0.0 <= x <= 65_504.0, 0.0 <= y <= 65_504.0

  claim 2.0 * scaled(a * b, x * y)
    <= 1.00001 * (scaled(b * b, x * x) + scaled(a * a, y * y)) + 1e-49

  (p, q) = (b * x, a * y)
  unfold scaled(a * b, x * y)
  unfold scaled(b * b, x * x)
  unfold scaled(a * a, y * y)
  prove 0.0 <= p <= 1e13 and 0.0 <= q <= 1e13
  mean_of_squares(p, q)
  prove (a * b) * (x * y) <= 1.000001 * (p * q) + 1e-50
  prove p * p <= 1.000001 * ((b * b) * (x * x)) + 1e-50
  prove q * q <= 1.000001 * ((a * a) * (y * y)) + 1e-50
}

proof fn mean_of_squares(p: F64, q: F64) {
  require 0.0 <= p <= 1e13, 0.0 <= q <= 1e13

  claim 2.0 * (p * q) <= 1.000001 * (p * p + q * q) + 1e-50
}

proof fn sums_of_squares(xs: [F32], ys: [F32], a: F64, b: F64, count: Int) {
  require xs.size == ys.size,
    are_small(xs),
    are_small(ys),
    1e-17 <= a <= 5e7,
    1e-17 <= b <= 5e7,
    0 <= count <= xs.size
  decreases count

  (products, x_squares, y_squares) = (paired(xs, ys), paired(xs, xs), paired(ys, ys))
  step = 1e-12 * scaled(a * b, sum_of(products)) + 1e-45

  claim 2.0 * scaled(a * b, sum_to(products, count))
    <= 1.00001 * (scaled(b * b, sum_to(x_squares, count)) + scaled(a * a, sum_to(y_squares, count)))
      + times(count, step)

  pairs_are_sizes(xs, ys)
  pairs_are_sizes(xs, xs)
  pairs_are_sizes(ys, ys)
  prove 0.0 <= a * b <= 3e15 and 0.0 <= a * a <= 3e15 and 0.0 <= b * b <= 3e15
  sum_grows(products, count)
  if count > 0 {
    at = count - 1
    sums_of_squares(xs, ys, a, b, at)
    square_is_positive(a, b, size_of(xs[at]), size_of(ys[at]))
    scales_a_term(a * b, products, at)
    scales_a_term(b * b, x_squares, at)
    scales_a_term(a * a, y_squares, at)
    one_more(at, step)
    adds_up(
      (
        scaled(a * b, sum_to(products, at)),
        scaled(a * b, products[at]),
        scaled(a * b, sum_to(products, count)),
      ),
      (
        scaled(b * b, sum_to(x_squares, at)),
        scaled(b * b, x_squares[at]),
        scaled(b * b, sum_to(x_squares, count)),
      ),
      (
        scaled(a * a, sum_to(y_squares, at)),
        scaled(a * a, y_squares[at]),
        scaled(a * a, sum_to(y_squares, count)),
      ),
      scaled(a * b, sum_of(products)),
      times(at, step),
      times(count, step),
    )
  }
}

// Whether the last of these is about the sum of the other two.
spec fn is_a_sum(terms: (F64, F64, F64)) -> Bool {
  (before, term, after) = terms
  0.0 <= before <= 1e31
    and 0.0 <= term <= 1e31
    and 0.0 <= after <= 1e31
    and after <= 1.00000000000001 * (before + term) + 1e-50
    and before + term <= 1.00000000000001 * after + 1e-50
}

proof fn adds_up(
  p: (F64, F64, F64),
  x: (F64, F64, F64),
  y: (F64, F64, F64),
  all: F64,
  allowed: F64,
  next_allowed: F64,
) {
  require is_a_sum(p), is_a_sum(x), is_a_sum(y), p.2 <= all <= 1e31
  require 0.0 <= allowed <= 1e25,
    allowed + 0.9999 * (1e-12 * all + 1e-45) <= next_allowed <= 16_385.0 * (1e-12 * all + 1e-45)
  require 2.0 * p.0 <= 1.00001 * (x.0 + y.0) + allowed, 2.0 * p.1 <= 1.00001 * (x.1 + y.1) + 1e-49

  claim 2.0 * p.2 <= 1.00001 * (x.2 + y.2) + next_allowed
}

proof fn scales_a_term(factor: F64, terms: [F64], at: Int) {
  require 0.0 <= factor <= 3e15, are_sizes(terms), 0 <= at < terms.size

  (before, term, after) = (
    scaled(factor, sum_to(terms, at)),
    scaled(factor, terms[at]),
    scaled(factor, sum_to(terms, at + 1)),
  )

  claim is_a_sum((before, term, after)) and after <= scaled(factor, sum_of(terms)) <= 1e31

  sum_grows(terms, at)
  sum_grows(terms, at + 1)
  scales_a_sum(factor, sum_to(terms, at), terms[at], sum_of(terms))
}

proof fn cauchy_schwarz(xs: [F32], ys: [F32]) {
  require xs.size == ys.size, xs.size >= 1, are_small(xs), are_small(ys)

  claim sum_of(paired(xs, ys)) <= 1.0014 * (length_of(xs) * length_of(ys)) + 2e-9

  (a, b, all) = (length_of(xs), length_of(ys), sum_of(paired(xs, ys)))
  length_is_enough(xs)
  length_is_enough(ys)
  pairs_are_sizes(xs, ys)
  pairs_are_sizes(xs, xs)
  pairs_are_sizes(ys, ys)
  sum_grows(paired(xs, ys), xs.size)
  sum_grows(paired(xs, xs), xs.size)
  sum_grows(paired(ys, ys), xs.size)
  sums_of_squares(xs, ys, a, b, xs.size)
  prove 0.0 <= a * b <= 3e15
  step = 1e-12 * scaled(a * b, all) + 1e-45
  one_more(xs.size - 1, step)
  divides_out(a, b, all, sum_of(paired(xs, xs)), sum_of(paired(ys, ys)), times(xs.size, step))
}

proof fn divides_out(a: F64, b: F64, all: F64, x_squares: F64, y_squares: F64, allowed: F64) {
  require 0.99e-16 <= a <= 5e7,
    0.99e-16 <= b <= 5e7,
    0.0 <= all <= 1e15,
    0.0 <= x_squares <= 1e15,
    0.0 <= y_squares <= 1e15
  require x_squares <= 1.0012 * (a * a), y_squares <= 1.0012 * (b * b)
  require 0.0 <= allowed <= 16_385.0 * (1e-12 * scaled(a * b, all) + 1e-45)
  require 2.0 * scaled(a * b, all)
    <= 1.00001 * (scaled(b * b, x_squares) + scaled(a * a, y_squares)) + allowed

  claim all <= 1.0014 * (a * b) + 2e-9

  prove 0.9e-32 <= a * b <= 3e15 and 0.0 <= a * a <= 3e15 and 0.0 <= b * b <= 3e15

  scales_a_square(a, b, x_squares)
  scales_a_square(b, a, y_squares)
  prove 0.0 <= scaled(a * b, a * b) <= 1e31 by { unfold scaled(a * b, a * b) }
  prove scaled(a * b, all) <= 1.0013 * scaled(a * b, a * b) + 1e-41
  cancels(a * b, all)
}

proof fn scales_a_square(a: F64, b: F64, squares: F64) {
  require 0.99e-16 <= a <= 5e7,
    0.99e-16 <= b <= 5e7,
    0.0 <= squares <= 1e15,
    squares <= 1.0012 * (a * a)

  claim scaled(b * b, squares) <= 1.00121 * scaled(a * b, a * b) + 1e-50
}

proof fn cancels(factor: F64, x: F64) {
  require 0.9e-32 <= factor <= 3e15,
    0.0 <= x <= 1e15,
    scaled(factor, x) <= 1.0013 * scaled(factor, factor) + 1e-41

  claim x <= 1.0014 * factor + 2e-9
}

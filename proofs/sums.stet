// Sums and products of F64s, which stand in for exact ones in the proof of the bound. They round
// too, so each inequality has a little room. Products are opaque, which keeps the long goals
// linear.
part of bound

// The most that rounding to a half, or to a single, is off by, as a share of the number.
const half_error: F64 = 1.0 / 2048.0
const single_error: F64 = 1.0 / 16_777_216.0

spec fn size_of(x: F32) -> F64 { F64(x.abs()) }

spec fn times(count: Int, x: F64) -> F64 {
  opaque

  require 0 <= count <= 32_768

  claim if 0.0 <= x <= 1e20 { 0.0 <= result <= 32_769.0 * x + 1e-50 }
  claim if count == 0 and 0.0 <= x <= 1e20 { result == 0.0 }

  F64(count) * x
}

// What an allowance for each step comes to, with one more step.
proof fn one_more(count: Int, allowance: F64) {
  require 0 <= count < 16_384, 1e-45 <= allowance <= 1e20

  claim times(count, allowance) + 0.9999 * allowance <= times(count + 1, allowance)
  claim times(count + 1, allowance) <= 16_385.0 * allowance
}

spec fn are_sizes(terms: [F64]) -> Bool {
  terms.size <= 16_384 and every term in terms { 0.0 <= term <= 1e10 }
}

spec fn sum_to(terms: [F64], count: Int) -> F64 {
  require 0 <= count <= terms.size

  if count == 0 { 0.0 } else { sum_to(terms, count - 1) + terms[count - 1] }
}

spec fn sum_of(terms: [F64]) -> F64 { sum_to(terms, terms.size) }

proof fn sum_has_range(terms: [F64], count: Int) {
  require are_sizes(terms), 0 <= count <= terms.size
  decreases count

  claim 0.0 <= sum_to(terms, count) <= F64(count) * 2e10

  if count > 0 { sum_has_range(terms, count - 1) }
}

proof fn sum_grows(terms: [F64], count: Int) {
  require are_sizes(terms), 0 <= count <= terms.size
  decreases terms.size - count

  claim 0.0 <= sum_to(terms, count) <= sum_of(terms) <= 1e15

  sum_has_range(terms, count)
  if count < terms.size { sum_grows(terms, count + 1) }
}

proof fn sum_is_no_larger(terms: [F64], larger: [F64], count: Int) {
  require are_sizes(terms), are_sizes(larger), larger.size == terms.size, 0 <= count <= terms.size
  require every at, term in terms { term <= larger[at] }
  decreases count

  claim sum_to(terms, count) <= sum_to(larger, count)

  if count > 0 {
    sum_is_no_larger(terms, larger, count - 1)
    sum_grows(terms, count - 1)
    sum_grows(larger, count - 1)
    prove sum_to(terms, count - 1) + terms[count - 1]
      <= sum_to(larger, count - 1) + terms[count - 1]
  }
}

// The triangle inequality.
proof fn is_near_a_sum(x: F64, y: F64, z: F64, error: F64) {
  require x.abs() <= 1e17,
    y.abs() <= 1e17,
    z.abs() <= 1e17,
    0.0 <= error <= 1e17,
    (x - (y + z)).abs() <= error

  claim x.abs() <= 1.000000000001 * (y.abs() + z.abs() + error) + 1e-40
}

spec fn apart(x: F64, y: F64) -> F64 {
  opaque

  claim if x.abs() <= 1e18 and y.abs() <= 1e18 { 0.0 <= result <= 3e18 }

  (x - y).abs()
}

// The same for distances, whichever way round the second one is.
proof fn distances_add(x: F64, y: F64, z: F64) {
  require x.abs() <= 1e18, y.abs() <= 1e18, z.abs() <= 1e18

  claim apart(x, z) <= 1.000000000000001 * (apart(x, y) + apart(y, z)) + 1e-40
  claim apart(x, z) <= 1.000000000000001 * (apart(x, y) + apart(z, y)) + 1e-40
}

proof fn size_is_abs(x: F32) {
  require x.abs() <= 1e17

  claim size_of(x) == F64(x).abs() and size_of(x) <= 2e17
}

proof fn times_at_least_once(count: Int, x: F64) {
  require 1 <= count <= 64, 0.0 <= x <= 1e10

  claim x <= times(count, x)
}

// The paired half-precision multiply-add, for a row of eight pairs.
//
// A CPU has to emulate `F16Pair.mul_add`, which takes about 70 vector instructions for a row. If
// the sum can't overflow, the same bits can be had in single precision for 7 or 11.
import half { F16, F16Pair }
import ./arithmetic { fused }

// Eight pairs of singles fill a 64-byte vector.
const pairs = 8
pub const lanes = 2 * pairs

pub type Row = [F32; lanes]
pub const zeros: Row = [0.0; lanes]

pub inline fn plus(a: Row, b: Row) -> Row {
  claim every lane in 0..lanes { identical(result[lane], a[lane] + b[lane]) }

  var sum = zeros
  for lane in 0..lanes { sum[lane] = a[lane] + b[lane] }
  sum
}

// How to emulate a multiply-add. They all give the same bits, where they apply.
// - `quick` needs products that are less than 1 in size, and sums that don't overflow.
// - `careful` only needs sums that don't overflow.
// - `general` takes anything, even infinities and NaNs.
pub type Method = quick | careful | general

// A product moves a sum by at most twice its size, since the sum could round to where it was. So
// products whose sizes add up to this leave it well short of the largest half, which is 65,504.
pub const safe_limit = 30_000.0

// Whether any sum of `count` products stays finite, if none is larger than `product`. A layer asks
// this before it picks any method, and passes the answer on as `is_safe`.
pub fn is_safe(product: F32, count: Size) -> Bool { product * F32(count) <= safe_limit }

// The fastest method for products that are no larger than `product`.
pub inline fn method_for(product: F32, is_safe: Bool) -> Method {
  if is_safe { fast_method(product) } else { :general }
}

// The same, where no sum can overflow.
pub inline fn fast_method(product: F32) -> Method {
  if product < 1.0 { :quick } else { :careful }
}

// A partial sum is a half, but is held as a single that's 2^40 times as large. A new one is 0.
pub const scale: F32 = 1_099_511_627_776.0

// The singles near this number are 2^-24 apart, as the subnormal halves are.
const offset: F32 = 0.75

// The halves that a row of partial sums stands for.
pub inline fn sums_of(partials: Row) -> Row {
  claim every lane in 0..lanes { identical(result[lane], sum_of(partials[lane])) }

  var sums = zeros
  for lane in 0..lanes { sums[lane] = sum_of(partials[lane]) }
  sums
}

pub inline fn sum_of(partial: F32) -> F32 { with_offset(partial) - offset }

// Finite halves can't overflow a single, so a total that isn't finite had a sum that wasn't. As an
// infinity it could be dropped by ReLU or max pooling, but they pass a NaN on.
pub inline fn mark_overflows(edit totals: [Row]) {
  claim every row in 0..totals.size {
    every lane in 0..lanes {
      identical(totals[row][lane], finite_or_nan((old totals)[row][lane]))
    }
  }

  for row in 0..totals.size {
    for lane in 0..lanes { totals[row][lane] = finite_or_nan(totals[row][lane]) }
  }
}

pub inline fn finite_or_nan(total: F32) -> F32 {
  if total.is_finite() { total } else { F32.nan() }
}

// Adds `a * b` to each partial sum, and rounds it once. The factors have to be halves.
pub inline fn add_products(method: Method, a: Row, b: Row, partials: Row) -> Row {
  claim every lane in 0..lanes {
    identical(result[lane], add_product(method, a[lane], b[lane], partials[lane]))
  }

  var next = zeros
  for pair in 0..pairs {
    (first, second) = (2 * pair, 2 * pair + 1)
    (next[first], next[second]) = paired_multiply_add(
      method,
      (a[first], a[second]),
      (b[first], b[second]),
      (partials[first], partials[second]),
    )
  }

  next
}

// What happens in one lane, whichever half of a pair it is.
pub spec fn add_product(method: Method, a: F32, b: F32, partial: F32) -> F32 {
  opaque

  match method {
    :quick => quick(a, b, partial)
    :careful => careful(a, b, partial)
    :general => fused(a, b, partial * (1.0 / scale)) * scale
  }
}

pub proof fn factors_commute(method: Method, a: F32, b: F32, partial: F32) {
  claim identical(add_product(method, a, b, partial), add_product(method, b, a, partial))
}

type Pair = (F32, F32)

inline fn paired_multiply_add(method: Method, a: Pair, b: Pair, c: Pair) -> Pair {
  claim identical(result.0, add_product(method, a.0, b.0, c.0))
  claim identical(result.1, add_product(method, a.1, b.1, c.1))

  proof unfold add_product(method, a.0, b.0, c.0)
  proof unfold add_product(method, a.1, b.1, c.1)
  match method {
    :quick => (quick(a.0, b.0, c.0), quick(a.1, b.1, c.1))
    :careful => (careful(a.0, b.0, c.0), careful(a.1, b.1, c.1))
    :general => {
      partials = F16Pair.from_f32(c.0 * (1.0 / scale), c.1 * (1.0 / scale))
      sums = F16Pair.from_f32(a.0, a.1).mul_add(F16Pair.from_f32(b.0, b.1), partials)
      (sums.first().to_f32() * scale, sums.second().to_f32() * scale)
    }
  }
}

// The rough sum has the right half as its nearest, unless it's a tie between two. Then what it
// lost says which way to go. `partial - rough` is exact, as it's a multiple of 2^-24 below 1.
pub inline fn quick(a: F32, b: F32, partial: F32) -> F32 {
  minus_rough = minus_rough_sum(a, b, partial)
  round(minus_rough, a.mul_add(b, partial.mul_add(1.0 / scale, minus_rough)))
}

// Next to a product of 1 or more, a tiny partial sum can vanish from `partial - rough`. So this
// works out what was lost in both orders. One is exact, and the other is 0 or has the same sign.
pub inline fn careful(a: F32, b: F32, partial: F32) -> F32 {
  (minus_rough, c) = (minus_rough_sum(a, b, partial), sum_of(partial))
  round(minus_rough, a.mul_add(b, c + minus_rough) + (a.mul_add(b, minus_rough) + c))
}

// The rough sum is `a * b + partial`, rounded to a single and to a multiple of 2^-24. Below 2^-13
// that's the answer already. It's negated, since that saves its users an instruction.
inline fn minus_rough_sum(a: F32, b: F32, partial: F32) -> F32 {
  offset - a.mul_add(b, with_offset(partial))
}

// Rounds the rough sum to 11 bits, by adding 2^13 times itself and taking that away again
// (Veltkamp's splitting). `lost` isn't scaled up, so it's too small to do more than break a tie.
// If the rough sum is 0, `lost` is what's returned, and adding the offset clears that away.
inline fn round(minus_rough: F32, lost: F32) -> F32 {
  minus_rough.mul_add(-8192.0 * scale, minus_rough.mul_add(8191.0 * scale, lost))
}

inline fn with_offset(partial: F32) -> F32 { partial.mul_add(1.0 / scale, offset) }

// The inner loop of every convolution and dense layer, which works out many dot products side by
// side. `plain_dot` says what each of them is, and `multiply` is the fast way to get the same bits.
import half { F16, F16Pair }

// Sixteen pairs fill a 64-byte vector. More pairs gained little, and fewer took twice as long.
const pairs = 16

// The number of dot products that are worked out at once.
pub const lanes = 2 * pairs

// The number of products that are added up in half precision, before their sum is moved to a total
// in single precision. A shorter interval drifts less.
pub type Interval = Int where it >= 1

const zero = F16.from_bits(0)

// Returns `a * b + c`, rounded once.
inline fn multiply_add(a: F16, b: F16, c: F16) -> F16 {
  F16Pair.both(a).mul_add(F16Pair.both(b), F16Pair.both(c)).first()
}

// The dot product of `factors` and one column of `matrix`, whose rows are `stride` values apart.
fn plain_dot(factors: [F16], matrix: [F16], stride: u16, column: Size, interval: Interval) -> F32 {
  var total = F32(0), partial = zero, pending = 0
  for i, factor in factors {
    partial = multiply_add(matrix[i * stride + column], factor, partial)
    pending += 1
    if pending == interval or i == factors.size - 1 {
      total += partial.to_f32()
      (partial, pending) = (zero, 0)
    }
  }

  total
}

// Returns the dot product of `factors` with each of the first `lanes` columns of `matrix`. It reads
// that many values from the start of each row, even if `stride` is less.
pub simd fn multiply(
  factors: [F16],
  matrix: [F16],
  stride: u16,
  interval: Interval,
) -> [F32; lanes] {
  require (factors.size - 1) * stride + lanes <= matrix.size

  claim every lane in 0..lanes {
    identical(result[lane], plain_dot(factors, matrix, stride, lane, interval))
  }

  var partials = [F16Pair.both(zero); pairs], totals = [F32(0); lanes], pending = 0
  for i, factor in factors {
    // Each lane is where the plain loop for its column would be.
    invariant every lane in 0..lanes {
      pending == plain_dot.given(factors, matrix, stride, lane, interval).after(i).pending
        and lane_of(partials, lane)
          == plain_dot.given(factors, matrix, stride, lane, interval).after(i).partial
        and identical(
          totals[lane],
          plain_dot.given(factors, matrix, stride, lane, interval).after(i).total,
        )
    }

    add_products(edit partials, matrix[i * stride..][..lanes], factor)
    pending += 1
    if pending == interval or i == factors.size - 1 {
      add_to_totals(edit totals, partials)
      (partials, pending) = ([F16Pair.both(zero); pairs], 0)
    }
  }

  totals
}

inline fn add_products(edit partials: [F16Pair; pairs], row: [F16], factor: F16) {
  require row.size == lanes

  claim every lane in 0..lanes {
    lane_of(partials, lane) == multiply_add(row[lane], factor, lane_of(old partials, lane))
  }

  for k in 0..pairs {
    invariant every lane in 0..2 * k {
      lane_of(partials, lane) == multiply_add(row[lane], factor, lane_of(old partials, lane))
    }

    partials[k] = paired_multiply_add(F16Pair.load(row, 2 * k), factor, partials[k])
  }
}

inline fn paired_multiply_add(a: F16Pair, b: F16, c: F16Pair) -> F16Pair {
  claim result.first() == multiply_add(a.first(), b, c.first())
  claim result.second() == multiply_add(a.second(), b, c.second())

  a.mul_add(F16Pair.both(b), c)
}

inline fn add_to_totals(edit totals: [F32; lanes], partials: [F16Pair; pairs]) {
  claim every lane in 0..lanes {
    identical(totals[lane], (old totals)[lane] + lane_of(partials, lane).to_f32())
  }

  for k in 0..pairs {
    totals[2 * k] += partials[k].first().to_f32()
    totals[2 * k + 1] += partials[k].second().to_f32()
  }
}

spec fn lane_of(partials: [F16Pair; pairs], lane: Int) -> F16 {
  require 0 <= lane < lanes

  if lane % 2 == 0 { partials[lane / 2].first() } else { partials[lane / 2].second() }
}

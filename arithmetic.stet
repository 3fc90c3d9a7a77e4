// What the proofs take for granted about half floats. The prover can't follow a rounding that has
// to be exact, so scripts try these facts case by case instead (test/arithmetic.sh and
// slow/every_product.stet). Nothing here is part of a run.
import half { F16, F16Pair }
import ./pairs { careful, quick, scale, sum_of }

// The condition of every claim about a layer's outputs.
pub spec fn arithmetic_holds() -> Bool {
  opaque

  (every half: F16 { converts_exactly(half) })
    and (every half: F16 {
      every peak: F16 { bits_order_sizes(half, peak) }
    })
    and (every x: F32 {
      every y: F32 { rounding_keeps_order(x, y) }
    })
    and every a: F32 {
      every b: F32 {
        every sum: F32 {
          every partial: F32 {
            if is_half(a) and is_half(b) and is_half(sum) and stands_for(partial, sum) {
              short_roundings_agree(a, b, sum, partial)
            }
          }
        }
      }
    }
}

pub inline fn rounded(x: F32) -> F32 { F16.from_f32(x).to_f32() }

pub inline fn is_half(x: F32) -> Bool { is_same(rounded(x), x) }

// One half-precision multiply-add, on halves that are held as singles.
pub inline fn fused(a: F32, b: F32, sum: F32) -> F32 {
  F16Pair.from_f32(a, a)
    .mul_add(F16Pair.from_f32(b, b), F16Pair.from_f32(sum, sum))
    .first()
    .to_f32()
}

// The most that a short rounding leaves behind, where its sum is 0.
pub const residue: F32 = 1.0 / 8_388_608.0

// Whether a short rounding's partial sum stands for this half.
pub inline fn stands_for(partial: F32, sum: F32) -> Bool {
  if sum == 0.0 { partial.abs() <= residue } else { partial == sum * scale }
}

// A half survives being held as a single, and as a partial sum.
pub inline fn converts_exactly(half: F16) -> Bool {
  x = half.to_f32()
  is_half(x)
    and is_same(x * scale * (1.0 / scale), x)
    and (x * scale == 0.0) == (x == 0.0)
    and (sum_of(x * scale) == x or (x.is_nan() and sum_of(x * scale).is_nan()))
    and (x.abs() <= 65_504.0 or not x.is_finite())
}

// Without their signs, halves are in the order of their bits, and the NaNs come last.
pub inline fn bits_order_sizes(half: F16, peak: F16) -> Bool {
  is_above = (half.bits() & 0x7fff <= peak.bits()) & (peak.bits() <= 0x7fff)
  (half.to_f32().abs() <= peak.to_f32()) | peak.to_f32().is_nan() | (not is_above)
}

// The larger of two numbers rounds to the same half, whether or not they were rounded before.
pub inline fn rounding_keeps_order(x: F32, y: F32) -> Bool {
  F16.from_f32(max(x, y)) == F16.from_f32(max(rounded(x), rounded(y)))
}

// A product moves a sum by at most twice its size, and the rounding is off by at most half a step.
// If that can't overflow, the careful method gives the multiply-add's sum, and so does the quick
// one for a product below 1.
pub inline fn short_roundings_agree(a: F32, b: F32, sum: F32, partial: F32) -> Bool {
  (product, next) = (a.abs() * b.abs(), fused(a, b, sum))
  reach = F64(sum.abs()) + 2.0 * F64(product)
  error = (F64(next) - (F64(a) * F64(b) + F64(sum))).abs()
  is_right = (F64(next.abs()) <= reach)
    & (error <= (F64(sum.abs()) + F64(product)) / 2048.0 + 3e-8)
    & ((product != 0.0) | (next == sum))
    & stands_for(careful(a, b, partial), next)
    & ((product >= 1.0) | stands_for(quick(a, b, partial), next))
  is_right | (not (reach <= 65_504.0))
}

inline fn is_same(x: F32, y: F32) -> Bool { x.bits() == y.bits() }

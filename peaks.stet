// Why the method that's picked from some peaks applies to each product under them. Nothing here is
// part of a run.
import half { F16 }
import ./arithmetic { arithmetic_holds, converts_exactly, is_half }
import ./dots { applies, max_dot_size, product_ceiling, product_limit }
import ./pairs { Method, is_safe, method_for }

// Whether `peak` is at least as large as the value, going by their bits.
pub spec fn covers(peak: F16, value: F16) -> Bool { value.bits() & 0x7fff <= peak.bits() <= 0x7fff }

// Whether `x` is a half that's no larger than `peak`. A NaN is a peak of anything.
pub spec fn is_under(x: F32, peak: F32) -> Bool {
  opaque

  is_half(x)
    and (peak.is_nan() or (x.abs() <= peak and (peak <= 65_504.0 or peak == F32.infinity())))
}

pub proof fn is_covered(peak: F16, value: F16) {
  require arithmetic_holds(), covers(peak, value)

  claim is_under(value.to_f32(), peak.to_f32()) and is_under(value.to_f32(), value.to_f32().abs())
}

pub proof fn no_bits_are_zero(value: F16) {
  require value.bits() == 0

  claim value.to_f32() == 0.0

  prove F16.from_bits(0).to_f32() == 0.0
}

// `a` and `b` are each under two peaks. The loose ones say whether the layer is safe, and the tight
// ones pick the method.
pub proof fn method_applies(a: F32, b: F32, tight: (F32, F32), loose: (F32, F32), steps: Size) {
  safe = is_safe(loose.0 * loose.1, steps)

  require 1 <= steps <= max_dot_size
  require is_under(a, tight.0), is_under(b, tight.1), is_under(a, loose.0), is_under(b, loose.1)

  claim applies(method_for(tight.0 * tight.1, safe), a, b, steps, safe)
  claim if safe and (a == 0.0 or b == 0.0 or tight.0 == 0.0 or tight.1 == 0.0) {
    applies(none, a, b, steps, safe)
  }

  if safe {
    is_within_limit(loose.0 * loose.1, steps)
    product_is_under(a, b, loose.0, loose.1)  // So the limit holds for this product too.
    prove F64(a.abs() * b.abs()) <= product_limit(steps)
    if tight.0 * tight.1 < 1.0 { product_is_under(a, b, tight.0, tight.1) }
    prove if a == 0.0 or b == 0.0 { a.abs() * b.abs() == 0.0 }
  }
}

pub proof fn are_halves(values: [F16]) {
  require arithmetic_holds()

  claim every value in values { is_half(value.to_f32()) }

  // This picks out the one fact that's needed, which keeps the search short.
  prove every value in values { converts_exactly(value) }
}

pub proof fn zero_is_covered(peak: F16) {
  require arithmetic_holds(), peak.bits() <= 0x7fff

  claim is_under(0.0, peak.to_f32()) and is_under(0.0, 0.0)
}

proof fn is_within_limit(product: F32, steps: Size) {
  require 1 <= steps <= max_dot_size, not (product < 0.0), is_safe(product, steps)

  claim product <= product_ceiling and F64(product) <= product_limit(steps)

  prove F32(steps) >= 1.0
}

pub proof fn product_is_under(a: F32, b: F32, a_peak: F32, b_peak: F32) {
  require is_under(a, a_peak), is_under(b, b_peak), a_peak * b_peak <= product_ceiling

  claim a.abs() <= 65_504.0 and b.abs() <= 65_504.0 and a.abs() * b.abs() <= a_peak * b_peak

  unfold is_under(a, a_peak)
  unfold is_under(b, b_peak)
  prove a_peak <= 65_504.0 and b_peak <= 65_504.0
  prove a.abs() * b.abs() <= a_peak * b.abs()
  prove a_peak * b.abs() <= a_peak * b_peak
}

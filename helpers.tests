import half { F16 }
import random

pub fn halves(numbers: [F32]) -> List<F16> { numbers.map(number => F16.from_f32(number)) }

pub fn singles(values: [F16]) -> List<F32> { values.map(value => value.to_f32()) }

// Returns values between -1 and 1.
pub fn random_halves(edit rng: random.Rng, count: Size) -> List<F16> {
  List.filled_by(count, _ => F16.from_f64(2.0 * rng.float() - 1.0))
}

// A dot product as SPEC.md describes it, with no pairs. An F64 holds the product of two halves
// exactly, and only rounds the sum where one term is too small to change the nearest half.
pub fn model_dot(a: [F16], b: [F16], interval: Int) -> F32 {
  var total = F32(0)
  for start in 0..a.size by interval {
    var partial = F16.from_f32(0.0)
    for i in start..min(start + interval, a.size) {
      partial = F16.from_f64(F64(a[i].to_f32()) * F64(b[i].to_f32()) + F64(partial.to_f32()))
    }

    total += partial.to_f32()
  }

  total
}

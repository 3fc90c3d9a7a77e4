import random
import ./helpers { tricky_half }

// Starts from `c`, adds the product of each pair of factors, and compares each sum with F16Pair's.
// It uses every method that applies. A zero's sign isn't compared, since no total shows it.
fn expect_same_sums(c: F16, products: [(F16, F16)]) {
  for fastest in Method.all {
    var partials = [c.to_f32() * scale; lanes], expected = F16Pair.both(c)
    for (a, b) in products {
      before = expected.first().to_f32()
      expected = F16Pair.both(a).mul_add(F16Pair.both(b), expected)
      is_finite = before.is_finite() and expected.first().to_f32().is_finite()
      needed = method_for((a.to_f32() * b.to_f32()).abs(), is_finite)
      method = Method.all[max(Int(fastest), Int(needed))]
      partials = add_products(method, [a.to_f32(); lanes], [b.to_f32(); lanes], partials)
      sum = expected.first().to_f32() + 0.0
      expect sums_of(partials).all(lane => lane.bits() == sum.bits())
    }
  }
}

fn expect_same_sum(a: F32, b: F32, c: F32) {
  for sign in [F32(1), -1.0] {
    expect_same_sums(F16.from_f32(sign * c), [(F16.from_f32(sign * a), F16.from_f32(b))])
  }
}

const tiny: F32 = 1.0 / 16_777_216.0  // The smallest half.

test "a product that's a tie is tipped by the smallest half" {
  // 33 * 63 is 2079, which is halfway between two halves.
  expect_same_sum(33.0 / each(1.0, 2048.0, 4096.0), 63.0, each(-tiny, 0.0, tiny))
}

test "a sum that a single would round to a tie goes the right way" {
  // 1025 * 2046 is 2 less than 2^21, so these products are just under half of a step.
  expect_same_sum(1025.0 / 65_536.0, 2046.0 / 65_536.0, 1.0 + each(0.0, 1.0) / 1024.0)
  expect_same_sum(1025.0 * tiny, 2046.0 / 4_194_304.0, each(0.0, 1.0, 513.0, 1025.0) * tiny)
}

test "a tie between subnormals goes to the even one" {
  expect_same_sum(each(1.0, 3.0) * tiny, 0.5, each(0.0, 1.0, -1.0, 2.0, 1023.0) * tiny)
}

test "a product that underflowed doesn't tip a later tie" {
  (small, factor) = (F16.from_f32(each(tiny, -tiny)), F16.from_f32(33.0 / each(1.0, 4096.0)))
  expect_same_sums(F16.from_bits(0), [(small, small), (factor, F16.from_f32(each(63.0, 65.0)))])
}

test "each method has F16Pair's bits" (seed: u64) {
  var rng = random.new(seed)
  products = List.filled_by(8, _ => (tricky_half(edit rng), tricky_half(edit rng)))
  expect_same_sums(tricky_half(edit rng), products)
}

test "each method has F16Pair's bits on any three halves" (bits: [u16; 3]) {
  expect_same_sums(F16.from_bits(bits[0]), [(F16.from_bits(bits[1]), F16.from_bits(bits[2]))])
}

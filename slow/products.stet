// Compares the short roundings with `F16Pair.mul_add`. Each of them only uses the exact product of
// its factors, so one pair of factors stands for all that have the same product.
import half { F16 }
import parallel
import cpu/simd512
import ../arithmetic { residue, short_roundings_agree }
import ../pairs { scale }

// Tries every `step`th significand that a product can have, at every size and sign, on every sum.
pub fn compare_products(step: Int) {
  var sums = List<F32>(), partials = List<F32>()
  for bits in 0..1 << 16 {
    sum = F16.from_bits(u16(bits)).to_f32()
    if not sum.is_finite() { continue }

    // A sum of 0 can have any residue. Only the largest and the smallest are tried.
    least = F32.from_bits(1)
    held: List<F32> = if sum == 0.0 {
      [sum, residue, -residue, least, -least]
    } else {
      [sum * scale]
    }

    for partial in held {
      sums.push(sum)
      partials.push(partial)
    }
  }

  all = significands()
  chosen = List.filled_by(all.size.ceil_div(step), i => all[i * step])
  misses = parallel.map(chosen, ((a, b)) => misses_at_every_size(a, b, sums, partials))
  if misses.find_where(count => count > 0) is some(at) {
    panic("a rounding is wrong for {chosen[at]}")
  }
}

// A half is 0, or an odd number below 2048 times a power of two. This has a pair for each product.
fn significands() -> List<(Int, Int)> {
  var pairs: List<(Int, Int)> = [(0, 1)], seen = Set<Int>()
  for a in 1..2048 by 2 {
    for b in a..2048 by 2 {
      if seen.add(a * b) { pairs.push((a, b)) }
    }
  }

  pairs
}

fn misses_at_every_size(a: Int, b: Int, sums: [F32], partials: [F32]) -> Int {
  var misses = 0, x = F32(a) / 16_777_216.0, y = F32(b) / 16_777_216.0

  // A larger product could overflow any sum.
  while x * y < 32_768.0 and y <= 65_504.0 {
    misses += misses_on(x, y, sums, partials) + misses_on(-x, y, sums, partials)
    if 0.0 < x < y { x *= 2.0 } else { y *= 2.0 }
  }

  misses
}

simd fn misses_on(a: F32, b: F32, sums: [F32], partials: [F32]) -> Int {
  require partials.size == sums.size

  simd512.enable()
  var misses: u32 = 0
  for at, sum in sums {
    misses +%= u32(not short_roundings_agree(a, b, sum, partials[at]))
  }

  misses
}

// Tries what the proofs take for granted in arithmetic.stet. test/arithmetic.sh runs it, and
// every_product.stet has the rest of the products.
import half { F16 }
import cpu/simd512
import ../arithmetic { bits_order_sizes, converts_exactly, rounding_keeps_order }
import ./products { compare_products }

simd fn is_ordered_below(peak: F16, halves: [F16]) -> Bool {
  var misses: u32 = 0
  for half in halves { misses +%= u32(not bits_order_sizes(half, peak)) }
  misses == 0
}

// Order is kept for any two singles if it's kept for each one with its neighbor, and with a NaN.
simd fn keeps_order_from(high_bits: u32) -> Bool {
  simd512.enable()
  singles = List.filled_by((1 << 16) + 1, i => F32.from_bits((high_bits <<% 16) +% u32.wrap(i)))
  nexts = singles[1..]
  var misses: u32 = 0
  for at, x in singles[..nexts.size] {
    misses +%= u32(not rounding_keeps_order(x, nexts[at]))
    misses +%= u32(not rounding_keeps_order(x, F32.nan()))
  }

  misses == 0
}

fn main() {
  halves = List.filled_by(1 << 16, bits => F16.from_bits(u16(bits)))
  for bits, half in halves {
    if not converts_exactly(half) { panic("half {bits.hex(4)} doesn't convert exactly") }
    if not is_ordered_below(half, halves) { panic("half {bits.hex(4)} is out of order") }
    if not keeps_order_from(u32(bits)) { panic("a single from {bits.hex(4)}0000 is out of order") }
  }

  if not rounding_keeps_order(-0.0, 0.0) { panic("the zeros are out of order") }
  compare_products(1009)
}

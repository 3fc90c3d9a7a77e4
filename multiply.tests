import random
import ./helpers { halves, random_halves }
import ./matrix { peak_of }
import ./model { model_dot }
import ./pairs { is_safe, method_for }

// Multiplies one tile, whose rows follow each other in `values`, by one filter.
fn dots(factors: [F16], values: [F16], interval: Interval) -> Row {
  product = peak_of(factors).to_f32() * peak_of(values).to_f32()
  safe = is_safe(product, min(interval, factors.size))
  columns = values.chunks(lanes).map(row => widen(row))
  var totals = zeros
  methods = List.filled(factors.size, some(method_for(product, safe)))
  block = factors.flat_map(factor => List.filled(lanes, factor))
  var sums = Sums.new()
  multiply(block, 1, columns, methods, safe, interval, [0xffff], edit sums, edit totals)
  totals
}

// Multiplies by a tile whose columns are all `column`.
fn dot(factors: [F32], column: [F32], interval: Interval) -> F32 {
  values = halves(column).flat_map(value => List.filled(lanes, value))
  totals = dots(halves(factors), values, interval)
  expect totals.all(total => total.bits() == totals[0].bits())
  totals[0]
}

test "a short interval limits drift" {
  // In half precision, 2048 + 1 is 2048.
  ones = List.filled(3000, F32(1))
  expect dot(ones, ones, 3000) == 2048.0
  expect dot(ones, ones, 2500) == 2548.0
  expect dot(ones, ones, 16) == 3000.0
}

test "a multiply-add is rounded once" {
  // 33 * 63 is 2079, which is halfway between two halves. Rounding it first would give 2080, and
  // so would rounding the sum to single precision on the way.
  expect dot([-0.00001, 33.0], [1.0, 63.0], 2) == 2078.0
}

test "a partial sum can overflow where the total doesn't" {
  expect dot([40_000.0, 40_000.0], [1.0, 1.0], 2).is_nan()
  expect dot([40_000.0, 40_000.0], [1.0, 1.0], 1) == 80_000.0
}

fn expect_model(factors: [F16], values: [F16], interval: Interval) {
  for lane, total in dots(factors, values, interval) {
    column = List.filled_by(factors.size, i => values[i * lanes + lane])
    expect total.bits() == model_dot(factors, column, interval).bits()
  }
}

test "each lane has the model's bits" (seed: u64) {
  var rng = random.new(seed)
  count = rng.below(50)
  factors = random_halves(edit rng, count)
  values = random_halves(edit rng, count * lanes)
  expect_model(factors, values, 1 + rng.below(20))
}

test "lanes with infinities, NaNs, zeros and subnormals have the model's bits" (
  bits: [u16; 3],
  seed: u64,
) {
  var rng = random.new(seed)
  special: [u16; 8] = [0, 0x8000, 1, 0x83ff, 0x7bff, 0x7c00, 0xfc00, 0x7e01]
  values = List.filled_by(3 * lanes, _ => {
    F16.from_bits(if rng.below(4) == 0 { special[rng.below(8)] } else { u16(rng.below(1 << 16)) })
  })

  expect_model(bits.map(each => F16.from_bits(each)), values, 1 + rng.below(3))
}

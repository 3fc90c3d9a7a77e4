// The inner loop of a convolution, which works out many dot products side by side. `plain_dot` says
// what each of them is, and `multiply` is the fast way to get the same bits.
import half { F16, F16Pair }
import ./matrix { widen }
import ./pairs { Method, Row, add_products, lanes, plus, sums_of, zeros }

// The number of products that are added up in half precision, before their sum is moved to a total
// in single precision. A shorter interval drifts less.
pub type Interval = Int where it >= 1

// The most rows of sums that are worked on at once.
pub const capacity = 64

// The dot product of one filter's weights with one lane of `columns`.
spec fn plain_dot(
  block: [F16],
  filter: Size,
  columns: [Row],
  lane: Size,
  interval: Interval,
) -> F32 {
  zero = F16Pair.from_bits(0)
  var total = F32(0), partial = zero, pending = 0
  for i, row in columns {
    value = F16Pair.both(F16.from_f32(row[lane]))
    partial = value.mul_add(F16Pair.both(block[i * lanes + filter]), partial)
    pending += 1
    if pending == interval or i == columns.size - 1 {
      total += partial.first().to_f32()
      (partial, pending) = (zero, 0)
    }
  }

  total
}

// Multiplies each of some tiles of columns by a block's first `count` filters. The totals are by
// tile, and then by filter. `methods` has one for each row of a tile, or none if it's all zeros.
pub simd fn multiply(
  block: [F16],
  count: Size,
  columns: [Row],
  methods: [Method?],
  interval: Interval,
  edit totals: [Row],
) {
  require 1 <= count <= lanes, block.size == methods.size * lanes
  require totals.size <= capacity, columns.size * count == totals.size * methods.size

  tested claim every i, row in totals {
    every lane in 0..lanes {
      tile = columns.chunk(i / count, methods.size)
      row[lane].bits() == plain_dot(block, i % count, tile, lane, interval).bits()
    }
  }

  var partials = [zeros; capacity]
  edit sums = partials[..totals.size]
  for edit total in totals { total = zeros }
  for start in 0..methods.size by interval {
    for at in start..start + min(interval, methods.size - start) {
      weights = widen(block.chunk(at, lanes))
      match methods[at] {
        none => {}
        some(:quick) => add_row(:quick, weights, count, columns[at..], methods.size, edit sums)
        some(:careful) => add_row(:careful, weights, count, columns[at..], methods.size, edit sums)
        some(:general) => add_row(:general, weights, count, columns[at..], methods.size, edit sums)
      }
    }

    for i in 0..totals.size {
      (totals[i], sums[i]) = (plus(totals[i], sums_of(sums[i])), zeros)
    }
  }
}

inline fn add_row(
  method: Method,
  weights: Row,
  count: Size,
  columns: [Row],
  tile_size: Size,
  edit partials: [Row],
) {
  for tile in 0..partials.size / count {
    values = columns[tile * tile_size]
    edit sums = partials[tile * count..][..count]
    for filter in 0..count {
      sums[filter] = add_products(method, values, [weights[filter]; lanes], sums[filter])
    }
  }
}

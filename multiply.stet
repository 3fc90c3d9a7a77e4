// The inner loop of a convolution, which works out many dot products side by side. `plain_dot` says
// what each of them is, and `multiply` is the fast way to get the same bits.
import half { F16, F16Pair }
import ./bundles { Bundles, capacity }
import ./matrix { peak_of, widen }
import ./pairs { Method, Row, add_products, is_safe, lanes, plus, sums_of, zeros }

// The number of products that are added up in half precision, before their sum is moved to a total
// in single precision. A shorter interval drifts less.
pub type Interval = Int where it >= 1

// The dot product of one filter's weights with one lane of `columns`.
spec fn plain_dot(
  block: [F16],
  filter: Size,
  columns: [Row],
  lane: Size,
  interval: Interval,
) -> F32 {
  zero = F16Pair.from_bits(0)
  var total = F32(0), partial = zero, pending = 0
  for i, row in columns {
    value = F16Pair.both(F16.from_f32(row[lane]))
    partial = value.mul_add(F16Pair.both(block[i * lanes + filter]), partial)
    pending += 1
    if pending == interval or i == columns.size - 1 {
      total += partial.first().to_f32()
      (partial, pending) = (zero, 0)
    }
  }

  total
}

// Whether the columns hold halves, and each row's method can take its products.
spec fn methods_apply(
  block: [F16],
  columns: [Row],
  methods: [Method?],
  interval: Interval,
) -> Bool {
  is_general = methods.all(method => method == some(:general))
  every i, row in columns {
    every value in row {
      product = value.abs() * peak_of(block.chunk(i % methods.size, lanes)).to_f32()
      F16.from_f32(value).to_f32().bits() == value.bits()
        and (is_general or is_safe(product, min(interval, methods.size)))
        and match methods[i % methods.size] {
          none => product == 0.0
          some(:quick) => product < 1.0
          else => true
        }
    }
  }
}

// What `multiply` works in. It's kept between calls, as it takes a while to clear.
pub type Sums { bundles: Bundles, partials: [Row; capacity], totals: [Row; capacity] }

pub fn Sums.new() -> Sums {
  Sums { bundles: Bundles.new(), partials: [zeros; capacity], totals: [zeros; capacity] }
}

// Multiplies some tiles of columns by a block's first `filters` filters. `totals` has a row for
// each tile and filter, in that order, and `wanted` has a bit for each of its lanes. A total that
// isn't wanted may be minus infinity instead. `methods` has one for each row of a tile, or none if
// that row is all zeros.
pub simd fn multiply(
  block: [F16],
  filters: Size,
  columns: [Row],
  methods: [Method?],
  interval: Interval,
  wanted: [u16],
  edit sums: Sums,
  edit totals: [Row],
) {
  require 1 <= filters <= lanes, block.size == methods.size * lanes, wanted.size == totals.size
  require totals.size <= capacity, columns.size * filters == totals.size * methods.size
  require totals.size % filters == 0

  tested claim if methods_apply(block, columns, methods, interval) {
    every i, row in totals {
      every lane in 0..lanes {
        tile = columns.chunk(i / filters, methods.size)
        row[lane].bits() == plain_dot(block, i % filters, tile, lane, interval).bits()
          or (row[lane] == -F32.infinity() and (wanted[i] >> lane) & 1 == 0)
      }
    }
  }

  sums.bundles.pack(wanted, filters, methods.size)
  count = sums.bundles.count
  for i in 0..count { (sums.partials[i], sums.totals[i]) = (zeros, zeros) }
  for start in 0..methods.size by interval {
    for at in start..start + min(interval, methods.size - start) {
      weights = widen(block.chunk(at, lanes))
      match methods[at] {
        none => {}
        some(:quick) => add_row(:quick, weights, columns[at..], sums.bundles, edit sums.partials)
        some(:careful) =>
          add_row(:careful, weights, columns[at..], sums.bundles, edit sums.partials)
        some(:general) =>
          add_row(:general, weights, columns[at..], sums.bundles, edit sums.partials)
      }
    }

    for i in 0..count {
      sums.totals[i] = plus(sums.totals[i], sums_of(sums.partials[i]))
      sums.partials[i] = zeros
    }
  }

  sums.bundles.unpack(sums.totals, edit totals)
}

inline fn add_row(
  method: Method,
  weights: Row,
  columns: [Row],
  bundles: Bundles,
  edit partials: [Row; capacity],
) {
  for i in 0..bundles.whole {
    weight = weights[bundles.filters[i][0] % lanes]
    partials[i] = add_products(method, columns[bundles.starts[i]], [weight; lanes], partials[i])
  }

  for i in bundles.whole..bundles.count {
    values = pick(columns[bundles.starts[i]], bundles.places[i])
    partials[i] = add_products(method, values, pick(weights, bundles.filters[i]), partials[i])
  }
}

inline fn pick(row: Row, indexes: [u32; lanes]) -> Row {
  var picked = zeros
  for lane in 0..lanes { picked[lane] = row[Int(indexes[lane] % lanes)] }
  picked
}

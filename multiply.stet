// The inner loop of a convolution, which works out many dot products side by side. `plain_dot` says
// what each of them is, and `multiply` is the fast way to get the same bits.
import half { F16, F16Pair }
import ./bundles { Bundles, capacity }
import ./matrix { peak_of, widen }
import ./pairs { Method, Row, add_products, is_safe, lanes, plus, sums_of, zeros }

// The number of products that are added up in half precision, before their sum is moved to a total
// in single precision. A shorter interval drifts less.
pub type Interval = Int where it >= 1

// The dot product of one filter's weights with one lane of `columns`.
spec fn plain_dot(
  block: [F16],
  filter: Size,
  columns: [Row],
  lane: Size,
  interval: Interval,
) -> F32 {
  require filter < lanes, lane < lanes, block.size == columns.size * lanes

  zero = F16Pair.from_bits(0)
  var total = F32(0), partial = zero, pending = 0
  for i, row in columns {
    value = F16Pair.both(F16.from_f32(row[lane]))
    partial = value.mul_add(F16Pair.both(block[i * lanes + filter]), partial)
    pending += 1
    if pending == interval or i == columns.size - 1 {
      total += partial.first().to_f32()
      (partial, pending) = (zero, 0)
    }
  }

  total
}

// Whether the columns hold halves, and each row's method can take its products.
spec fn methods_apply(
  block: [F16],
  columns: [Row],
  methods: [Method?],
  interval: Interval,
) -> Bool {
  is_general = methods.all(method => method == some(:general))
  every i, row in columns {
    every value in row {
      product = value.abs() * peak_of(block.chunk(i % methods.size, lanes)).to_f32()
      F16.from_f32(value).to_f32().bits() == value.bits()
        and (is_general or is_safe(product, min(interval, methods.size)))
        and match methods[i % methods.size] {
          none => product == 0.0
          some(:quick) => product < 1.0
          else => true
        }
    }
  }
}

// Taking this many rows at a time saves loads and stores. With more, too few sums are under way.
const stretch = 2

// What `multiply` works in. It's kept between calls, as it takes a while to clear.
pub type Sums { bundles: Bundles, partials: [Row; capacity], totals: [Row; capacity] }

pub fn Sums.new() -> Sums {
  Sums { bundles: Bundles.new(), partials: [zeros; capacity], totals: [zeros; capacity] }
}

// Multiplies some tiles of columns by a block's first `filters` filters. `totals` has a row for
// each tile and filter, in that order, and `wanted` has a bit for each of its lanes. A total that
// isn't wanted may be minus infinity instead. `methods` has one for each row of a tile, or none if
// that row is all zeros.
pub simd fn multiply(
  block: [F16],
  filters: Size,
  columns: [Row],
  methods: [Method?],
  interval: Interval,
  wanted: [u16],
  edit sums: Sums,
  edit totals: [F32],
) {
  require 1 <= filters <= lanes,
    block.size == methods.size * lanes,
    totals.size == wanted.size * lanes
  require wanted.size <= capacity, columns.size * filters == wanted.size * methods.size
  require wanted.size % filters == 0

  tested claim if methods_apply(block, columns, methods, interval) {
    every i, bits in wanted {
      every lane in 0..lanes {
        tile = columns.chunk(i / filters, methods.size)
        totals[i * lanes + lane].bits()
            == plain_dot(block, i % filters, tile, lane, interval).bits()
          or (totals[i * lanes + lane] == -F32.infinity() and (bits >> lane) & 1 == 0)
      }
    }
  }

  sums.bundles.pack(wanted, filters, methods.size)
  count = sums.bundles.count
  for i in 0..count { (sums.partials[i], sums.totals[i]) = (zeros, zeros) }
  for start in 0..methods.size by interval {
    var at = start, end = start + min(interval, methods.size - start)
    while at < end {
      (weights, values) = (block[at * lanes..], columns[at..])
      if at + stretch <= end and methods[at..][..stretch].all(method => method == some(:quick)) {
        sums.add<stretch>(:quick, weights, values)
        at += stretch
      } else {
        match methods[at] {
          none => {}
          some(:quick) => sums.add<1>(:quick, weights, values)
          some(:careful) => sums.add<1>(:careful, weights, values)
          some(:general) => sums.add<1>(:general, weights, values)
        }

        at += 1
      }
    }

    for i in 0..count {
      sums.totals[i] = plus(sums.totals[i], sums_of(sums.partials[i]))
      sums.partials[i] = zeros
    }
  }

  sums.bundles.unpack(sums.totals, edit totals)
}

// Adds the products of the first `n` rows of the block, and of each tile, to every bundle.
inline fn Sums.add<n>(edit self, method: Method, block: [F16], columns: [Row]) {
  var weights = [zeros; n]
  for at in 0..n { weights[at] = widen(block.chunk(at, lanes)) }
  for i in 0..@bundles.whole {
    (rows, filter) = (columns[@bundles.starts[i]..][..n], @bundles.filters[i][0] % lanes)
    var partial = copy @partials[i]
    for at in 0..n {
      partial = add_products(method, rows[at], [weights[at][filter]; lanes], partial)
    }

    @partials[i] = partial
  }

  for i in @bundles.whole..@bundles.count {
    (rows, pixels, filters) =
      (columns[@bundles.starts[i]..][..n], @bundles.places[i], @bundles.filters[i])
    var partial = copy @partials[i]
    for at in 0..n {
      partial = add_products(method, pick(rows[at], pixels), pick(weights[at], filters), partial)
    }

    @partials[i] = partial
  }
}

inline fn pick(row: Row, indexes: [u32; lanes]) -> Row {
  var picked = zeros
  for lane in 0..lanes { picked[lane] = row[Int(indexes[lane] % lanes)] }
  picked
}

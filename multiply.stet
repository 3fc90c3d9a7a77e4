// The inner loop of a convolution, which works out many dot products side by side. `dot_or_nan`
// says what each of them is, and `multiply` is the fast way to get the same bits.
part proofs/multiply

import half { F16 }
import ./arithmetic { arithmetic_holds }
import ./bundles { Bundles, capacity, has_lane, is_row_of }
import ./dots { Dot, after, applies, is_marked, max_dot_size }
import ./matrix { widen }
import ./pairs {
  Method, Row, add_products, add_product, factors_commute, lanes, mark_overflows, plus, sum_of,
  sums_of, zeros,
}
import ./plain { dot_or_nan }

// The number of products that are added up in half precision, before their sum is moved to a total
// in single precision. A shorter interval drifts less.
pub type Interval = Int where it >= 1

// One filter's weights in a block.
pub spec fn filter_in(block: [F16], filter: Int) -> [F32] {
  opaque

  require 0 <= filter < lanes

  claim result.size == block.size / lanes
  claim every at in 0..result.size { identical(result[at], block[at * lanes + filter].to_f32()) }

  range_list(0, block.size / lanes).map(at => block[at * lanes + filter].to_f32())
}

// One lane of the tile that has `size` rows of the columns, from `start` on.
pub spec fn lane_in(columns: [Row], start: Int, size: Int, lane: Int) -> [F32] {
  opaque

  require 0 <= lane < lanes, start >= 0, size >= 0, start + size <= columns.size

  claim result.size == size
  claim every at in 0..size { identical(result[at], columns[start + at][lane]) }

  range_list(0, size).map(at => columns[start + at][lane])
}

// A row only has a method of its own where no sum can overflow.
pub inline fn row_method(chosen: Method?, is_safe: Bool) -> Method? {
  if is_safe { chosen } else { :general }
}

// Whether each row's method can take all of that row's products.
pub spec fn methods_apply(
  block: [F16],
  filters: Int,
  columns: [Row],
  tiles: Int,
  methods: [Method?],
  interval: Int,
  is_safe: Bool,
) -> Bool {
  opaque

  size = methods.size
  block.size == size * lanes
    and size <= max_dot_size
    and filters <= lanes
    and columns.size == tiles * size
    and every tile in 0..tiles {
      every at, method in methods {
        every filter in 0..filters {
          every lane in 0..lanes {
            weight = filter_in(block, filter)[at]
            applies(
              row_method(method, is_safe),
              weight,
              lane_in(columns, tile * size, size, lane)[at],
              max(1, min(interval, size)),
              is_safe,
            )
          }
        }
      }
    }
}

// Taking this many rows at a time saves loads and stores. With more, too few sums are under way.
const stretch = 2

// What `multiply` works in. It's kept between calls, as it takes a while to clear.
pub type Sums { bundles: Bundles, partials: [Row; capacity], totals: [Row; capacity] }

pub fn Sums.new() -> Sums {
  Sums { bundles: Bundles.new(), partials: [zeros; capacity], totals: [zeros; capacity] }
}

// Multiplies some tiles of columns by a block's first `filters` filters. `totals` has a row for
// each tile and filter, in that order, and `wanted` has a bit for each of its lanes. A total that
// isn't wanted may be minus infinity instead. `methods` has one for each row of a tile, or none if
// that row is all zeros. They're only used if `is_safe` says that no sum can overflow.
pub simd fn multiply(
  block: [F16],
  filters: Size,
  columns: [Row],
  methods: [Method?],
  is_safe: Bool,
  interval: Interval,
  wanted: [u16],
  edit sums: Sums,
  edit totals: [F32],
) {
  require 1 <= filters <= lanes,
    block.size == methods.size * lanes,
    totals.size == wanted.size * lanes
  require wanted.size <= capacity, columns.size * filters == wanted.size * methods.size
  require wanted.size % filters == 0

  spec tiles = wanted.size / filters
  proved require tiles >= 1
  proved require if arithmetic_holds() {
    methods_apply(block, filters, columns, tiles, methods, interval, is_safe)
  }

  claim never panics

  // The paired loop has the plain loop's bits.
  claim if arithmetic_holds() {
    every tile in 0..tiles {
      every filter in 0..filters {
        every lane in 0..lanes {
          (row, size) = (tile * filters + filter, methods.size)
          total = totals[row * lanes + lane]
          identical(
            total,
            dot_or_nan(
              filter_in(block, filter),
              lane_in(columns, tile * size, size, lane),
              interval,
            ),
          ) or (total == -F32.infinity() and not has_lane(wanted[row], lane))
        }
      }
    }
  }

  sums.bundles.pack(wanted, filters, methods.size)
  count = sums.bundles.count
  spec work = Work {
    block,
    filters,
    columns,
    tiles,
    methods,
    is_safe,
    interval,
    bundles: sums.bundles,
  }

  proof work.is_in_bounds()

  for i in 0..count { (sums.partials[i], sums.totals[i]) = (zeros, zeros) }
  spec var done = 0
  for start in 0..methods.size by interval {
    invariant done == start and sums.bundles == work.bundles

    // Each lane has the plain loop's total so far, and is about to begin an interval.
    invariant work.has_totals(sums.totals, start) and are_zeros(sums.partials, count)

    proof work.begins_interval(sums.partials, start)
    var at = start, end = start + min(interval, methods.size - start)
    while at < end {
      // Each lane has the plain loop's partial sum.
      invariant start <= at <= end and work.has_partials(sums.partials, start, at - start)

      (weights, values) = (block[at * lanes..], columns[at..])
      spec earlier = sums.partials
      if is_safe
          and at + stretch <= end
          and methods[at..][..stretch].all(method => method == some(:quick)) {
        sums.add<stretch>(:quick, weights, values)
        proof work.adds(earlier, sums.partials, start, at, stretch)
        at += stretch
      } else {
        match row_method(methods[at], is_safe) {
          none => {}
          some(:quick) => sums.add<1>(:quick, weights, values)
          some(:careful) => sums.add<1>(:careful, weights, values)
          some(:general) => sums.add<1>(:general, weights, values)
        }

        proof work.adds(earlier, sums.partials, start, at, 1)
        at += 1
      }
    }

    spec before = sums
    sums.move_to_totals()
    proof work.ends_interval(before.totals, before.partials, sums.totals, start)
    spec done += interval
  }

  // This has to come before unpacking, which uses minus infinity for the totals that aren't wanted.
  spec unmarked = sums.totals
  if not is_safe { mark_overflows(edit sums.totals[..count]) }
  proof work.marks(unmarked, sums.totals, done)
  sums.bundles.unpack(sums.totals, edit totals)
  prove every tile in 0..tiles {
    every filter in 0..filters {
      every lane in 0..lanes {
        if arithmetic_holds() { work.is_right(totals, wanted, tile, filter, lane) }
      }
    }
  } by {
    work.ends(sums.totals, totals, wanted, tile, filter, lane)
  }
}

inline fn Sums.move_to_totals(edit self) {
  claim @bundles == old @bundles and are_zeros(@partials, @bundles.count)
  claim every i in 0..@bundles.count {
    every lane in 0..lanes {
      identical(@totals[i][lane], (old @totals)[i][lane] + sum_of((old @partials)[i][lane]))
    }
  }

  for i in 0..@bundles.count {
    @totals[i] = plus(@totals[i], sums_of(@partials[i]))
    @partials[i] = zeros
  }
}

// Adds the products of the first `n` rows of the block, and of each tile, to every bundle.
inline fn Sums.add<n>(edit self, method: Method, block: [F16], columns: [Row]) {
  proved require n <= stretch, block.size >= n * lanes, are_in_bounds(@bundles, columns.size - n)

  claim @bundles == old @bundles and identical(@totals, old @totals)
  claim is_added(@bundles, method, block, columns, n, old @partials, @partials, @bundles.count)

  var weights = [zeros; n]
  for at in 0..n {
    invariant every row in 0..at {
      every lane in 0..lanes {
        identical(weights[row][lane], block[row * lanes + lane].to_f32())
      }
    }

    weights[at] = widen(block.chunk(at, lanes))
  }

  for i in 0..@bundles.whole {
    invariant is_added(@bundles, method, block, columns, n, old @partials, @partials, i)

    (rows, filter) = (columns[@bundles.starts[i]..][..n], @bundles.filters[i][0] % lanes)
    var partial = copy @partials[i]
    for at in 0..n {
      spec before = partial
      partial = add_products(method, rows[at], [weights[at][filter]; lanes], partial)
      proof adds_a_row(@bundles, i, method, block, columns, at, @partials[i], before, partial)
    }

    @partials[i] = partial
  }

  for i in @bundles.whole..@bundles.count {
    invariant is_added(@bundles, method, block, columns, n, old @partials, @partials, i)

    (rows, pixels, filters) =
      (columns[@bundles.starts[i]..][..n], @bundles.targets[i], @bundles.filters[i])
    var partial = copy @partials[i]
    for at in 0..n {
      invariant is_added_to(@bundles, i, method, block, columns, at, @partials[i], partial)

      partial = add_products(method, pick(rows[at], pixels), pick(weights[at], filters), partial)
    }

    @partials[i] = partial
  }
}

inline fn pick(row: Row, indexes: [u32; lanes]) -> Row {
  claim every lane in 0..lanes { identical(result[lane], row[Int(indexes[lane] % lanes)]) }

  var picked = zeros
  for lane in 0..lanes { picked[lane] = row[Int(indexes[lane] % lanes)] }
  picked
}

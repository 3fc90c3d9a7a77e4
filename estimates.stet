// Finds the totals of a convolution that can't affect its output, because they're sure to be zeroed
// by ReLU or to lose in max pooling. A dot product in single precision costs a ninth as much as an
// exact one, and there's a bound on how far apart they can be.
//
// Each half-precision step is off by at most 2^-11 of its sum, plus 2^-25 if that's subnormal. So a
// product adds 2^-11 of its size to the bound for each step that's left in its interval. By
// Cauchy-Schwarz, all those come to at most a filter's `spread` times a patch's length.
part proofs/estimates

import half { F16 }
import masks
import ./arithmetic { arithmetic_holds }
import ./bound {
  bound_is_right, can_bound, estimate_of, high_of, low_of, margin_of, squares_of,
  weighted_squares_of,
}
import ./bundles { has_lane }
import ./dots { max_dot_size, never_overflows }
import ./finish { Finish }
import ./matrix { peak_of, widen }
import ./multiply { filter_in, lane_in }
import ./pairs { Row, lanes, zeros }
import ./plain { dot_or_nan }

// Whether estimates can rule anything out, given that no sum overflows. Beyond these sizes the
// bound would need more slack.
pub fn can_estimate(finish: Finish, patch_size: Size, interval: Size, biases: [F16]) -> Bool {
  claim if result {
    (finish.has_relu or finish.has_pooling) and patch_size <= 16_384 and interval <= 64
  }

  claim if result and arithmetic_holds() {
    every bias in biases { bias.to_f32().is_finite() }
  }

  (finish.has_relu or finish.has_pooling)
    and patch_size <= 16_384
    and interval <= 64
    and peak_of(biases).to_f32().is_finite()
}

const step_error: F32 = 1.0 / 2048.0
const single_error: F32 = 1.0 / 16_777_216.0

// Errors compound by up to 3.2% in 64 steps. The rest covers the rounding of the bound itself.
const slack: F32 = 1.04

// The length of each filter in a block, with each weight multiplied by its share of the error.
pub simd fn spreads_of(block: [F16], interval: Size) -> Row {
  require interval >= 1
  proved require interval <= max_dot_size

  claim every lane in 0..lanes {
    identical(
      result[lane],
      weighted_squares_of(filter_in(block, lane), interval, block.size / lanes).sqrt(),
    )
  }

  // Both the estimate and the total are summed in single precision, which adds a little.
  size = block.size / lanes
  var squares = zeros, steps_left = interval
  for at in 0..size {
    invariant steps_left == interval - at % interval
    invariant every lane in 0..lanes {
      identical(squares[lane], weighted_squares_of(filter_in(block, lane), interval, at))
    }

    share = slack * (F32(steps_left) * step_error + F32(2 * size) * single_error)
    var errors = widen(block.chunk(at, lanes))
    for lane in 0..lanes { errors[lane] *= share }
    squares = plus_squares(squares, errors)
    steps_left = if steps_left == 1 { interval } else { steps_left - 1 }
  }

  roots(squares)
}

inline fn plus_squares(sums: Row, row: Row) -> Row {
  claim every lane in 0..lanes {
    identical(result[lane], row[lane].mul_add(row[lane], sums[lane]))
  }

  var next = zeros
  for lane in 0..lanes { next[lane] = row[lane].mul_add(row[lane], sums[lane]) }
  next
}

inline fn roots(squares: Row) -> Row {
  claim every lane in 0..lanes { identical(result[lane], squares[lane].sqrt()) }

  var row = zeros
  for lane in 0..lanes { row[lane] = squares[lane].sqrt() }
  row
}

// The totals that `rule_out` chooses among: those of each filter, for each lane of each tile.
pub spec data Contest {
  finish: Finish,
  block: List<F16>,
  spreads: Row,
  biases: List<F16>,
  columns: List<Row>,
  tiles: Int,
}
  where 1 <= biases.size <= lanes
    and block.size >= lanes
    and block.size % lanes == 0
    and block.size <= 1 << 48
    and tiles >= 0
    and columns.size == tiles * (block.size / lanes)

// Whether each contender that was wanted before still is.
pub spec fn keeps_contenders(contest: Contest, before: [u16], wanted: [u16]) -> Bool {
  opaque

  filters = contest.biases.size
  before.size == contest.tiles * filters
    and wanted.size == before.size
    and every row, bits in before {
      every lane in 0..lanes {
        if has_lane(bits, lane) and contest.is_contender(row / filters, row % filters, lane) {
          has_lane(wanted[row], lane)
        }
      }
    }
}

// This many filters' sums for two tiles fit in the processor's registers.
const group = 8

// This many rows of weights are widened before any is used, so that the sums don't wait for them.
// They're in a flat array, as the compiler would unroll the loops over an array of rows.
const ahead = 32

// Clears the bits in `wanted` of the totals that can't matter. It has a bit for each pixel, of each
// filter, of each tile of the columns.
pub simd fn rule_out(
  finish: Finish,
  block: [F16],
  spreads: Row,
  biases: [F16],
  columns: [Row],
  edit wanted: [u16],
) {
  require 1 <= biases.size <= lanes, block.size >= lanes

  spec tile_count = (old wanted).size / biases.size
  proved require block.size % lanes == 0, wanted.size % biases.size == 0
  proved require columns.size == wanted.size / biases.size * (block.size / lanes)

  claim never panics
  claim keeps_contenders(
    Contest { finish, block, spreads, biases, columns, tiles: tile_count },
    old wanted,
    wanted,
  )

  (size, filters, tiles) = (block.size / lanes, biases.size, wanted.size / biases.size)
  spec contest = Contest { finish, block, spreads, biases, columns, tiles }

  var weights = [F32(0); ahead * group]
  for tile in 0..tiles by 2 {
    // Bits are only ever cleared, and never a contender's.
    invariant keeps_contenders(contest, old wanted, wanted)

    // With pooling, this is the tile below. Without it, an odd tile is paired with itself.
    other = min(tile + 1, tiles - 1)
    (first, second) = (columns.chunk(tile, size), columns.chunk(other, size))

    var lengths = [zeros; 2]
    for start in 0..filters by group {
      invariant start == 0 or (are_lengths(first, lengths[0]) and are_lengths(second, lengths[1]))

      var sums = [[zeros; group]; 2], squares = [zeros; 2]
      estimate_group(block, start, first, second, edit weights, edit sums, edit squares)
      if start == 0 { lengths = [roots(squares[0]), roots(squares[1])] }
      for i in 0..group {
        filter = start + i
        if filter < filters {
          floor = if finish.has_relu { -biases[filter].to_f32() } else { -F32.infinity() }
          estimates = [sums[0][i], sums[1][i]]
          bits = contenders(estimates, lengths, spreads[filter], size, floor, finish.has_pooling)
          proof contest.has_bits(tile, filter, first, second, estimates, lengths, bits)

          spec before = wanted
          wanted[tile * filters + filter] &= bits.0

          // Each tile of the pair loses only the bits that its own estimates rule out.
          proof contest.keeps(old wanted, before, wanted, tile, filter, bits.0)

          spec between = wanted
          wanted[other * filters + filter] &= bits.1
          proof contest.keeps(old wanted, between, wanted, other, filter, bits.1)
        }
      }
    }
  }
}

// Works out two tiles' estimates, for the group of filters from `start` on. The first group adds up
// each patch's squares too.
inline fn estimate_group(
  block: [F16],
  start: Size,
  first: [Row],
  second: [Row],
  edit weights: [F32; ahead * group],
  edit sums: [[Row; group]; 2],
  edit squares: [Row; 2],
) {
  proved require start + group <= lanes, block.size == first.size * lanes, second.size == first.size
  proved require identical(sums, [[zeros; group]; 2]), identical(squares, [zeros; 2])

  claim are_estimates(block, start, first, first.size, sums[0])
    and are_estimates(block, start, second, first.size, sums[1])
  claim start > 0
    or (are_squares(first, first.size, squares[0]) and are_squares(second, first.size, squares[1]))

  size = first.size
  for from in 0..size by ahead {
    invariant start > 0
      or (are_squares(first, from, squares[0]) and are_squares(second, from, squares[1]))

    count = min(ahead, size - from)
    (firsts, seconds) = (first[from..][..count], second[from..][..count])
    for at in 0..count {
      invariant are_widened(block, start, from, at, weights)

      halves = block[(from + at) * lanes + start..][..group]
      for i in 0..group { weights[at * group + i] = halves[i].to_f32() }
    }

    if start == 0 {
      for at in 0..count {
        invariant are_estimates(block, start, first, from + at, sums[0])
          and are_estimates(block, start, second, from + at, sums[1])
        invariant are_squares(first, from + at, squares[0])
          and are_squares(second, from + at, squares[1])

        spec before = sums
        add_row(weights[at * group..][..group], firsts[at], seconds[at], edit sums)
        proof adds_a_row(block, start, first, from, at, weights, before[0], sums[0])
        squares = [plus_squares(squares[0], firsts[at]), plus_squares(squares[1], seconds[at])]
      }
    } else {
      for at in 0..count {
        invariant are_estimates(block, start, first, from + at, sums[0])
          and are_estimates(block, start, second, from + at, sums[1])

        spec before = sums
        add_row(weights[at * group..][..group], firsts[at], seconds[at], edit sums)
        proof adds_a_row(block, start, first, from, at, weights, before[0], sums[0])
      }
    }
  }
}

// For each of two tiles, a bit for each total that might reach `floor`, and win its window.
inline fn contenders(
  estimates: [Row; 2],
  lengths: [Row; 2],
  spread: F32,
  size: Size,
  floor: F32,
  has_pooling: Bool,
) -> (u16, u16) {
  claim has_contenders(result, estimates, lengths, spread, size, floor, has_pooling)

  (above, below) = (
    range_of(estimates[0], lengths[0], spread, size),
    range_of(estimates[1], lengths[1], spread, size),
  )
  var bar = [floor; lanes]
  if has_pooling {
    var low = zeros
    for lane in 0..lanes {
      low[lane] = larger(larger(above.lows[lane], below.lows[lane]), floor)
    }

    for lane in 0..lanes { bar[lane] = larger(low[lane], low[lane ^ 1]) }
  }

  prove every lane in 0..lanes {
    left = lane - lane % 2
    rivals = [above.lows[left], below.lows[left], above.lows[left + 1], below.lows[left + 1]]
    identical(bar[lane], floor)
      or (has_pooling and any k in 0..4 { identical(bar[lane], rivals[k]) })
  } by {
    cases lane
  }

  (reaching(above.highs, bar), reaching(below.highs, bar))
}

// The least and the most that each lane's total can be.
data Ranges { lows: Row, highs: Row }

inline fn range_of(estimates: Row, lengths: Row, spread: F32, size: Size) -> Ranges {
  claim every lane in 0..lanes {
    margin = margin_of(spread, lengths[lane], size)
    identical(result.lows[lane], estimates[lane] - margin)
      and identical(result.highs[lane], estimates[lane] + margin)
  }

  var lows = zeros, highs = zeros
  for lane in 0..lanes {
    error = spread.mul_add(lengths[lane], F32(size) * single_error)
    (lows[lane], highs[lane]) = (estimates[lane] - error, estimates[lane] + error)
  }

  Ranges { lows, highs }
}

inline fn reaching(highs: Row, bar: Row) -> u16 {
  claim every lane in 0..lanes { has_lane(result, lane) == (highs[lane] >= bar[lane]) }

  masks.bitmask_x16(lane => highs[lane] >= bar[lane])
}

inline fn add_row(weights: [F32], first: Row, second: Row, edit sums: [[Row; group]; 2]) {
  require weights.size == group

  claim every i in 0..group {
    every lane in 0..lanes {
      identical(sums[0][i][lane], first[lane].mul_add(weights[i], (old sums)[0][i][lane]))
        and identical(sums[1][i][lane], second[lane].mul_add(weights[i], (old sums)[1][i][lane]))
    }
  }

  for i in 0..group {
    for lane in 0..lanes {
      sums[0][i][lane] = first[lane].mul_add(weights[i], sums[0][i][lane])
      sums[1][i][lane] = second[lane].mul_add(weights[i], sums[1][i][lane])
    }
  }
}

// This is faster than `max`, as it needn't pass a NaN on.
inline fn larger(a: F32, b: F32) -> F32 {
  if a > b { a } else { b }
}

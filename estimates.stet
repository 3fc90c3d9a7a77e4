// Finds the totals of a convolution that can't affect its output, because they're sure to be zeroed
// by ReLU or to lose in max pooling. A dot product in single precision costs a ninth as much as an
// exact one, and there's a bound on how far apart they can be.
//
// Each half-precision step is off by at most 2^-11 of its sum, plus 2^-25 if that's subnormal. So a
// product adds 2^-11 of its size to the bound for each step that's left in its interval. By
// Cauchy-Schwarz, all those come to at most a filter's `spread` times a patch's length.
import half { F16 }
import masks
import ./finish { Finish }
import ./matrix { peak_of, widen }
import ./pairs { Row, lanes, zeros }

// Whether estimates can rule anything out, given that no sum overflows. Beyond these sizes the
// bound would need more slack.
pub fn can_estimate(finish: Finish, patch_size: Size, interval: Size, biases: [F16]) -> Bool {
  (finish.has_relu or finish.has_pooling)
    and patch_size <= 16_384
    and interval <= 64
    and peak_of(biases).to_f32().is_finite()
}

const step_error: F32 = 1.0 / 2048.0
const single_error: F32 = 1.0 / 16_777_216.0

// Errors compound by up to 3.2% in 64 steps. The rest covers the rounding of the bound itself.
const slack: F32 = 1.04

// The length of each filter in a block, with each weight multiplied by its share of the error.
pub simd fn spreads_of(block: [F16], interval: Size) -> Row {
  require interval >= 1

  // Both the estimate and the total are summed in single precision, which adds a little.
  size = block.size / lanes
  var squares = zeros, steps_left = interval
  for at in 0..size {
    share = slack * (F32(steps_left) * step_error + F32(2 * size) * single_error)
    var errors = widen(block.chunk(at, lanes))
    for lane in 0..lanes { errors[lane] *= share }
    squares = plus_squares(squares, errors)
    steps_left = if steps_left == 1 { interval } else { steps_left - 1 }
  }

  roots(squares)
}

inline fn plus_squares(sums: Row, row: Row) -> Row {
  var next = zeros
  for lane in 0..lanes { next[lane] = row[lane].mul_add(row[lane], sums[lane]) }
  next
}

inline fn roots(squares: Row) -> Row {
  var row = zeros
  for lane in 0..lanes { row[lane] = squares[lane].sqrt() }
  row
}

// This many filters' sums for two tiles fit in the processor's registers.
const group = 8

// This many rows of weights are widened before any is used, so that the sums don't wait for them.
// They're in a flat array, as the compiler would unroll the loops over an array of rows.
const ahead = 32

// Clears the bits in `wanted` of the totals that can't matter. It has a bit for each pixel, of each
// filter, of each tile of the columns.
pub simd fn rule_out(
  finish: Finish,
  block: [F16],
  spreads: Row,
  biases: [F16],
  columns: [Row],
  edit wanted: [u16],
) {
  require 1 <= biases.size <= lanes, block.size >= lanes

  (size, filters, tiles) = (block.size / lanes, biases.size, wanted.size / biases.size)
  var weights = [F32(0); ahead * group]
  for tile in 0..tiles by 2 {
    // With pooling, this is the tile below. Without it, an odd tile is paired with itself.
    other = min(tile + 1, tiles - 1)
    (first, second) = (columns.chunk(tile, size), columns.chunk(other, size))
    var lengths = [zeros; 2]
    for start in 0..filters by group {
      var sums = [[zeros; group]; 2], squares = [zeros; 2]
      for from in 0..size by ahead {
        count = min(ahead, size - from)
        (firsts, seconds) = (first[from..][..count], second[from..][..count])
        for at in 0..count {
          halves = block[(from + at) * lanes + start..][..group]
          for i in 0..group { weights[at * group + i] = halves[i].to_f32() }
        }

        if start == 0 {
          for at in 0..count {
            add_row(weights[at * group..][..group], firsts[at], seconds[at], edit sums)
            squares = [plus_squares(squares[0], firsts[at]), plus_squares(squares[1], seconds[at])]
          }
        } else {
          for at in 0..count {
            add_row(weights[at * group..][..group], firsts[at], seconds[at], edit sums)
          }
        }
      }

      if start == 0 { lengths = [roots(squares[0]), roots(squares[1])] }
      for i in 0..group {
        filter = start + i
        if filter < filters {
          floor = if finish.has_relu { -biases[filter].to_f32() } else { -F32.infinity() }
          estimates = [sums[0][i], sums[1][i]]
          bits = contenders(estimates, lengths, spreads[filter], size, floor, finish.has_pooling)
          wanted[tile * filters + filter] &= bits.0
          wanted[other * filters + filter] &= bits.1
        }
      }
    }
  }
}

// For each of two tiles, a bit for each total that might reach `floor`, and win its window.
inline fn contenders(
  estimates: [Row; 2],
  lengths: [Row; 2],
  spread: F32,
  size: Size,
  floor: F32,
  has_pooling: Bool,
) -> (u16, u16) {
  var highs = [zeros; 2], lows = [zeros; 2]
  for tile in 0..2 {
    for lane in 0..lanes {
      error = spread.mul_add(lengths[tile][lane], F32(size) * single_error)
      highs[tile][lane] = estimates[tile][lane] + error
      lows[tile][lane] = estimates[tile][lane] - error
    }
  }

  var bar = [floor; lanes]
  if has_pooling {
    var low = zeros
    for lane in 0..lanes {
      low[lane] = larger(larger(lows[0][lane], lows[1][lane]), floor)
    }

    for lane in 0..lanes { bar[lane] = larger(low[lane], low[lane ^ 1]) }
  }

  (
    masks.bitmask_x16(lane => highs[0][lane] >= bar[lane]),
    masks.bitmask_x16(lane => highs[1][lane] >= bar[lane]),
  )
}

inline fn add_row(weights: [F32], first: Row, second: Row, edit sums: [[Row; group]; 2]) {
  require weights.size == group

  for i in 0..group {
    for lane in 0..lanes {
      sums[0][i][lane] = first[lane].mul_add(weights[i], sums[0][i][lane])
      sums[1][i][lane] = second[lane].mul_add(weights[i], sums[1][i][lane])
    }
  }
}

// This is faster than `max`, as it needn't pass a NaN on.
inline fn larger(a: F32, b: F32) -> F32 {
  if a > b { a } else { b }
}

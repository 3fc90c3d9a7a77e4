// Unrolls an image's patches into columns (im2col), so that a convolution becomes a matrix product.
// Only a few tiles of `lanes` patches are unrolled at a time, so that doesn't grow with the image.
import half { F16, F16Pair }
import ./matrix { widen }
import ./pairs { Row, lanes, zeros }
import ./shapes { Extent, Shape, Window }

// Up to `lanes` pixels of a convolution's output, which is `width` wide. They begin at `row` and
// `column`, and go on to the right, and then from the start of the row that's `step` rows down.
pub data Tile { row: u16, column: u16, count: Size, width: Extent, step: Extent = 1 }
  where 1 <= count <= lanes and column < width

// The number of values in a patch, which covers every channel.
pub fn patch_size(shape: Shape, window: Window) -> Size { shape.channels * window.area() }

// Writes each pixel's patch to a lane of `columns`, and zeros to any lanes that are left. A patch
// is stored channel by channel and row by row, as a filter's weights are. Its halves are widened
// here, since every filter is going to read them.
pub simd fn unroll(image: [F16], shape: Shape, window: Window, tile: Tile, edit columns: [Row]) {
  require image.size == shape.size(), columns.size == patch_size(shape, window)

  claim never panics
  tested claim every at in 0..columns.size {
    every lane in 0..lanes {
      columns[at][lane].bits() == patch_value(image, shape, window, tile, lane, at).to_f32().bits()
    }
  }

  var lane: Size = 0, row = Int(tile.row), column = Int(tile.column)
  while lane < tile.count {
    end = min(tile.count, lane + tile.width - column)
    run = Run {
      start: lane,
      end,
      top: row * window.down.stride - window.down.padding,
      left: (column - lane) * window.across.stride - window.across.padding,
    }

    // Each of these calls gets its own copy of the loops.
    match (window.across.stride, lane) {
      (1, 0) => unroll_run(image, shape, window, 1, true, run, edit columns)
      (1, _) => unroll_run(image, shape, window, 1, false, run, edit columns)
      (2, 0) => unroll_run(image, shape, window, 2, true, run, edit columns)
      (stride, _) => unroll_run(image, shape, window, stride, lane == 0, run, edit columns)
    }

    (lane, row, column) = (end, row + tile.step, 0)
  }
}

// The lanes of a tile that are in one row of the output. `top` and `left` are the corner that lane
// 0's patch would have, if it were in that row too.
data Run { start: Size, end: Size, top: Int, left: Int }
  where start < end <= lanes and top.abs() < 1 << 40 and left.abs() < 1 << 40

// The first run zeroes every other lane, and a later one leaves them alone.
inline fn unroll_run(
  image: [F16],
  shape: Shape,
  window: Window,
  stride: Extent,
  is_first: Bool,
  run: Run,
  edit columns: [Row],
) {
  // Each lane's column of the image. It wraps in the left padding, so one comparison finds that.
  var lefts = [u32(0); lanes]
  for lane in 0..lanes {
    is_in_run = (u32(run.start) <= u32(lane)) & (u32(lane) < u32(run.end))
    lefts[lane] = if is_in_run { u32.wrap(run.left) +% u32(lane) * u32(stride) } else { 1 << 31 }
  }

  (across, width) = (window.across.kernel, u32(shape.width))
  var to: Size = 0
  for channel in 0..shape.channels {
    invariant to == channel * window.down.kernel * across

    var from = channel * shape.pixels() + run.top * shape.width + run.left
    for y in run.top..run.top + window.down.kernel {
      invariant to == (channel * window.down.kernel + y - run.top) * across

      edit rows = columns[to..][..across]
      if y < 0 or y >= shape.height {
        if is_first {
          for x in 0..across { rows[x] = zeros }
        }
      } else if stride <= 2 and 0 <= from <= image.size - across - stride * lanes {
        // Loading every lane takes in some of the neighboring rows, which are then left out.
        line = image[from..][..across + stride * lanes]
        var at = copy lefts
        for x in 0..across {
          values = load(line[x..][..stride * lanes], stride)
          var row = if is_first { zeros } else { rows[x] }
          for lane in 0..lanes {
            row[lane] = if at[lane] < width { values[lane] } else { row[lane] }
            at[lane] = at[lane] +% 1
          }

          rows[x] = row
        }
      } else {
        line = image[(channel * shape.height + y) * shape.width..][..shape.width]
        unroll_line(line, stride, is_first, run, edit rows)
      }

      (from, to) = (from + shape.width, to + across)
    }
  }
}

// Unrolls one row of the image a value at a time, for a long stride or at either end of the image.
simd fn unroll_line(line: [F16], stride: Extent, is_first: Bool, run: Run, edit rows: [Row]) {
  if is_first { rows.fill(zeros) }
  for lane in run.start..run.end {
    left = run.left + lane * stride
    for x in max(0, -left)..min(rows.size, line.size - left) {
      rows[x][lane] = line[left + x].to_f32()
    }
  }
}

inline fn load(values: [F16], stride: Int) -> Row {
  require 1 <= stride <= 2, values.size == stride * lanes

  if stride == 1 { return widen(values) }
  var row = zeros
  for lane in 0..lanes { row[lane] = F16Pair.load(values, 2 * lane).first().to_f32() }
  row
}

// Value number `at` of a lane's patch, in an image that's surrounded by zeros.
spec fn patch_value(
  image: [F16],
  shape: Shape,
  window: Window,
  tile: Tile,
  lane: Int,
  at: Int,
) -> F16 {
  require image.size == shape.size(), 0 <= lane < lanes, 0 <= at < patch_size(shape, window)

  row = tile.row + (tile.column + lane) / tile.width * tile.step
  column = (tile.column + lane) % tile.width
  y = row * window.down.stride - window.down.padding + at % window.area() / window.across.kernel
  x = column * window.across.stride - window.across.padding + at % window.across.kernel
  if lane >= tile.count or y < 0 or y >= shape.height or x < 0 or x >= shape.width {
    return F16.from_bits(0)
  }

  image[(at / window.area() * shape.height + y) * shape.width + x]
}

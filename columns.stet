// Unrolls an image's patches into columns (im2col), so that a convolution becomes a matrix product.
// Only a few tiles of `lanes` patches are unrolled at a time, so that doesn't grow with the image.
import half { F16, F16Pair }
import ./matrix { widen }
import ./pairs { Row, lanes, zeros }
import ./shapes { Extent, Shape, Window }

// Up to `lanes` pixels of a convolution's output, which is `width` wide. They begin at `row` and
// `column`, and go on to the right, and then from the start of the row that's `step` rows down.
pub data Tile { row: u16, column: u16, count: Size, width: Extent, step: Extent = 1 }
  where count <= lanes and column < width

// The number of values in a patch, which covers every channel.
pub fn patch_size(shape: Shape, window: Window) -> Size { shape.channels * window.area() }

// Writes each pixel's patch to a lane of `columns`, and zeros to any lanes that are left. A patch
// is stored channel by channel and row by row, as a filter's weights are. Its halves are widened
// here, since every filter is going to read them.
pub simd fn unroll(image: [F16], shape: Shape, window: Window, tile: Tile, edit columns: [Row]) {
  require image.size == shape.size(), columns.size == patch_size(shape, window)

  tested claim never panics
  tested claim every at in 0..columns.size {
    every lane in 0..lanes {
      columns[at][lane].bits() == patch_value(image, shape, window, tile, lane, at).to_f32().bits()
    }
  }

  for edit row in columns { row = zeros }
  var lane: Size = 0, row = Int(tile.row), column = Int(tile.column)
  while lane < tile.count {
    end = min(tile.count, lane + tile.width - column)
    run = Run {
      start: lane,
      end,
      top: row * window.down.stride - window.down.padding,
      left: (column - lane) * window.across.stride - window.across.padding,
    }

    match window.across.stride {
      1 => unroll_run(image, shape, window, 1, run, edit columns)
      2 => unroll_run(image, shape, window, 2, run, edit columns)
      else => unroll_run(image, shape, window, window.across.stride, run, edit columns)
    }

    (lane, row, column) = (end, row + tile.step, 0)
  }
}

// The lanes of a tile that are in one row of the output. `top` and `left` are the corner that lane
// 0's patch would have, if it were in that row too.
data Run { start: Size, end: Size, top: Int, left: Int }
  where start < end <= lanes and top.abs() < 1 << 40 and left.abs() < 1 << 40

inline fn unroll_run(
  image: [F16],
  shape: Shape,
  window: Window,
  stride: Extent,
  run: Run,
  edit columns: [Row],
) {
  (down, across) = (window.down.kernel, window.across.kernel)
  (first_y, end_y) = (max(0, -run.top), min(down, shape.height - run.top))
  for x in 0..across {
    // These lanes aren't in the padding.
    left = run.left + x
    start = max(run.start, (stride - 1 - left) / stride)
    end = min(run.end, (shape.width - left + stride - 1) / stride)
    if start >= end { continue }

    var is_inside = [u32(0); lanes]
    for lane in 0..lanes {
      is_inside[lane] = u32(u32(start) <= u32(lane) and u32(lane) < u32(end))
    }

    for channel in 0..shape.channels {
      for y in first_y..end_y {
        from = (channel * shape.height + run.top + y) * shape.width + left
        to = (channel * down + y) * across + x

        // Loading all the lanes at once takes in some of the neighboring rows, so it can't be
        // done at the very start or end of the image.
        if stride <= 2 and 0 <= from <= image.size - stride * lanes {
          values = load(image[from..][..stride * lanes], stride)
          var row = columns[to]
          for lane in 0..lanes {
            row[lane] = if is_inside[lane] != 0 { values[lane] } else { row[lane] }
          }

          columns[to] = row
        } else {
          for lane in start..end { columns[to][lane] = image[from + lane * stride].to_f32() }
        }
      }
    }
  }
}

inline fn load(values: [F16], stride: Int) -> Row {
  require 1 <= stride <= 2, values.size == stride * lanes

  if stride == 1 { return widen(values) }
  var row = zeros
  for lane in 0..lanes { row[lane] = F16Pair.load(values, 2 * lane).first().to_f32() }
  row
}

// Value number `at` of a lane's patch, in an image that's surrounded by zeros.
spec fn patch_value(
  image: [F16],
  shape: Shape,
  window: Window,
  tile: Tile,
  lane: Int,
  at: Int,
) -> F16 {
  require image.size == shape.size(), 0 <= lane < lanes, 0 <= at < patch_size(shape, window)

  row = tile.row + (tile.column + lane) / tile.width * tile.step
  column = (tile.column + lane) % tile.width
  y = row * window.down.stride - window.down.padding + at % window.area() / window.across.kernel
  x = column * window.across.stride - window.across.padding + at % window.across.kernel
  if lane >= tile.count or y < 0 or y >= shape.height or x < 0 or x >= shape.width {
    return F16.from_bits(0)
  }

  image[(at / window.area() * shape.height + y) * shape.width + x]
}

// Unrolls an image's patches into columns (im2col), so that a convolution becomes a matrix product.
// Only a few tiles of `lanes` patches are unrolled at a time, so that doesn't grow with the image.
part proofs/columns

import half { F16, F16Pair }
import ./matrix { widen }
import ./pairs { Row, lanes, zeros }
import ./shapes { Extent, Shape, Window, max_extent }
import ./plain { padded_value, window_order, window_value }

// Up to `lanes` pixels of a convolution's output, which is `width` wide. They begin at `row` and
// `column`, and go on to the right, and then from the start of the row that's `step` rows down.
pub data Tile { row: u16, column: u16, count: Size, width: Extent, step: Extent = 1 }
  where 1 <= count <= lanes and column < width

// Where a lane's pixel is in the output.
pub spec fn Tile.row_of(self, lane: Int) -> Int { @row + (@column + lane) / @width * @step }
pub spec fn Tile.column_of(self, lane: Int) -> Int { (@column + lane) % @width }

// Value number `at` of a lane's patch.
pub spec fn Tile.patch_value(
  self,
  image: [F16],
  shape: Shape,
  window: Window,
  lane: Int,
  at: Int,
) -> F32 {
  window_value(
    image,
    shape,
    window,
    window.down.corner(@row_of(lane)),
    window.across.corner(@column_of(lane)),
    at,
  )
}

// The number of values in a patch, which covers every channel.
pub fn patch_size(shape: Shape, window: Window) -> Size { shape.channels * window.area() }

// Writes each pixel's patch to a lane of `columns`, and zeros to any lanes that are left. A patch
// is stored channel by channel and row by row, as a filter's weights are. Its halves are widened
// here, since every filter is going to read them.
pub simd fn unroll(image: [F16], shape: Shape, window: Window, tile: Tile, edit columns: [Row]) {
  require image.size == shape.size(), columns.size == patch_size(shape, window)

  claim never panics
  claim every at in 0..columns.size {
    every lane in 0..lanes {
      identical(
        columns[at][lane],
        if lane < tile.count { tile.patch_value(image, shape, window, lane, at) } else { 0.0 },
      )
    }
  }

  var lane: Size = 0, row = Int(tile.row), column = Int(tile.column)
  while lane < tile.count {
    invariant lane == tile.count or (row == tile.row_of(lane) and column == tile.column_of(lane))
    invariant lane == 0 or every at in 0..columns.size {
      every each in 0..lanes {
        identical(
          columns[at][each],
          if each < lane { tile.patch_value(image, shape, window, each, at) } else { 0.0 },
        )
      }
    }

    end = min(tile.count, lane + tile.width - column)
    run = Run {
      start: lane,
      end,
      top: row * window.down.stride - window.down.padding,
      left: (column - lane) * window.across.stride - window.across.padding,
    }

    prove every each in lane..end {
      run.top == window.down.corner(tile.row_of(each))
        and run.left + each * window.across.stride == window.across.corner(tile.column_of(each))
    } by {
      along_row(tile, lane, each)
    }

    // Each of these calls gets its own copy of the loops.
    match (window.across.stride, lane) {
      (1, 0) => unroll_run(image, shape, window, 1, true, run, edit columns)
      (1, _) => unroll_run(image, shape, window, 1, false, run, edit columns)
      (2, 0) => unroll_run(image, shape, window, 2, true, run, edit columns)
      (stride, _) => unroll_run(image, shape, window, stride, lane == 0, run, edit columns)
    }

    (lane, row, column) = (end, row + tile.step, 0)
  }
}

// The lanes of a tile that are in one row of the output. `top` and `left` are the corner that lane
// 0's patch would have, if it were in that row too.
data Run { start: Size, end: Size, top: Int, left: Int }
  where start < end <= lanes and top.abs() < 1 << 40 and left.abs() < 1 << 40

// The first run zeroes every other lane, and a later one leaves them alone.
inline fn unroll_run(
  image: [F16],
  shape: Shape,
  window: Window,
  stride: Extent,
  is_first: Bool,
  run: Run,
  edit columns: [Row],
) {
  proved require image.size == shape.size(), columns.size == patch_size(shape, window)
  proved require stride > 2 or run.left.abs() < 1 << 20
  proved require is_first or every at in 0..columns.size {
    every lane in run.start..run.end { identical(columns[at][lane], 0.0) }
  }

  claim is_unrolled(image, shape, window, stride, is_first, run, old columns, columns, columns.size)

  // Each lane's column of the image. It wraps in the left padding, so one comparison finds that.
  var lefts = [u32(0); lanes]
  for lane in 0..lanes {
    invariant stride > 2 or every each in 0..lane { is_left(lefts[each], run, stride, each) }

    is_in_run = (u32(run.start) <= u32(lane)) & (u32(lane) < u32(run.end))
    lefts[lane] = if is_in_run { u32.wrap(run.left) +% u32(lane) * u32(stride) } else { 1 << 31 }
  }

  across = window.across.kernel
  var to: Size = 0
  for channel in 0..shape.channels {
    invariant to == channel * window.down.kernel * across

    var from = channel * shape.pixels() + run.top * shape.width + run.left
    for y in run.top..run.top + window.down.kernel {
      invariant to == (channel * window.down.kernel + y - run.top) * across
      invariant from == (channel * shape.height + y) * shape.width + run.left
      invariant is_unrolled(image, shape, window, stride, is_first, run, old columns, columns, to)

      edit rows = columns[to..][..across]
      if y < 0 or y >= shape.height {
        if is_first {
          for x in 0..across { rows[x] = zeros }
        }
      } else if stride <= 2 and 0 <= from <= image.size - across - stride * lanes {
        line = image[from..][..across + stride * lanes]
        load_line(line, u32(shape.width), stride, is_first, lefts, edit rows)
      } else {
        line = image[(channel * shape.height + y) * shape.width..][..shape.width]
        unroll_line(line, stride, is_first, run, edit rows)
      }

      prove every at in to..to + across {
        every lane in 0..lanes {
          left = run.left + lane * stride
          identical(
            window_value(image, shape, window, run.top, left, at),
            padded_value(image, shape, channel, y, left + at - to),
          )
        }
      } by {
        left_edge = run.left + lane * stride
        window_order(image, shape, window, run.top, left_edge, channel, y - run.top, at - to)
      }

      (from, to) = (from + shape.width, to + across)
    }
  }
}

// Unrolls one row of the image a vector at a time. Loading every lane takes in some of the
// neighboring rows, which are then left out.
inline fn load_line(
  line: [F16],
  width: u32,
  stride: Extent,
  is_first: Bool,
  lefts: [u32; lanes],
  edit rows: [Row],
) {
  proved require stride <= 2, rows.size <= max_extent, line.size == rows.size + stride * lanes

  claim every x in 0..rows.size {
    every lane in 0..lanes {
      identical(
        rows[x][lane],
        if lefts[lane] +% u32(x) < width {
          line[x + lane * stride].to_f32()
        } else if is_first {
          0.0
        } else {
          (old rows)[x][lane]
        },
      )
    }
  }

  var at = copy lefts
  for x in 0..rows.size {
    invariant every lane in 0..lanes { at[lane] == lefts[lane] +% u32(x) }
    invariant every done in 0..x {
      every lane in 0..lanes {
        identical(
          rows[done][lane],
          if lefts[lane] +% u32(done) < width {
            line[done + lane * stride].to_f32()
          } else if is_first {
            0.0
          } else {
            (old rows)[done][lane]
          },
        )
      }
    }

    values = load(line[x..][..stride * lanes], stride)
    var row = if is_first { zeros } else { rows[x] }
    for lane in 0..lanes {
      row[lane] = if at[lane] < width { values[lane] } else { row[lane] }
      at[lane] = at[lane] +% 1
    }

    rows[x] = row
  }
}

// Unrolls one row of the image a value at a time, for a long stride or at either end of the image.
simd fn unroll_line(line: [F16], stride: Extent, is_first: Bool, run: Run, edit rows: [Row]) {
  claim every x in 0..rows.size {
    every lane in 0..lanes {
      identical(
        rows[x][lane],
        if run.reads(lane, stride, x, line.size) {
          line[run.left + lane * stride + x].to_f32()
        } else if is_first {
          0.0
        } else {
          (old rows)[x][lane]
        },
      )
    }
  }

  if is_first { rows.fill(zeros) }
  spec cleared = rows
  for lane in run.start..run.end {
    invariant is_copied(line, stride, run, cleared, rows, lane, 0)

    left = run.left + lane * stride
    for x in max(0, -left)..min(rows.size, line.size - left) {
      rows[x][lane] = line[left + x].to_f32()
    }
  }
}

inline fn load(values: [F16], stride: Int) -> Row {
  require 1 <= stride <= 2, values.size == stride * lanes

  claim every lane in 0..lanes { identical(result[lane], values[lane * stride].to_f32()) }

  if stride == 1 { return widen(values) }
  var row = zeros
  for lane in 0..lanes { row[lane] = F16Pair.load(values, 2 * lane).first().to_f32() }
  row
}

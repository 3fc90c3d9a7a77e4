// The terms and lemmas for proving what a tile unrolls to.
part of columns

spec fn Run.has(self, lane: Int) -> Bool { @start <= lane < @end }

spec fn is_left(left: u32, run: Run, stride: Int, lane: Int) -> Bool {
  column = run.left + lane * stride
  left == if not run.has(lane) { 1 << 31 } else if column < 0 { column + (1 << 32) } else { column }
}

// Whether a run has been unrolled into the first `count` rows, and the others are as they were.
spec fn is_unrolled(
  image: [F16],
  shape: Shape,
  window: Window,
  stride: Int,
  is_first: Bool,
  run: Run,
  before: [Row],
  columns: [Row],
  count: Int,
) -> Bool {
  before.size == columns.size and every at in 0..columns.size {
    every lane in 0..lanes {
      identical(
        columns[at][lane],
        if at < count and run.has(lane) {
          window_value(image, shape, window, run.top, run.left + lane * stride, at)
        } else if at < count and is_first {
          0.0
        } else {
          before[at][lane]
        },
      )
    }
  }
}

// Whether a lane's value in column `x` of the window is inside the image.
spec fn Run.reads(self, lane: Int, stride: Int, x: Int, width: Int) -> Bool {
  @has(lane) and 0 <= @left + lane * stride + x < width
}

// Whether the line has been copied to the lanes before `next`, and to `count` rows of that one.
spec fn is_copied(
  line: [F16],
  stride: Int,
  run: Run,
  before: [Row],
  rows: [Row],
  next: Int,
  count: Int,
) -> Bool {
  before.size == rows.size and every x in 0..rows.size {
    every lane in 0..lanes {
      is_done =
        (lane < next or (lane == next and x < count)) and run.reads(lane, stride, x, line.size)
      identical(
        rows[x][lane],
        if is_done { line[run.left + lane * stride + x].to_f32() } else { before[x][lane] },
      )
    }
  }
}

// A pixel `each - lane` lanes further on is in the same row, or at the start of the next.
proof fn along_row(tile: Tile, lane: Int, each: Int) {
  column = tile.column_of(lane) + each - lane

  require 0 <= lane <= each

  claim if column < tile.width {
    tile.row_of(each) == tile.row_of(lane) and tile.column_of(each) == column
  }

  claim if column == tile.width {
    tile.row_of(each) == tile.row_of(lane) + tile.step and tile.column_of(each) == 0
  }
}

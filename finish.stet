// What becomes of a convolution's totals. A ReLU and a 2x2 max pooling that follow it are done
// here too, so that the outputs before them never need a buffer.
import half { F16 }
import ./columns { Tile }
import ./pairs { Row, lanes, zeros }
import ./shapes { Shape }

pub data Finish { has_relu: Bool = false, has_pooling: Bool = false }

// How many rows and columns of the convolution go into one of the output.
pub fn Finish.side(self) -> Int {
  if @has_pooling { 2 } else { 1 }
}

// The tiles that cover an output of this shape. With pooling they come in twos, one above the
// other, so that a window has two neighboring lanes of each.
pub fn Finish.tile_count(self, output: Shape) -> Size {
  (output.pixels() * @side()).ceil_div(lanes) * @side()
}

pub fn Finish.tile(self, output: Shape, index: Size) -> Tile {
  require index < @tile_count(output)

  (start, width) = (index / @side() * lanes, output.width * @side())
  Tile {
    row: u16(start / width * @side() + index % @side()),
    column: u16(start % width),
    count: min(lanes, output.pixels() * @side() - start),
    width,
    step: @side(),
  }
}

// Writes the outputs of tile `index`, and with pooling of the one below it too. `totals` has a row
// for each filter of each of those tiles, and `output` has a channel for each filter. Tiles have
// to be stored in order.
pub simd fn Finish.store(self, totals: [F32], biases: [F16], index: Size, edit output: [F16]) {
  require totals.size == biases.size * @side() * lanes, biases.size >= 1

  // Rounding keeps numbers in order, so it can come last. `max` passes a NaN on.
  floor = if @has_relu { 0.0 } else { -F32.infinity() }
  (pixels, start) = (output.size / biases.size, index * lanes / (@side() * @side()))
  for filter, half_bias in biases {
    bias = half_bias.to_f32()
    var row = with_bias(totals.chunk(filter, lanes), bias)
    if @has_pooling {
      row = pooled(row, with_bias(totals.chunk(biases.size + filter, lanes), bias))
    }

    // With pooling, half of these are junk, which the next tiles overwrite.
    edit rest = output[filter * pixels + start..(filter + 1) * pixels]
    if rest.size >= lanes {
      edit stored = rest[..lanes]
      for lane in 0..lanes { stored[lane] = F16.from_f32(max(row[lane], floor)) }
    } else {
      for lane in 0..rest.size { rest[lane] = F16.from_f32(max(row[lane], floor)) }
    }
  }
}

inline fn with_bias(totals: [F32], bias: F32) -> Row {
  require totals.size == lanes

  var row = zeros
  for lane in 0..lanes { row[lane] = totals[lane] + bias }
  row
}

// The largest of each window, in the first half of the lanes.
inline fn pooled(above: Row, below: Row) -> Row {
  var larger = zeros, row = zeros
  for lane in 0..lanes { larger[lane] = max(above[lane], below[lane]) }
  for lane in 0..lanes {
    row[lane] = max(larger[2 * lane % lanes], larger[2 * lane % lanes + 1])
  }

  row
}

// What becomes of a convolution's totals. A ReLU and a 2x2 max pooling that follow it are done
// here too, so that the outputs before them never need a buffer.
import half { F16 }
import ./columns { Tile }
import ./pairs { Row, lanes }
import ./shapes { Shape }

pub data Finish { has_relu: Bool = false, has_pooling: Bool = false }

// How many rows and columns of the convolution go into one of the output.
pub fn Finish.side(self) -> Int {
  if @has_pooling { 2 } else { 1 }
}

// The tiles that cover an output of this shape. With pooling they come in twos, one above the
// other, so that a window has two neighboring lanes of each.
pub fn Finish.tile_count(self, output: Shape) -> Size {
  (output.pixels() * @side()).ceil_div(lanes) * @side()
}

pub fn Finish.tile(self, output: Shape, index: Size) -> Tile {
  require index < @tile_count(output)

  (start, width) = (index / @side() * lanes, output.width * @side())
  Tile {
    row: u16(start / width * @side() + index % @side()),
    column: u16(start % width),
    count: min(lanes, output.pixels() * @side() - start),
    width,
    step: @side(),
  }
}

// Writes the outputs of tile `index`, and with pooling of the one below it too. `totals` has a row
// for each filter of each of those tiles, and `output` has a channel for each filter.
pub simd fn Finish.store(self, totals: [Row], biases: [F16], index: Size, edit output: [F16]) {
  require totals.size == biases.size * @side(), biases.size >= 1

  // Rounding keeps numbers in order, so it can come last. `max` passes a NaN on.
  floor = if @has_relu { 0.0 } else { -F32.infinity() }
  (pixels, start) = (output.size / biases.size, index * lanes / (@side() * @side()))
  for filter, half_bias in biases {
    (bias, row) = (half_bias.to_f32(), totals[filter])
    edit stored = output[filter * pixels + start..(filter + 1) * pixels]
    if @has_pooling {
      var larger = totals[biases.size + filter], halves = [F16.from_bits(0); lanes / 2]
      for lane in 0..lanes {
        larger[lane] = max(max(row[lane] + bias, larger[lane] + bias), floor)
      }

      for i in 0..lanes / 2 {
        halves[i] = F16.from_f32(max(larger[2 * i], larger[2 * i + 1]))
      }

      put(halves, edit stored)
    } else {
      var halves = [F16.from_bits(0); lanes]
      for lane in 0..lanes { halves[lane] = F16.from_f32(max(row[lane] + bias, floor)) }
      put(halves, edit stored)
    }
  }
}

// Copies as many values as there's room for.
inline fn put<n>(values: [F16; n], edit output: [F16]) {
  if output.size >= n {
    for i in 0..n { output[i] = values[i] }
  } else {
    for i in 0..output.size { output[i] = values[i] }
  }
}

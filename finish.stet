// What becomes of a convolution's totals. A ReLU and a 2x2 max pooling that follow it are done
// here too, so that the outputs before them never need a buffer.
part proofs/finish

import half { F16 }
import ./columns { Tile }
import ./pairs { Row, lanes, zeros }
import ./shapes { Shape, max_extent }

pub data Finish { has_relu: Bool = false, has_pooling: Bool = false }

// How many rows and columns of the convolution go into one of the output.
pub fn Finish.side(self) -> Int {
  if @has_pooling { 2 } else { 1 }
}

// The tiles that cover an output of this shape. With pooling they come in twos, one above the
// other, so that a window has two neighboring lanes of each.
pub fn Finish.tile_count(self, output: Shape) -> Size {
  (output.pixels() * @side()).ceil_div(lanes) * @side()
}

pub fn Finish.tile(self, output: Shape, index: Size) -> Tile {
  require index < @tile_count(output)
  proved require output.height * @side() <= max_extent, output.width * @side() <= max_extent

  spec first = index / @side() * lanes
  spec across = output.width * @side()

  claim never panics
  claim result.count == min(lanes, output.pixels() * @side() - first)

  // Lanes go along the rows of the convolution, or with pooling along every other one.
  claim every lane in 0..lanes {
    result.row_of(lane) == (first + lane) / across * @side() + index % @side()
      and result.column_of(lane) == (first + lane) % across
  } by {
    counts_on(first, lane, across)
  }

  (start, width) = (index / @side() * lanes, output.width * @side())
  Tile {
    row: u16(start / width * @side() + index % @side()),
    column: u16(start % width),
    count: min(lanes, output.pixels() * @side() - start),
    width,
    step: @side(),
  }
}

// The output for a window of totals, which goes down its left side and then down its right. Without
// pooling, they're all the same total.
pub spec fn Finish.output(self, totals: [F32; 4], bias: F32) -> F16 {
  opaque

  largest = max(max(totals[0] + bias, totals[1] + bias), max(totals[2] + bias, totals[3] + bias))
  F16.from_f32(max(largest, if @has_relu { 0.0 } else { -F32.infinity() }))
}

// The number of each channel's outputs that come before tile `index`.
pub spec fn Finish.outputs_before(self, index: Int) -> Int {
  if @has_pooling { index * lanes / 4 } else { index * lanes }
}

// A filter's output number `at`, among the totals of several tiles.
pub spec fn Finish.output_at(self, totals: [F32], biases: [F16], filter: Int, at: Int) -> F16 {
  opaque

  require 0 <= filter < biases.size, at >= 0

  (row, lane) = if @has_pooling {
    (at / 8 * 2 * biases.size + filter, at % 8 * 2)
  } else {
    (at / lanes * biases.size + filter, at % lanes)
  }

  (above, below, right) = (row * lanes + lane, (row + biases.size) * lanes + lane, @side() - 1)
  total = totals.get(above) else 0.0
  window = if @has_pooling {
    [
      total,
      totals.get(below) else 0.0,
      totals.get(above + right) else 0.0,
      totals.get(below + right) else 0.0,
    ]
  } else {
    [total; 4]
  }

  @output(window, biases[filter].to_f32())
}

// Whether each channel has the outputs of the tiles from `start` up to `end`, and has kept the ones
// before those.
pub spec fn Finish.has_stored(
  self,
  totals: [F32],
  biases: [F16],
  start: Int,
  end: Int,
  pixels: Int,
  before: [F16],
  output: [F16],
) -> Bool {
  before.size == biases.size * pixels
    and output.size == before.size
    and every filter in 0..biases.size {
      every pixel in 0..min(pixels, @outputs_before(end)) {
        at = pixel - @outputs_before(start)
        output[filter * pixels + pixel]
          == if at < 0 {
            before[filter * pixels + pixel]
          } else {
            @output_at(totals, biases, filter, at)
          }
      }
    }
}

// Writes the outputs of `tiles` tiles, from `start` on. `totals` has a row for each filter of each.
pub inline fn Finish.store_tiles(
  self,
  totals: [F32],
  biases: [F16],
  start: Size,
  tiles: Size,
  edit output: [F16],
) {
  spec pixels = (old output).size / biases.size
  proved require 1 <= biases.size <= lanes, tiles <= 64, totals.size == tiles * biases.size * lanes
  proved require output.size % biases.size == 0, start % @side() == 0, tiles % @side() == 0
  proved require @outputs_before(start + tiles - @side()) <= output.size / biases.size

  claim @has_stored(totals, biases, start, start + tiles, pixels, old output, output)

  for index in 0..tiles by @side() {
    // Any junk is past the outputs that are done.
    invariant index % @side() == 0
      and @has_stored(totals, biases, start, start + index, pixels, old output, output)

    spec before = output
    @store(
      totals[index * biases.size * lanes..][..@side() * biases.size * lanes],
      biases,
      start + index,
      edit output,
    )
    proof @stores_more(totals, biases, start, index, pixels, old output, before, output)
  }
}

// Writes the outputs of tile `index`, and with pooling of the one below it too. `totals` has a row
// for each filter of each of those tiles, and `output` has a channel for each filter. Tiles have
// to be stored in order.
simd fn Finish.store(self, totals: [F32], biases: [F16], index: Size, edit output: [F16]) {
  require totals.size == biases.size * @side() * lanes, biases.size >= 1

  spec size = output.size / biases.size
  spec first = index * lanes / (@side() * @side())
  proved require output.size == biases.size * size, first <= size

  claim never panics
  claim every filter in 0..biases.size {
    @is_stored(
      totals,
      biases,
      filter,
      first,
      (old output).chunk(filter, size),
      output.chunk(filter, size),
    )
  }

  (pixels, start) = (output.size / biases.size, index * lanes / (@side() * @side()))
  for filter in 0..biases.size {
    @store_channel(totals, biases, filter, start, edit output.chunk(filter, pixels))
  }
}

inline fn Finish.store_channel(
  self,
  totals: [F32],
  biases: [F16],
  filter: Size,
  start: Size,
  edit channel: [F16],
) {
  proved require totals.size == biases.size * @side() * lanes,
    filter < biases.size,
    start <= channel.size

  claim @is_stored(totals, biases, filter, start, old channel, channel)

  // Rounding keeps numbers in order, so it can come last. `max` passes a NaN on.
  floor = if @has_relu { 0.0 } else { -F32.infinity() }
  bias = biases[filter].to_f32()
  var row = with_bias(totals.chunk(filter, lanes), bias)
  if @has_pooling {
    row = pooled(row, with_bias(totals.chunk(biases.size + filter, lanes), bias))
  }

  prove every at in 0..lanes / @side() {
    F16.from_f32(max(row[at], floor)) == @output(@window(totals, biases.size, filter, at), bias)
  }

  // With pooling, half of these are junk, which the next tiles overwrite.
  round_into(row, floor, edit channel[start..])
}

inline fn round_into(row: Row, floor: F32, edit rest: [F16]) {
  claim every lane in 0..min(lanes, rest.size) { rest[lane] == F16.from_f32(max(row[lane], floor)) }

  if rest.size >= lanes {
    edit stored = rest[..lanes]
    for lane in 0..lanes { stored[lane] = F16.from_f32(max(row[lane], floor)) }
  } else {
    for lane in 0..rest.size { rest[lane] = F16.from_f32(max(row[lane], floor)) }
  }
}

inline fn with_bias(totals: [F32], bias: F32) -> Row {
  require totals.size == lanes

  claim every lane in 0..lanes { identical(result[lane], totals[lane] + bias) }

  var row = zeros
  for lane in 0..lanes { row[lane] = totals[lane] + bias }
  row
}

// The largest of each window, in the first half of the lanes.
inline fn pooled(above: Row, below: Row) -> Row {
  claim every at in 0..lanes / 2 {
    identical(
      result[at],
      max(max(above[2 * at], below[2 * at]), max(above[2 * at + 1], below[2 * at + 1])),
    )
  }

  var larger = zeros, row = zeros
  for lane in 0..lanes { larger[lane] = max(above[lane], below[lane]) }
  for lane in 0..lanes {
    row[lane] = max(larger[2 * lane % lanes], larger[2 * lane % lanes + 1])
  }

  row
}

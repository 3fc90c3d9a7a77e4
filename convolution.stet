import half { F16 }
import masks
import ./blocks { transpose }
import ./columns { unroll }
import ./finish { Finish }
import ./matrix { peak_of, widen }
import ./multiply { Interval, capacity, multiply }
import ./pairs { Method, Row, is_safe, lanes, zeros }
import ./shapes { Extent, Shape, Window }

// Each filter makes one channel of the output. The weights are in PyTorch's order: by filter, then
// channel, then row, then column.
pub data Convolution {
  channels: Extent,
  filters: Extent,
  window: Window,
  weights: List<F16>,
  biases: List<F16>,
} where weights.size == filters * channels * window.area() and biases.size == filters

// The most blocks of filters that share one unrolling of the image.
const max_blocks = 4

// A convolution's work buffers: some tiles of columns, and some blocks with each row's method.
pub data Scratch { columns: List<Row>, blocks: List<F16>, methods: List<Method?> }

// How many rows of each kind a Scratch needs.
pub data ScratchSize { columns: Size = 0, blocks: Size = 0 }

pub fn Scratch.new(size: ScratchSize) -> Scratch {
  claim result.fits(size)

  Scratch {
    columns: List.filled(size.columns, zeros),
    blocks: List.filled(size.blocks * lanes, F16.from_bits(0)),
    methods: List.filled(size.blocks, none),
  }
}

pub fn Scratch.fits(self, size: ScratchSize) -> Bool {
  @columns.size >= size.columns
    and @blocks.size / lanes >= size.blocks
    and @methods.size >= size.blocks
}

pub fn ScratchSize.bytes(self) -> Int { 4 * lanes * @columns + (2 * lanes + 1) * @blocks }

internal fn Convolution.scratch_size(self) -> ScratchSize {
  blocks = min(max_blocks, @filters.ceil_div(lanes))
  ScratchSize { columns: @tiles_at_once() * @patch_size(), blocks: blocks * @patch_size() }
}

fn Convolution.patch_size(self) -> Size { @channels * @window.area() }

// More tiles keep the processor busier, as long as their columns stay in its nearest cache.
fn Convolution.tiles_at_once(self) -> Size {
  if @patch_size() > 150 { 2 } else if @filters > lanes / 2 { 4 } else { 8 }
}

// Each lane is a pixel of the output, since a small network has many more of those than filters.
// `output_shape` is the shape after any pooling.
internal fn Convolution.apply(
  self,
  finish: Finish,
  input: [F16],
  input_shape: Shape,
  edit output: [F16],
  output_shape: Shape,
  edit scratch: Scratch,
  interval: Interval,
) {
  require input_shape.channels == @channels, input.size == input_shape.size()
  require output_shape.channels == @filters, output.size == output_shape.size()
  require scratch.fits(@scratch_size())

  tested claim never panics

  (pixels, size) = (output_shape.pixels(), @patch_size())
  var totals = [zeros; capacity]
  for base in 0..@filters by max_blocks * lanes {
    filters = min(max_blocks * lanes, @filters - base)
    @prepare(base, filters, input, min(interval, size), edit scratch)
    for start in 0..finish.tile_count(output_shape) by @tiles_at_once() {
      tiles = min(@tiles_at_once(), finish.tile_count(output_shape) - start)
      edit columns = scratch.columns[..tiles * size]
      for index in 0..tiles {
        tile = finish.tile(output_shape, start + index)
        unroll(input, input_shape, @window, tile, edit columns.chunk(index, size))
      }

      for block in 0..filters.ceil_div(lanes) {
        (first, count) = (base + block * lanes, min(lanes, filters - block * lanes))
        weights = scratch.blocks.chunk(block, size * lanes)
        methods = scratch.methods.chunk(block, size)
        multiply(weights, count, columns, methods, interval, edit totals[..tiles * count])
        edit channels = output[first * pixels..][..count * pixels]
        for index in 0..tiles by finish.side() {
          rows = totals[index * count..][..finish.side() * count]
          finish.store(rows, @biases[first..][..count], start + index, edit channels)
        }
      }
    }
  }
}

// Makes blocks of `filters` filters from `base` on, and picks the fastest method for each row by
// the largest value in its channel. A channel of zeros needs none.
simd fn Convolution.prepare(
  self,
  base: Size,
  filters: Size,
  input: [F16],
  interval: Size,
  edit scratch: Scratch,
) {
  (size, area, blocks) = (@patch_size(), @window.area(), filters.ceil_div(lanes))
  weights = @weights[base * size..][..filters * size]
  for block in 0..blocks {
    transpose(
      weights.chunk_up_to(block, size * lanes),
      size,
      edit scratch.blocks.chunk(block, size * lanes),
    )
  }

  var largest = F32(0)
  for channel in 0..@channels {
    peak = peak_of(input.chunk(channel, input.size / @channels)).to_f32()
    largest = max(largest, peak)
    for block in 0..blocks {
      for at in block * size + channel * area..block * size + (channel + 1) * area {
        row = widen(scratch.blocks.chunk(at, lanes))
        large = masks.bitmask_x16(lane => row[lane].abs() * peak >= 1.0)
        scratch.methods[at] = if peak == 0.0 {
          none
        } else if large == 0 {
          :quick
        } else {
          :careful
        }
      }
    }
  }

  if not is_safe(largest * peak_of(weights).to_f32(), interval) { scratch.methods.fill(:general) }
}

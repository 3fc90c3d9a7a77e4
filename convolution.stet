import half { F16 }
import ./blocks { transpose }
import ./bundles { capacity }
import ./columns { unroll }
import ./estimates { can_estimate, rule_out, spreads_of }
import ./finish { Finish }
import ./matrix { peak_of }
import ./multiply { Interval, Sums, multiply }
import ./pairs { Method, Row, is_safe, lanes, method_for, zeros }
import ./shapes { Extent, Shape, Window }

// Each filter makes one channel of the output. The weights are in PyTorch's order: by filter, then
// channel, then row, then column.
pub data Convolution {
  channels: Extent,
  filters: Extent,
  window: Window,
  weights: List<F16>,
  biases: List<F16>,
} where weights.size == filters * channels * window.area() and biases.size == filters

// The most blocks of filters that share one unrolling of the image.
const max_blocks = 4
const max_tiles = 8

// A convolution's work buffers: some tiles of columns, and some blocks with each row's method.
pub data Scratch { columns: List<Row>, blocks: List<F16>, methods: List<Method?> }

// How many rows of each kind a Scratch needs.
pub data ScratchSize { columns: Size = 0, blocks: Size = 0 }

pub fn Scratch.new(size: ScratchSize) -> Scratch {
  claim result.fits(size)

  Scratch {
    columns: List.filled(size.columns, zeros),
    blocks: List.filled(size.blocks * lanes, F16.from_bits(0)),
    methods: List.filled(size.blocks, none),
  }
}

pub fn Scratch.fits(self, size: ScratchSize) -> Bool {
  @columns.size >= size.columns
    and @blocks.size / lanes >= size.blocks
    and @methods.size >= size.blocks
}

pub fn ScratchSize.bytes(self) -> Int { 4 * lanes * @columns + (2 * lanes + 1) * @blocks }

internal fn Convolution.scratch_size(self) -> ScratchSize {
  blocks = min(max_blocks, @filters.ceil_div(lanes))
  ScratchSize { columns: @tiles_at_once() * @patch_size(), blocks: blocks * @patch_size() }
}

fn Convolution.patch_size(self) -> Size { @channels * @window.area() }

// More tiles keep the processor busier, as long as their columns stay in its nearest cache.
fn Convolution.tiles_at_once(self) -> Size {
  if @patch_size() > 150 { 2 } else if @filters > lanes / 2 { 4 } else { max_tiles }
}

// Each lane is a pixel of the output, since a small network has many more of those than filters.
// `output_shape` is the shape after any pooling.
internal simd fn Convolution.apply(
  self,
  finish: Finish,
  input: [F16],
  input_shape: Shape,
  edit output: [F16],
  output_shape: Shape,
  edit scratch: Scratch,
  interval: Interval,
) {
  require input_shape.channels == @channels, input.size == input_shape.size()
  require output_shape.channels == @filters, output.size == output_shape.size()
  require scratch.fits(@scratch_size())

  tested claim never panics

  (pixels, size) = (output_shape.pixels(), @patch_size())
  (tile_count, steps) = (finish.tile_count(output_shape), min(interval, size))
  var sums = Sums.new(), totals = [F32(0); capacity * lanes], wanted = [u16(0); capacity]
  for base in 0..@filters by max_blocks * lanes {
    filters = min(max_blocks * lanes, @filters - base)
    spreads = @prepare(finish, base, filters, input, steps, edit scratch)
    for start in 0..tile_count by @tiles_at_once() {
      tiles = min(@tiles_at_once(), tile_count - start)
      edit columns = scratch.columns[..tiles * size]
      var counts = [Size(0); max_tiles]
      for index in 0..tiles {
        tile = finish.tile(output_shape, start + index)
        unroll(input, input_shape, @window, tile, edit columns.chunk(index, size))
        counts[index] = tile.count
      }

      for block in 0..filters.ceil_div(lanes) {
        (first, count) = (base + block * lanes, min(lanes, filters - block * lanes))
        (weights, biases) = (scratch.blocks.chunk(block, size * lanes), @biases[first..][..count])
        edit bits = wanted[..tiles * count]
        for index in 0..tiles { bits.chunk(index, count).fill(u16((1 << counts[index]) - 1)) }
        if spreads is some(known) {
          rule_out(finish, weights, known[block], biases, columns, edit bits)
        }

        methods = scratch.methods.chunk(block, size)
        multiply(
          weights,
          count,
          columns,
          methods,
          interval,
          bits,
          edit sums,
          edit totals[..bits.size * lanes],
        )
        edit channels = output[first * pixels..][..count * pixels]
        finish.store_tiles(totals[..bits.size * lanes], biases, start, tiles, edit channels)
      }
    }
  }
}

// Makes blocks of `filters` filters from `base` on, and picks the fastest method for each of their
// rows. Returns each block's spreads, if estimates can rule any totals out.
simd fn Convolution.prepare(
  self,
  finish: Finish,
  base: Size,
  filters: Size,
  input: [F16],
  steps: Size,
  edit scratch: Scratch,
) -> [Row; max_blocks]? {
  (size, area, blocks) = (@patch_size(), @window.area(), filters.ceil_div(lanes))
  weights = @weights[base * size..][..filters * size]
  for block in 0..blocks {
    transpose(
      weights.chunk_up_to(block, size * lanes),
      size,
      edit scratch.blocks.chunk(block, size * lanes),
    )
  }

  var largest = F32(0), heaviest = peak_of(weights).to_f32()
  for channel in 0..@channels {
    peak = peak_of(input.chunk(channel, input.size / @channels)).to_f32()
    largest = max(largest, peak)
    for block in 0..blocks {
      first = block * size + channel * area
      rows = scratch.blocks[first * lanes..][..area * lanes]
      choose_methods(rows, heaviest, peak, edit scratch.methods[first..][..area])
    }
  }

  if not is_safe(largest * heaviest, steps) {
    scratch.methods.fill(:general)
    return none
  }

  if not can_estimate(finish, size, steps, @biases[base..][..filters]) { return none }
  var spreads = [zeros; max_blocks]
  for block in 0..blocks {
    spreads[block] = spreads_of(scratch.blocks.chunk(block, size * lanes), steps)
  }

  spreads
}

// Picks a method for each of one channel's rows, given the sizes of the largest weight and of the
// channel's largest value. A channel of zeros needs none.
inline fn choose_methods(rows: [F16], heaviest: F32, peak: F32, edit methods: [Method?]) {
  require rows.size == methods.size * lanes

  for at in 0..methods.size {
    methods[at] = if peak == 0.0 { none } else { :quick }
  }

  if method_for(heaviest * peak, true) is :quick { return }
  for at in 0..methods.size {
    methods[at] = method_for(peak_of(rows.chunk(at, lanes)).to_f32() * peak, true)
  }
}

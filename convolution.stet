// A convolution layer, and the loops that run it.
//
// Its filters are taken a bank at a time (preparing.stet). For each bank, the image is unrolled a
// batch of tiles at a time (columns.stet). Each block of the bank then rules out the totals that
// can't matter (estimates.stet), works out the others (multiply.stet) and stores them
// (finish.stet).
part preparing, proofs/preparing, proofs/convolution

import half { F16 }
import ./arithmetic { arithmetic_holds, is_half }
import ./blocks { is_moved, is_regrouped, regroup }
import ./bound { can_bound, weighted_squares_of }
import ./bundles { capacity, has_lane }
import ./columns { Tile, unroll }
import ./dots { applies, max_dot_size }
import ./estimates { Contest, can_estimate, keeps_contenders, rule_out, spreads_of }
import ./finish { Finish }
import ./matrix { peak_of }
import ./multiply { Interval, Sums, filter_in, lane_in, methods_apply, multiply, row_method }
import ./pairs { Method, Row, fast_method, is_safe, lanes, zeros }
import ./peaks { are_halves, covers, is_covered, is_under, method_applies, zero_is_covered }
import ./plain { dot_or_nan, interval_is_capped, patch_of, singles_of, window_value }
import ./scratch { Scratch, ScratchSize }
import ./shapes { Extent, Shape, Window, max_extent }

// Each filter makes one channel of the output. The weights are in PyTorch's order: by filter, then
// channel, then row, then column.
pub data Convolution {
  channels: Extent,
  filters: Extent,
  window: Window,
  weights: List<F16>,
  biases: List<F16>,
} where weights.size == filters * channels * window.area() and biases.size == filters

// The most blocks of filters that share one unrolling of the image.
const max_blocks = 4
const max_tiles = 8

internal fn Convolution.scratch_size(self) -> ScratchSize {
  blocks = min(max_blocks, @filters.ceil_div(lanes))
  ScratchSize { columns: @tiles_at_once() * @patch_size(), blocks: blocks * @patch_size() }
}

fn Convolution.patch_size(self) -> Size { @channels * @window.area() }

// More tiles keep the processor busier, as long as their columns stay in its nearest cache.
fn Convolution.tiles_at_once(self) -> Size {
  if @patch_size() > 150 { 2 } else if @filters > lanes / 2 { 4 } else { max_tiles }
}

spec fn Convolution.weights_of(self, filter: Int) -> [F32] {
  opaque

  require 0 <= filter < @filters

  claim result.size == @patch_size()
  claim every at in 0..@patch_size() {
    identical(result[at], @weights[filter * @patch_size() + at].to_f32())
  }

  singles_of(@weights[filter * @patch_size()..][..@patch_size()])
}

// The plain loop's total for a filter, on the patch for this row and column of the convolution.
pub spec fn Convolution.plain_total(
  self,
  input: [F16],
  shape: Shape,
  filter: Int,
  row: Int,
  column: Int,
  interval: Interval,
) -> F32 {
  require shape.channels == @channels, 0 <= filter < @filters

  dot_or_nan(@weights_of(filter), patch_of(input, shape, @window, row, column), interval)
}

// The totals that go into the output in this row and column, in the order of `Finish.output`.
internal spec fn Convolution.plain_totals(
  self,
  finish: Finish,
  input: [F16],
  shape: Shape,
  filter: Int,
  row: Int,
  column: Int,
  interval: Interval,
) -> [F32; 4] {
  require shape.channels == @channels, 0 <= filter < @filters

  (top, left) = if finish.has_pooling { (2 * row, 2 * column) } else { (row, column) }
  (bottom, right) = (top + finish.side() - 1, left + finish.side() - 1)
  [
    @plain_total(input, shape, filter, top, left, interval),
    @plain_total(input, shape, filter, bottom, left, interval),
    @plain_total(input, shape, filter, top, right, interval),
    @plain_total(input, shape, filter, bottom, right, interval),
  ]
}

internal spec fn Convolution.plain_output(
  self,
  finish: Finish,
  input: [F16],
  shape: Shape,
  filter: Int,
  row: Int,
  column: Int,
  interval: Interval,
) -> F16 {
  opaque

  require shape.channels == @channels, 0 <= filter < @filters

  totals = @plain_totals(finish, input, shape, filter, row, column, interval)
  finish.output(totals, @biases[filter].to_f32())
}

// Each lane is a pixel of the output, since a small network has many more of those than filters.
// `output_shape` is the shape after any pooling.
internal simd fn Convolution.apply(
  self,
  finish: Finish,
  input: [F16],
  input_shape: Shape,
  edit output: [F16],
  output_shape: Shape,
  edit scratch: Scratch,
  interval: Interval,
) {
  require input_shape.channels == @channels, input.size == input_shape.size()
  require output_shape.channels == @filters, output.size == output_shape.size()
  require scratch.fits(@scratch_size())

  proved require output_shape.height * finish.side() <= max_extent
  proved require output_shape.width * finish.side() <= max_extent

  claim never panics
  claim scratch.has_sizes_of(old scratch)
  claim if arithmetic_holds() {
    every filter in 0..@filters {
      every pixel in 0..output_shape.pixels() {
        (row, column) = (pixel / output_shape.width, pixel % output_shape.width)
        output[filter * output_shape.pixels() + pixel]
          == @plain_output(finish, input, input_shape, filter, row, column, interval)
      }
    }
  }

  proof @has_room(scratch)
  job = Job { layer: self, finish, input, input_shape, output_shape, interval }
  var sums = Sums.new(), totals = [F32(0); capacity * lanes]
  for base in 0..@filters by max_blocks * lanes {
    // The earlier banks have all their outputs.
    invariant job.has_channels(output, base)

    bank = @prepare(finish, base, input, interval, edit scratch)
    job.write_channels(bank, edit scratch, edit sums, edit totals, edit output)
  }

  proof job.ends(output)
}

// One call of `apply`.
type Job {
  layer: read Convolution,
  finish: Finish,
  input: [F16],
  input_shape: Shape,
  output_shape: Shape,
  interval: Interval,
}
  claim @input_shape.channels == @layer.channels and @input.size == @input_shape.size()
  claim @output_shape.channels == @layer.filters and @layer.patch_size() <= max_dot_size
  claim @output_shape.height * @finish.side() <= max_extent
  claim @output_shape.width * @finish.side() <= max_extent

// Writes all the outputs of a bank that has been prepared.
inline fn Job.write_channels(
  self,
  bank: Bank,
  edit scratch: Scratch,
  edit sums: Sums,
  edit totals: [F32; capacity * lanes],
  edit output: [F16],
) {
  proved require scratch.fits(@layer.scratch_size()), output.size == @output_shape.size()
  proved require @is_prepared(bank, scratch.blocks, scratch.methods),
    @has_channels(output, bank.base)

  claim scratch.has_sizes_of(old scratch) and @has_channels(output, bank.end())

  (tile_count, at_once) = (@finish.tile_count(@output_shape), @layer.tiles_at_once())
  (blocks, methods) = (scratch.blocks[..], scratch.methods[..])
  proof @begins_bank(output, bank)
  for start in 0..tile_count by at_once {
    invariant start % 2 == 0 and @has_tiles(output, bank, start)

    tiles = min(at_once, tile_count - start)
    edit columns = scratch.columns[..tiles * @layer.patch_size()]
    counts = @unroll_tiles(start, tiles, edit columns)
    batch = Batch {
      job: self,
      bank,
      blocks,
      methods,
      start,
      tiles,
      columns,
      pixel_counts: counts[..tiles],
    }

    batch.write_outputs(edit sums, edit totals, edit output)
  }

  proof @ends_bank(output, bank)
}

// Unrolls `tiles` tiles from `start` on, and returns how many pixels each one has.
inline fn Job.unroll_tiles(
  self,
  start: Size,
  tiles: Size,
  edit columns: [Row],
) -> [Size; max_tiles] {
  proved require tiles <= max_tiles, start + tiles <= @finish.tile_count(@output_shape)
  proved require columns.size == tiles * @size()

  claim @are_unrolled(start, tiles, columns, result)

  size = @layer.patch_size()
  var counts = [Size(0); max_tiles]
  for index in 0..tiles {
    tile = @finish.tile(@output_shape, start + index)
    unroll(@input, @input_shape, @layer.window, tile, edit columns.chunk(index, size))
    counts[index] = tile.count
    proof @unrolls(start + index, tile, columns.chunk(index, size))
  }

  counts
}

// A bank's blocks and methods, and the columns of `tiles` tiles from `start` on.
type Batch {
  job: read Job,
  bank: read Bank,
  blocks: [F16],
  methods: [Method?],
  start: Size,
  tiles: Size,
  columns: [Row],
  pixel_counts: [Size],
}
  claim 1 <= @tiles <= max_tiles and @start + @tiles <= @job.finish.tile_count(@job.output_shape)
  claim @start % 2 == 0 and (@tiles % 2 == 0 or not @job.finish.has_pooling)
  claim @columns.size == @tiles * @job.size() and @pixel_counts.size == @tiles
  claim @job.is_prepared(@bank, @blocks, @methods)
  claim @job.are_unrolled(@start, @tiles, @columns, @pixel_counts)

// Writes the outputs of the batch's tiles, a block of filters at a time.
inline fn Batch.write_outputs(
  self,
  edit sums: Sums,
  edit totals: [F32; capacity * lanes],
  edit output: [F16],
) {
  proved require output.size == @job.output_shape.size(), @job.has_tiles(output, @bank, @start)

  claim @job.has_tiles(output, @bank, @start + @tiles)

  pixels = @job.output_shape.pixels()
  proof @begins(output)
  for block in 0..@bank.filters.ceil_div(lanes) {
    invariant @has_blocks(output, block)

    (first, count) = (@bank.base + block * lanes, min(lanes, @bank.filters - block * lanes))
    biases = @job.layer.biases[first..][..count]
    edit found = totals[..@tiles * count * lanes]
    @find_totals(block, biases, edit sums, edit found)

    spec before = output
    @job.finish.store_tiles(
      found,
      biases,
      @start,
      @tiles,
      edit output[first * pixels..][..count * pixels],
    )
    proof @stores(block, found, before, output)
  }

  proof @ends(output)
}

// Works out a block's totals, leaving out those that estimates show can't matter.
inline fn Batch.find_totals(self, block: Size, biases: [F16], edit sums: Sums, edit totals: [F32]) {
  spec first = @bank.base + block * lanes
  proved require @has(block), totals.size == @tiles * @count(block) * lanes
  proved require biases == @job.layer.biases[first..][..@count(block)]

  claim @job.are_good(totals, first, @count(block), @start, @start + @tiles)

  (size, count) = (@job.layer.patch_size(), biases.size)
  (weights, methods) = (@blocks.chunk(block, size * lanes), @methods.chunk(block, size))
  var wanted = [u16(0); capacity]
  edit bits = wanted[..@tiles * count]
  want_all(@pixel_counts, count, edit bits)
  spec all = bits
  if @bank.spreads is some(spreads) {
    rule_out(@job.finish, weights, spreads[block], biases, @columns, edit bits)
  }

  proof @has_methods(block)
  multiply(
    weights,
    count,
    @columns,
    methods,
    @bank.is_safe,
    @job.interval,
    bits,
    edit sums,
    edit totals,
  )
  proof @gives_outputs(block, all, bits, totals)
}

// Sets a bit for each of each tile's pixels, for each of its filters.
inline fn want_all(counts: [Size], filters: Size, edit bits: [u16]) {
  proved require filters >= 1,
    bits.size == counts.size * filters,
    every count in counts { count <= lanes }

  claim every index, count in counts {
    every filter in 0..filters {
      every lane in 0..count { has_lane(bits[index * filters + filter], lane) }
    }
  }

  for index, count in counts {
    mask = u16((1 << count) - 1)
    bits.chunk(index, filters).fill(mask)
  }
}

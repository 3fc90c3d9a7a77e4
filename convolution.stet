// A convolution layer, and the loops that run it.
//
// Its filters are taken a group at a time (preparing.stet). For each group, the image is unrolled a
// batch of tiles at a time (columns.stet). Each block of the group then rules out the totals that
// can't matter (estimates.stet), works out the others (multiply.stet) and stores them
// (finish.stet).
part preparing, proofs/preparing, proofs/convolution

import half { F16 }
import ./arithmetic { arithmetic_holds, is_half }
import ./blocks { is_moved, is_regrouped, regroup }
import ./bound { can_bound, weighted_squares_of }
import ./bundles { capacity, has_lane }
import ./columns { Tile, unroll }
import ./dots { applies, max_dot_size }
import ./estimates { Contest, can_estimate, keeps_contenders, rule_out, spreads_of }
import ./finish { Finish }
import ./matrix { peak_of }
import ./multiply { Interval, Sums, filter_in, lane_in, methods_apply, multiply, row_method }
import ./pairs { Method, Row, fast_method, is_safe, lanes, zeros }
import ./peaks { covers, general_applies, is_covered, is_under, method_applies, zero_is_covered }
import ./plain { dot_or_nan, interval_is_capped, patch_of, singles_of, window_value }
import ./scratch { Scratch, ScratchSize }
import ./shapes { Extent, Shape, Window, max_extent }

// Each filter makes one channel of the output. The weights are in PyTorch's order: by filter, then
// channel, then row, then column.
pub data Convolution {
  channels: Extent,
  filters: Extent,
  window: Window,
  weights: List<F16>,
  biases: List<F16>,
} where weights.size == filters * channels * window.area() and biases.size == filters

// The most blocks of filters that share one unrolling of the image.
const max_blocks = 4
const max_tiles = 8

internal fn Convolution.scratch_size(self) -> ScratchSize {
  blocks = min(max_blocks, @filters.ceil_div(lanes))
  ScratchSize { columns: @tiles_at_once() * @patch_size(), blocks: blocks * @patch_size() }
}

fn Convolution.patch_size(self) -> Size { @channels * @window.area() }

// More tiles keep the processor busier, as long as their columns stay in its nearest cache.
fn Convolution.tiles_at_once(self) -> Size {
  if @patch_size() > 150 { 2 } else if @filters > lanes / 2 { 4 } else { max_tiles }
}

spec fn Convolution.weights_of(self, filter: Int) -> [F32] {
  opaque

  require 0 <= filter < @filters

  claim result.size == @patch_size()
  claim every at in 0..@patch_size() {
    identical(result[at], @weights[filter * @patch_size() + at].to_f32())
  }

  singles_of(@weights[filter * @patch_size()..][..@patch_size()])
}

// The plain loop's total for a filter, on the patch for this row and column of the convolution.
pub spec fn Convolution.plain_total(
  self,
  input: [F16],
  shape: Shape,
  filter: Int,
  row: Int,
  column: Int,
  interval: Interval,
) -> F32 {
  require shape.channels == @channels, 0 <= filter < @filters

  dot_or_nan(@weights_of(filter), patch_of(input, shape, @window, row, column), interval)
}

// The totals that go into the output in this row and column, in the order of `Finish.output`.
internal spec fn Convolution.plain_totals(
  self,
  finish: Finish,
  input: [F16],
  shape: Shape,
  filter: Int,
  row: Int,
  column: Int,
  interval: Interval,
) -> [F32; 4] {
  require shape.channels == @channels, 0 <= filter < @filters

  (top, left) = if finish.has_pooling { (2 * row, 2 * column) } else { (row, column) }
  (bottom, right) = (top + finish.side() - 1, left + finish.side() - 1)
  [
    @plain_total(input, shape, filter, top, left, interval),
    @plain_total(input, shape, filter, bottom, left, interval),
    @plain_total(input, shape, filter, top, right, interval),
    @plain_total(input, shape, filter, bottom, right, interval),
  ]
}

internal spec fn Convolution.plain_output(
  self,
  finish: Finish,
  input: [F16],
  shape: Shape,
  filter: Int,
  row: Int,
  column: Int,
  interval: Interval,
) -> F16 {
  opaque

  require shape.channels == @channels, 0 <= filter < @filters

  totals = @plain_totals(finish, input, shape, filter, row, column, interval)
  finish.output(totals, @biases[filter].to_f32())
}

// Each lane is a pixel of the output, since a small network has many more of those than filters.
// `output_shape` is the shape after any pooling.
internal simd fn Convolution.apply(
  self,
  finish: Finish,
  input: [F16],
  input_shape: Shape,
  edit output: [F16],
  output_shape: Shape,
  edit scratch: Scratch,
  interval: Interval,
) {
  require input_shape.channels == @channels, input.size == input_shape.size()
  require output_shape.channels == @filters, output.size == output_shape.size()
  require scratch.fits(@scratch_size())

  proved require output_shape.height * finish.side() <= max_extent
  proved require output_shape.width * finish.side() <= max_extent

  claim never panics
  claim scratch.has_sizes_of(old scratch)
  claim if arithmetic_holds() {
    every filter in 0..@filters {
      every pixel in 0..output_shape.pixels() {
        (row, column) = (pixel / output_shape.width, pixel % output_shape.width)
        output[filter * output_shape.pixels() + pixel]
          == @plain_output(finish, input, input_shape, filter, row, column, interval)
      }
    }
  }

  (pixels, size) = (output_shape.pixels(), @patch_size())
  (tile_count, at_once) = (finish.tile_count(output_shape), @tiles_at_once())
  proof @has_room(scratch)
  spec job = Job { layer: self, finish, input, input_shape, output_shape, interval }

  var sums = Sums.new(), totals = [F32(0); capacity * lanes], wanted = [u16(0); capacity]
  proof job.begins(output)
  for base in 0..@filters by max_blocks * lanes {
    invariant job.has_channels(output, base)

    group = @prepare(finish, base, input, interval, edit scratch)
    filters = group.filters
    spec (blocks, all_methods) = (scratch.blocks, scratch.methods)
    proof job.begins_filters(output, base, filters)
    for start in 0..tile_count by at_once {
      invariant start % 2 == 0 and job.has_outputs(output, base, base, base + filters, start, start)

      tiles = min(at_once, tile_count - start)
      edit columns = scratch.columns[..tiles * size]
      var counts = [Size(0); max_tiles]
      for index in 0..tiles {
        invariant every done in 0..index {
          job.is_tile(start + done, columns.chunk(done, size))
            and counts[done] == job.count(start + done)
        }

        spec before = columns
        tile = finish.tile(output_shape, start + index)
        unroll(input, input_shape, @window, tile, edit columns.chunk(index, size))
        counts[index] = tile.count
        proof job.unrolls(start + index, tile, columns.chunk(index, size))
        prove every done in 0..index {
          identical(columns.chunk(done, size), before.chunk(done, size))
        }
      }

      spec batch = Batch { job, group, blocks, methods: all_methods, start, tiles, columns }

      proof job.begins_tiles(output, base, filters, start, start + tiles)
      for block in 0..filters.ceil_div(lanes) {
        invariant job.has_outputs(
          output,
          base,
          base + block * lanes,
          base + filters,
          start,
          start + tiles,
        )

        (first, count) = (base + block * lanes, min(lanes, filters - block * lanes))
        (weights, biases) = (scratch.blocks.chunk(block, size * lanes), @biases[first..][..count])
        edit bits = wanted[..tiles * count]
        want_all(counts[..tiles], count, edit bits)
        spec all = bits
        if group.spreads is some(known) {
          rule_out(finish, weights, known[block], biases, columns, edit bits)
        }

        methods = scratch.methods.chunk(block, size)
        proof batch.has_methods(block)
        edit found = totals[..bits.size * lanes]
        multiply(
          weights,
          count,
          columns,
          methods,
          group.is_safe,
          interval,
          bits,
          edit sums,
          edit found,
        )

        spec earlier = output
        finish.store_tiles(
          found,
          biases,
          start,
          tiles,
          edit output[first * pixels..][..count * pixels],
        )
        proof batch.gives_outputs(block, all, bits, found)
        proof job.stores(
          earlier,
          output,
          found,
          base,
          first,
          count,
          base + filters,
          start,
          start + tiles,
        )
      }

      proof job.ends_tiles(
        output,
        base,
        filters,
        base + filters.ceil_div(lanes) * lanes,
        start,
        start + tiles,
      )
    }

    proof job.ends_filters(output, base, filters)
  }

  proof job.ends(output)
}

// Sets a bit for each of each tile's pixels, for each of its filters.
inline fn want_all(counts: [Size], filters: Size, edit bits: [u16]) {
  proved require filters >= 1,
    bits.size == counts.size * filters,
    every count in counts { count <= lanes }

  claim every index, count in counts {
    every filter in 0..filters {
      every lane in 0..count { has_lane(bits[index * filters + filter], lane) }
    }
  }

  for index, count in counts {
    mask = u16((1 << count) - 1)
    bits.chunk(index, filters).fill(mask)
  }
}

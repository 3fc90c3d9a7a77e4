// Joins unrolling, the blocks, the estimates, the paired loop and storing into a layer's outputs.
part of convolution

spec fn Bank.end(self) -> Int { @base + @filters }

spec fn Job.size(self) -> Int { @layer.patch_size() }
spec fn Job.steps(self) -> Int { min(@interval, @size()) }

spec fn Job.is_prepared(self, bank: Bank, blocks: [F16], methods: [Method?]) -> Bool {
  @layer.is_prepared(@finish, bank, @input, @steps(), blocks, methods)
}

// The number of a tile's lanes that have a pixel.
spec fn Job.count(self, tile: Int) -> Int {
  min(lanes, @output_shape.pixels() * @finish.side() - tile / @finish.side() * lanes)
}

// The row and the column of the convolution that a tile's lane has.
spec fn Job.pixel(self, tile: Int, lane: Int) -> (Int, Int) {
  (at, across) = (tile / @finish.side() * lanes + lane, @output_shape.width * @finish.side())
  (at / across * @finish.side() + tile % @finish.side(), at % across)
}

spec fn Job.patch(self, tile: Int, lane: Int) -> [F32] {
  patch_of(@input, @input_shape, @layer.window, @pixel(tile, lane).0, @pixel(tile, lane).1)
}

spec fn Job.is_tile(self, tile: Int, rows: [Row]) -> Bool {
  opaque

  rows.size == @size() and every at in 0..rows.size {
    every lane in 0..lanes {
      identical(rows[at][lane], if lane < @count(tile) { @patch(tile, lane)[at] } else { 0.0 })
    }
  }
}

// Whether `columns` begins with `tiles` tiles from `start` on, and `counts` with their pixel
// counts.
spec fn Job.are_unrolled(self, start: Int, tiles: Int, columns: [Row], counts: [Size]) -> Bool {
  tiles <= counts.size and tiles * @size() <= columns.size <= 1 << 48 and every index in 0..tiles {
    @is_tile(start + index, columns.chunk(index, @size()))
      and counts[index] == @count(start + index)
  }
}

spec fn Job.output(self, filter: Int, pixel: Int) -> F16 {
  require 0 <= filter < @layer.filters

  (row, column) = (pixel / @output_shape.width, pixel % @output_shape.width)
  @layer.plain_output(@finish, @input, @input_shape, filter, row, column, @interval)
}

// Whether every output is there for the filters before `end`.
spec fn Job.has_channels(self, output: [F16], end: Int) -> Bool {
  opaque

  output.size == @output_shape.size() and every filter in 0..min(end, @layer.filters) {
    every pixel in 0..@output_shape.pixels() {
      if arithmetic_holds() {
        output[filter * @output_shape.pixels() + pixel] == @output(filter, pixel)
      }
    }
  }
}

// Whether the filters before `base` have all their outputs, those before `next` have the outputs of
// the tiles before `later`, and the rest before `end` have those of the tiles before `start`.
spec fn Job.has_outputs(
  self,
  output: [F16],
  base: Int,
  next: Int,
  end: Int,
  start: Int,
  later: Int,
) -> Bool {
  opaque

  output.size == @output_shape.size() and every filter in 0..min(end, @layer.filters) {
    every pixel in 0..@output_shape.pixels() {
      is_done =
        filter < base or pixel < @finish.outputs_before(if filter < next { later } else { start })
      if arithmetic_holds() and is_done {
        output[filter * @output_shape.pixels() + pixel] == @output(filter, pixel)
      }
    }
  }
}

// Whether a bank has the outputs of the tiles before `end`, and earlier banks have all theirs.
spec fn Job.has_tiles(self, output: [F16], bank: Bank, end: Int) -> Bool {
  @has_outputs(output, bank.base, bank.base, bank.end(), end, end)
}

proof fn Convolution.has_room(self, scratch: Scratch) {
  require scratch.fits(@scratch_size()), scratch.blocks.size <= 1 << 48

  claim @patch_size() <= max_dot_size
  claim every count in 1..=min(max_blocks, @filters.ceil_div(lanes)) {
    count * @patch_size() <= min(scratch.methods.size, scratch.blocks.size / lanes)
  }
}

proof fn Job.begins_bank(self, output: [F16], bank: Bank) {
  require @has_channels(output, bank.base)

  claim @has_tiles(output, bank, 0)
}

proof fn Job.ends_bank(self, output: [F16], bank: Bank) {
  require @has_tiles(output, bank, @finish.tile_count(@output_shape))

  claim @has_channels(output, bank.end())
}

proof fn Job.ends(self, output: [F16]) {
  require @has_channels(output, @layer.filters)

  claim output.size == @output_shape.size() and every filter in 0..@layer.filters {
    every pixel in 0..@output_shape.pixels() {
      if arithmetic_holds() {
        output[filter * @output_shape.pixels() + pixel] == @output(filter, pixel)
      }
    }
  }
}

proof fn Job.unrolls(self, index: Int, tile: Tile, rows: [Row]) {
  require rows.size == @size(), tile.count == @count(index)
  require every lane in 0..lanes {
    (tile.row_of(lane), tile.column_of(lane)) == @pixel(index, lane)
  }

  require every at in 0..rows.size {
    every lane in 0..lanes {
      identical(
        rows[at][lane],
        if lane < tile.count {
          tile.patch_value(@input, @input_shape, @layer.window, lane, at)
        } else {
          0.0
        },
      )
    }
  }

  claim @is_tile(index, rows)
}

// Whether `store_tiles` makes the right outputs of these totals, for `count` filters from `first`
// on.
spec fn Job.are_good(self, totals: [F32], first: Int, count: Int, start: Int, later: Int) -> Bool {
  opaque

  first >= 0 and count >= 0 and first + count <= @layer.filters and every filter in 0..count {
    every pixel in @finish.outputs_before(start)..min(
      @output_shape.pixels(),
      @finish.outputs_before(later),
    ) {
      if arithmetic_holds() {
        @finish.output_at(
          totals,
          @layer.biases[first..][..count],
          filter,
          pixel - @finish.outputs_before(start),
        ) == @output(first + filter, pixel)
      }
    }
  }
}

spec fn Batch.has(self, block: Int) -> Bool { 0 <= block < @bank.filters.ceil_div(lanes) }
spec fn Batch.count(self, block: Int) -> Int { min(lanes, @bank.filters - block * lanes) }

spec fn Batch.block(self, block: Int) -> [F16] {
  require @has(block)

  @blocks.chunk(block, @job.size() * lanes)
}

spec fn Batch.lane(self, tile: Int, lane: Int) -> [F32] {
  require 0 <= tile < @tiles, 0 <= lane < lanes

  lane_in(@columns, tile * @job.size(), @job.size(), lane)
}

spec fn Batch.contest(self, block: Int, spreads: Row) -> Contest {
  require @has(block)

  biases = @job.layer.biases[@bank.base + block * lanes..][..@count(block)]
  Contest {
    finish: @job.finish,
    block: @block(block),
    spreads,
    biases,
    columns: @columns,
    tiles: @tiles,
  }
}

proof fn Batch.has_filter(self, block: Int, filter: Int) {
  require @has(block), 0 <= filter < @count(block)

  claim identical(
    filter_in(@block(block), filter),
    @job.layer.weights_of(@bank.base + block * lanes + filter),
  )

  unfold @job.layer.has_weights(@bank.base, @bank.filters, @blocks)
}

proof fn Batch.has_patch(self, tile: Int, lane: Int) {
  require 0 <= tile < @tiles, 0 <= lane < lanes

  claim if lane < @job.count(@start + tile) {
    identical(@lane(tile, lane), @job.patch(@start + tile, lane))
  }

  claim every at in 0..@job.size() {
    reads(@job.input, @job.layer.channels, at / @job.layer.window.area(), @lane(tile, lane)[at])
  }

  rows = @columns.chunk(tile, @job.size())
  unfold @job.is_tile(@start + tile, rows)
  prove every at in 0..@job.size() {
    reads(@job.input, @job.layer.channels, at / @job.layer.window.area(), rows[at][lane])
  } by {
    (window, pixel) = (@job.layer.window, @job.pixel(@start + tile, lane))
    patch_reads(
      @job.input,
      @job.input_shape,
      window,
      window.down.corner(pixel.0),
      window.across.corner(pixel.1),
      at,
    )
  }
}

proof fn patch_reads(input: [F16], shape: Shape, window: Window, top: Int, left: Int, at: Int) {
  channel = at / window.area()

  require input.size == shape.size(), 0 <= at < shape.channels * window.area()

  claim reads(input, shape.channels, channel, window_value(input, shape, window, top, left, at))
  claim reads(input, shape.channels, channel, 0.0)

  prove at / window.across.kernel / window.down.kernel == channel
  prove input.size / shape.channels == shape.pixels()
}

proof fn Batch.method_applies(self, block: Int, tile: Int, at: Int, filter: Int, lane: Int) {
  require arithmetic_holds(), @has(block), 0 <= tile < @tiles, 0 <= at < @job.size()
  require 0 <= filter < @count(block), 0 <= lane < lanes

  claim applies(
    row_method(@methods[block * @job.size() + at], @bank.is_safe),
    filter_in(@block(block), filter)[at],
    @lane(tile, lane)[at],
    @job.steps(),
    @bank.is_safe,
  )

  @has_filter(block, filter)
  @has_patch(tile, lane)
  prove @job.layer.has_methods(
    @bank.base,
    @bank.filters,
    @job.input,
    @job.steps(),
    @methods,
    @bank.is_safe,
  )
  unfold @job.layer.has_methods(
    @bank.base,
    @bank.filters,
    @job.input,
    @job.steps(),
    @methods,
    @bank.is_safe,
  )
  (number, value) = (block * lanes + filter, @lane(tile, lane)[at])
  prove reads(@job.input, @job.layer.channels, at / @job.layer.window.area(), value)
  prove applies(
    row_method(@methods[number / lanes * @job.size() + at], @bank.is_safe),
    @job.layer.weights_of(@bank.base + number)[at],
    value,
    @job.steps(),
    @bank.is_safe,
  )
}

// Each row of a block has a method that applies, as `multiply` needs.
proof fn Batch.has_methods(self, block: Int) {
  require @has(block)

  methods = @methods.chunk(block, @job.size())

  claim if arithmetic_holds() {
    methods_apply(
      @block(block),
      @count(block),
      @columns,
      @tiles,
      methods,
      @job.interval,
      @bank.is_safe,
    )
  }

  if arithmetic_holds() {
    prove every tile in 0..@tiles {
      every at, method in methods {
        every filter in 0..@count(block) {
          every lane in 0..lanes {
            applies(
              row_method(method, @bank.is_safe),
              filter_in(@block(block), filter)[at],
              @lane(tile, lane)[at],
              @job.steps(),
              @bank.is_safe,
            )
          }
        }
      }
    } by {
      @method_applies(block, tile, at, filter, lane)
    }
  }
}

// What `rule_out` and `multiply` leave for a block, whose bits were `all` at first.
spec fn Batch.is_multiplied(self, block: Int, all: [u16], bits: [u16], totals: [F32]) -> Bool {
  count = @count(block)
  @has(block)
    and all.size == @tiles * count
    and bits.size == all.size
    and totals.size == all.size * lanes
    and (if @bank.spreads is some(known) {
      keeps_contenders(@contest(block, known[block]), all, bits)
    } else {
      bits == all
    })
    and (every tile in 0..@tiles {
      every filter in 0..count {
        every lane in 0..@job.count(@start + tile) { has_lane(all[tile * count + filter], lane) }
      }
    })
    and if arithmetic_holds() {
      every tile in 0..@tiles {
        every filter in 0..count {
          every lane in 0..lanes {
            total = totals[(tile * count + filter) * lanes + lane]
            identical(
              total,
              dot_or_nan(filter_in(@block(block), filter), @lane(tile, lane), @job.interval),
            ) or (total == -F32.infinity() and not has_lane(bits[tile * count + filter], lane))
          }
        }
      }
    }
}

// A total is the plain one, unless the estimates have ruled it out.
proof fn Batch.has_total(
  self,
  block: Int,
  all: [u16],
  bits: [u16],
  totals: [F32],
  tile: Int,
  filter: Int,
  lane: Int,
) {
  require arithmetic_holds(), @is_multiplied(block, all, bits, totals)
  require 0 <= tile < @tiles, 0 <= filter < @count(block), 0 <= lane < @job.count(@start + tile)

  (row, pixel) = (tile * @count(block) + filter, @job.pixel(@start + tile, lane))
  plain = @job.layer.plain_total(
    @job.input,
    @job.input_shape,
    @bank.base + block * lanes + filter,
    pixel.0,
    pixel.1,
    @job.interval,
  )

  claim identical(
    plain,
    dot_or_nan(filter_in(@block(block), filter), @lane(tile, lane), @job.steps()),
  )
  claim identical(totals[row * lanes + lane], plain)
    or (totals[row * lanes + lane] == -F32.infinity()
      and @bank.spreads is some(known)
      and not @contest(block, known[block]).is_contender(tile, filter, lane))

  @has_filter(block, filter)
  @has_patch(tile, lane)
  interval_is_capped(filter_in(@block(block), filter), @lane(tile, lane), @job.interval)
  prove row < all.size and has_lane(all[row], lane)
  prove row / @count(block) == tile and row % @count(block) == filter
}

proof fn Batch.is_fair(self, block: Int, known: [Row; max_blocks], filter: Int) {
  require arithmetic_holds(),
    identical(@bank.spreads, some(known)),
    @has(block),
    0 <= filter < @count(block)

  claim @contest(block, known[block]).is_fair(filter, @job.steps())

  weights = filter_in(@block(block), filter)
  prove @job.layer.biases[@bank.base..][..@bank.filters][block * lanes + filter].to_f32()
    .is_finite()
  prove are_spreads(@block(block), @job.steps(), known[block])
  prove every tile in 0..@tiles {
    every lane in 0..lanes {
      every at in 0..@job.size() {
        applies(:careful, weights[at], @lane(tile, lane)[at], @job.steps(), true)
      }
    }
  } by {
    @method_applies(block, tile, at, filter, lane)
  }

  prove every tile in 0..@tiles {
    every lane in 0..lanes { can_bound(weights, @lane(tile, lane), @job.steps()) }
  }
}

// The lanes of a pooling window are next to each other, in two tiles.
proof fn Job.has_window(self, tile: Int, lane: Int, pixel: Int) {
  (row, column) = (pixel / @output_shape.width, pixel % @output_shape.width)

  require tile >= 0, 0 <= lane < lanes, pixel < @output_shape.pixels()
  require if @finish.has_pooling {
    tile % 2 == 0 and lane % 2 == 0 and pixel == tile * 4 + lane / 2
  } else {
    pixel == tile * lanes + lane
  }

  claim if not @finish.has_pooling { lane < @count(tile) and @pixel(tile, lane) == (row, column) }
  claim if @finish.has_pooling {
    lane + 1 < @count(tile)
      and @count(tile + 1) == @count(tile)
      and @pixel(tile, lane) == (2 * row, 2 * column)
      and @pixel(tile + 1, lane) == (2 * row + 1, 2 * column)
      and @pixel(tile, lane + 1) == (2 * row, 2 * column + 1)
      and @pixel(tile + 1, lane + 1) == (2 * row + 1, 2 * column + 1)
  }

  if @finish.has_pooling {
    prove 2 * pixel / (@output_shape.width * 2) == row
      and (2 * pixel + 1) / (@output_shape.width * 2) == row
  }
}

// A window's totals give the output of its pixel.
proof fn Batch.gives_output(
  self,
  block: Int,
  all: [u16],
  bits: [u16],
  totals: [F32],
  filter: Int,
  at: Int,
) {
  (finish, count, first) = (@job.finish, @count(block), @bank.base + block * lanes)
  pixel = finish.outputs_before(@start) + at

  require arithmetic_holds(), @is_multiplied(block, all, bits, totals), 0 <= filter < count
  require at >= 0, pixel < min(@job.output_shape.pixels(), finish.outputs_before(@start + @tiles))

  claim finish.output_at(totals, @job.layer.biases[first..][..count], filter, at)
    == @job.output(first + filter, pixel)

  (tile, lane) = if finish.has_pooling {
    (at / 8 * 2, at % 8 * 2)
  } else {
    (at / lanes, at % lanes)
  }

  (below, right) = (tile + finish.side() - 1, lane + finish.side() - 1)
  prove below < @tiles
  @job.has_window(@start + tile, lane, pixel)
  @has_total(block, all, bits, totals, tile, filter, lane)
  @has_total(block, all, bits, totals, below, filter, lane)
  @has_total(block, all, bits, totals, tile, filter, right)
  @has_total(block, all, bits, totals, below, filter, right)

  (weights, bias) = (filter_in(@block(block), filter), @job.layer.biases[first + filter].to_f32())
  plain = [
    dot_or_nan(weights, @lane(tile, lane), @job.steps()),
    dot_or_nan(weights, @lane(below, lane), @job.steps()),
    dot_or_nan(weights, @lane(tile, right), @job.steps()),
    dot_or_nan(weights, @lane(below, right), @job.steps()),
  ]

  (upper, lower) = ((tile * count + filter) * lanes, (below * count + filter) * lanes)
  prove lower + lanes <= totals.size and upper <= lower
  kept = [totals[upper + lane], totals[lower + lane], totals[upper + right], totals[lower + right]]
  prove finish.output_at(totals, @job.layer.biases[first..][..count], filter, at)
      == finish.output(kept, bias) by {
    unfold finish.output_at(totals, @job.layer.biases[first..][..count], filter, at)
    cases finish.has_pooling
  }

  prove @job.output(first + filter, pixel) == finish.output(plain, bias) by {
    width = @job.output_shape.width
    unfold @job.layer.plain_output(
      finish,
      @job.input,
      @job.input_shape,
      first + filter,
      pixel / width,
      pixel % width,
      @job.interval,
    )
    cases finish.has_pooling
  }

  if @bank.spreads is some(known) {
    @is_fair(block, known, filter)
    @contest(block, known[block]).only_drops_losers(@job.steps(), tile, filter, lane, plain, kept)
  } else {
    prove identical(kept, plain)
  }
}

proof fn Batch.gives_outputs(self, block: Int, all: [u16], bits: [u16], totals: [F32]) {
  (finish, count, first) = (@job.finish, @count(block), @bank.base + block * lanes)

  require @is_multiplied(block, all, bits, totals)

  claim @job.are_good(totals, first, count, @start, @start + @tiles)

  prove every filter in 0..count {
    every pixel in finish.outputs_before(@start)..min(
      @job.output_shape.pixels(),
      finish.outputs_before(@start + @tiles),
    ) {
      if arithmetic_holds() {
        finish.output_at(
          totals,
          @job.layer.biases[first..][..count],
          filter,
          pixel - finish.outputs_before(@start),
        ) == @job.output(first + filter, pixel)
      }
    }
  } by {
    @gives_output(block, all, bits, totals, filter, pixel - finish.outputs_before(@start))
  }
}

// Whether the first `count` blocks have the outputs of the batch's tiles, as well as all before.
spec fn Batch.has_blocks(self, output: [F16], count: Int) -> Bool {
  next = @bank.base + count * lanes
  @job.has_outputs(output, @bank.base, next, @bank.end(), @start, @start + @tiles)
}

proof fn Batch.begins(self, output: [F16]) {
  require @job.has_tiles(output, @bank, @start)

  claim @has_blocks(output, 0)
}

proof fn Batch.stores(self, block: Int, totals: [F32], before: [F16], output: [F16]) {
  (first, count) = (@bank.base + block * lanes, @count(block))
  (pixels, later) = (@job.output_shape.pixels(), @start + @tiles)

  require @has(block), before.size == @job.output_shape.size(), output.size == before.size
  require @has_blocks(before, block), @job.are_good(totals, first, count, @start, later)
  require output[..first * pixels] == before[..first * pixels],
    output[first * pixels + count * pixels..] == before[first * pixels + count * pixels..]
  require @job.finish.has_stored(
    totals,
    @job.layer.biases[first..][..count],
    @start,
    later,
    pixels,
    before[first * pixels..][..count * pixels],
    output[first * pixels..][..count * pixels],
  )

  claim @has_blocks(output, block + 1)

  unfold @job.are_good(totals, first, count, @start, later)
  prove every filter in 0..@bank.end() {
    every pixel in 0..pixels {
      is_done = filter < @bank.base
        or pixel < @job.finish.outputs_before(if filter < first + lanes { later } else { @start })
      if arithmetic_holds() and is_done {
        output[filter * pixels + pixel] == @job.output(filter, pixel)
      }
    }
  } by {
    at = filter * pixels + pixel
    if filter < first {
      prove output[..first * pixels][at] == before[at]
    } else if filter >= first + count {
      prove output[first * pixels + count * pixels..][at - first * pixels - count * pixels]
        == before[at]
    }
  }
}

proof fn Batch.ends(self, output: [F16]) {
  require @has_blocks(output, @bank.filters.ceil_div(lanes))

  claim @job.has_tiles(output, @bank, @start + @tiles)
}

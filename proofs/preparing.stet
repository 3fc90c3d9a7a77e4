// Why `prepare` leaves each filter's weights in its block, with methods that apply to them.
part of convolution

// Whether a patch could have `x` among its values from this channel.
spec fn reads(input: [F16], channels: Extent, channel: Int, x: F32) -> Bool {
  opaque

  pixels = input.size / channels
  identical(x, 0.0) or any at in channel * pixels..channel * pixels + pixels {
    0 <= at < input.size and identical(x, input[at].to_f32())
  }
}

proof fn reads_a_half(input: [F16], channels: Extent, channel: Int, x: F32) {
  require arithmetic_holds(), reads(input, channels, channel, x)

  claim is_half(x)

  // Without these steps, the search is too long for an importer's release.
  unfold reads(input, channels, channel, x)
  prove is_half(0.0)  // This is the padding.
  are_halves(input)   // These are the image's values.
}

// What `prepare` leaves for a bank of filters.
spec fn Convolution.is_prepared(
  self,
  finish: Finish,
  bank: Bank,
  input: [F16],
  steps: Size,
  blocks: [F16],
  methods: [Method?],
) -> Bool {
  (base, filters) = (bank.base, bank.filters)
  (size, count) = (@patch_size(), filters.ceil_div(lanes))
  base + filters <= @filters
    and 1 <= steps <= size <= max_dot_size
    and count * size <= min(methods.size, blocks.size / lanes)
    and @has_weights(base, filters, blocks)
    and @has_methods(base, filters, input, steps, methods, bank.is_safe)
    and if bank.spreads is some(known) {
      bank.is_safe
        and (finish.has_relu or finish.has_pooling)
        and size <= 16_384
        and steps <= 64
        and (every block in 0..count {
          are_spreads(blocks.chunk(block, size * lanes), steps, known[block])
        })
        and if arithmetic_holds() {
          every bias in @biases[base..][..filters] { bias.to_f32().is_finite() }
        }
    }
}

spec fn Convolution.has_weights(self, base: Size, filters: Size, blocks: [F16]) -> Bool {
  opaque

  size = @patch_size()
  base + filters <= @filters
    and filters.ceil_div(lanes) * size * lanes <= blocks.size <= 1 << 48
    and every filter in 0..filters {
      identical(
        filter_in(blocks.chunk(filter / lanes, size * lanes), filter % lanes),
        @weights_of(base + filter),
      )
    }
}

// Whether each weight's method applies to every value that it could be multiplied by.
spec fn Convolution.has_methods(
  self,
  base: Size,
  filters: Size,
  input: [F16],
  steps: Size,
  methods: [Method?],
  is_safe: Bool,
) -> Bool {
  opaque

  size = @patch_size()
  base + filters <= @filters
    and filters.ceil_div(lanes) * size <= methods.size
    and 1 <= steps <= max_dot_size
    and every filter in 0..filters {
      every at in 0..size {
        every x: F32 {
          if arithmetic_holds() and reads(input, @channels, at / @window.area(), x) {
            applies(
              row_method(methods[filter / lanes * size + at], is_safe),
              @weights_of(base + filter)[at],
              x,
              steps,
              is_safe,
            )
          }
        }
      }
    }
}

spec fn are_spreads(block: [F16], steps: Size, spreads: Row) -> Bool {
  1 <= steps <= max_dot_size and block.size <= 1 << 48 and every lane in 0..lanes {
    identical(
      spreads[lane],
      weighted_squares_of(filter_in(block, lane), steps, block.size / lanes).sqrt(),
    )
  }
}

proof fn Convolution.has_weights_of(
  self,
  base: Size,
  filters: Size,
  weights: [F16],
  blocks: [F16],
) {
  (size, count) = (@patch_size(), filters.ceil_div(lanes))

  require 1 <= filters,
    base + filters <= @filters,
    weights == @weights[base * size..][..filters * size]
  require is_regrouped(weights, size, blocks, count)

  claim @has_weights(base, filters, blocks)
  claim every at in 0..count * size * lanes { weights.has(blocks[at]) }

  prove every filter in 0..filters {
    identical(
      filter_in(blocks.chunk(filter / lanes, size * lanes), filter % lanes),
      @weights_of(base + filter),
    )
  } by {
    prove every at in 0..size {
      blocks.chunk(filter / lanes, size * lanes)[at * lanes + filter % lanes]
        == @weights[(base + filter) * size + at]
    } by {
      is_in_its_block(weights, filters, size, blocks, filter / lanes, at, filter % lanes)
    }
  }

  prove every at in 0..count * size * lanes { weights.has(blocks[at]) } by {
    (block, row) = (at / lanes / size, at / lanes % size)
    is_in_its_block(weights, filters, size, blocks, block, row, at % lanes)

    // A spare lane repeats the last filter.
    prove blocks[at] == weights[min(block * lanes + at % lanes, filters - 1) * size + row]
  }
}

proof fn is_in_its_block(
  weights: [F16],
  filters: Size,
  size: Size,
  blocks: [F16],
  block: Int,
  at: Int,
  lane: Int,
) {
  require weights.size == filters * size,
    is_regrouped(weights, size, blocks, filters.ceil_div(lanes))
  require 0 <= block < filters.ceil_div(lanes), 0 <= at < size, 0 <= lane < lanes

  claim blocks[(block * size + at) * lanes + lane]
    == weights[min(block * lanes + lane, filters - 1) * size + at]

  part = weights[block * size * lanes..min(weights.size, (block + 1) * size * lanes)]
  prove is_moved(part, size, blocks.chunk(block, size * lanes), size)
  prove blocks.chunk(block, size * lanes)[at * lanes + lane]
    == part[min(lane * size, part.size - size) + at]
}

// Whether a method applies to each of a row's weights, on any value that's under the peak.
spec fn suits_row(method: Method?, row: [F16], peak: F32, steps: Size) -> Bool {
  opaque

  1 <= steps <= max_dot_size and every weight in row {
    every x: F32 {
      if arithmetic_holds() and is_under(x, peak) {
        applies(method, weight.to_f32(), x, steps, true)
      }
    }
  }
}

proof fn picks_for_row(row: [F16], row_peak: F16, heaviest: F16, peak: F32, steps: Size) {
  method = fast_method(row_peak.to_f32() * peak)

  require 1 <= steps <= max_dot_size, is_safe(heaviest.to_f32() * peak, steps)
  require every weight in row { covers(row_peak, weight) and covers(heaviest, weight) }

  claim suits_row(method, row, peak, steps) and if peak == 0.0 { suits_row(none, row, peak, steps) }

  prove every weight in row {
    every x: F32 {
      if arithmetic_holds() and is_under(x, peak) {
        applies(method, weight.to_f32(), x, steps, true)
          and if peak == 0.0 { applies(none, weight.to_f32(), x, steps, true) }
      }
    }
  } by {
    is_covered(row_peak, weight)
    is_covered(heaviest, weight)
    method_applies(weight.to_f32(), x, (row_peak.to_f32(), peak), (heaviest.to_f32(), peak), steps)
  }
}

// The padding, and each value of a channel, is under that channel's peak.
proof fn Convolution.has_peak(self, input: [F16], channel: Size, peak: F16) {
  pixels = input.size / @channels

  require channel < @channels, peak.bits() <= 0x7fff
  require every value in input.chunk(channel, pixels) { covers(peak, value) }

  claim every x: F32 {
    if arithmetic_holds() and reads(input, @channels, channel, x) { is_under(x, peak.to_f32()) }
  }

  if arithmetic_holds() {
    zero_is_covered(peak)
    prove every at in channel * pixels..channel * pixels + pixels {
      is_under(input[at].to_f32(), peak.to_f32())
    }
  }
}

// Whether a block's methods suit its weights, in the rows for the first `count` channels.
spec fn Convolution.has_chosen(
  self,
  input: [F16],
  blocks: [F16],
  methods: [Method?],
  steps: Size,
  block: Int,
  count: Int,
) -> Bool {
  size = @patch_size()
  block >= 0
    and count <= @channels
    and block * size + size <= min(methods.size, blocks.size / lanes)
    and blocks.size <= 1 << 48
    and every at in 0..count * @window.area() {
      suits_channel(
        methods[block * size + at],
        blocks.chunk(block * size + at, lanes),
        input,
        @channels,
        at / @window.area(),
        steps,
      )
    }
}

spec fn suits_channel(
  method: Method?,
  row: [F16],
  input: [F16],
  channels: Extent,
  channel: Int,
  steps: Size,
) -> Bool {
  opaque

  1 <= steps <= max_dot_size and every weight in row {
    every x: F32 {
      if arithmetic_holds() and reads(input, channels, channel, x) {
        applies(method, weight.to_f32(), x, steps, true)
      }
    }
  }
}

proof fn Convolution.chooses(
  self,
  input: [F16],
  blocks: [F16],
  before: [Method?],
  methods: [Method?],
  steps: Size,
  count: Size,
  block: Size,
  channel: Size,
  peak: F32,
) {
  (size, area) = (@patch_size(), @window.area())
  first = block * size + channel * area

  require block < count,
    channel < @channels,
    methods.size == before.size,
    first + area <= min(methods.size, blocks.size / lanes)
  require every each in 0..count {
    @has_chosen(
      input,
      blocks,
      before,
      steps,
      each,
      if each < block { channel + 1 } else { channel },
    )
  }

  require every x: F32 {
    if arithmetic_holds() and reads(input, @channels, channel, x) { is_under(x, peak) }
  }

  require every at in 0..methods.size { first <= at < first + area or methods[at] == before[at] }
  require every at in 0..area {
    suits_row(
      methods[first + at],
      blocks[first * lanes..][..area * lanes].chunk(at, lanes),
      peak,
      steps,
    )
  }

  claim every each in 0..count {
    @has_chosen(
      input,
      blocks,
      methods,
      steps,
      each,
      if each <= block { channel + 1 } else { channel },
    )
  }

  prove every at in channel * area..channel * area + area {
    suits_channel(
      methods[block * size + at],
      blocks.chunk(block * size + at, lanes),
      input,
      @channels,
      at / area,
      steps,
    )
  } by {
    prove at / area == channel
  }
}

proof fn Convolution.methods_are_good(
  self,
  base: Size,
  filters: Size,
  input: [F16],
  steps: Size,
  blocks: [F16],
  methods: [Method?],
  safe: Bool,
) {
  (size, count) = (@patch_size(), filters.ceil_div(lanes))

  require 1 <= steps <= max_dot_size,
    count * size <= min(methods.size, blocks.size / lanes),
    base + filters <= @filters
  require @has_weights(base, filters, blocks)
  require if safe {
    every block in 0..count { @has_chosen(input, blocks, methods, steps, block, @channels) }
  }

  claim @has_methods(base, filters, input, steps, methods, safe)

  prove every filter in 0..filters {
    every at in 0..size {
      every x: F32 {
        if arithmetic_holds() and reads(input, @channels, at / @window.area(), x) {
          applies(
            row_method(methods[filter / lanes * size + at], safe),
            @weights_of(base + filter)[at],
            x,
            steps,
            safe,
          )
        }
      }
    }
  } by {
    row = filter / lanes * size + at
    weight = blocks[row * lanes + filter % lanes]
    prove identical(
      filter_in(blocks.chunk(filter / lanes, size * lanes), filter % lanes)[at],
      weight.to_f32(),
    )
    if safe {
      prove @has_chosen(input, blocks, methods, steps, filter / lanes, @channels)
      prove suits_channel(
        methods[row],
        blocks.chunk(row, lanes),
        input,
        @channels,
        at / @window.area(),
        steps,
      )
    } else {
      reads_a_half(input, @channels, at / @window.area(), x)
    }
  }
}

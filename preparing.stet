// Gets a bank of a convolution's filters ready for one image. It regroups their weights, finds out
// whether a sum could overflow, and picks a method for each row.
part of convolution

// The filters from `base` on that share one unrolling of the image. They're safe if none of their
// sums can overflow. Each block has its spreads, if estimates can rule any totals out.
data Bank { base: Size, filters: Size, is_safe: Bool, spreads: [Row; max_blocks]? }
  where 1 <= filters <= max_blocks * lanes

// Makes blocks of the next bank of filters, and picks the fastest method for each of their rows.
simd fn Convolution.prepare(
  self,
  finish: Finish,
  base: Size,
  input: [F16],
  interval: Interval,
  edit scratch: Scratch,
) -> Bank {
  proved require base < @filters, input.size % @channels == 0, scratch.fits(@scratch_size())

  claim never panics
  claim scratch.has_sizes_of(old scratch)
  claim result.base == base and result.filters == min(max_blocks * lanes, @filters - base)
  claim @is_prepared(
    finish,
    result,
    input,
    min(interval, @patch_size()),
    scratch.blocks,
    scratch.methods,
  )

  (size, filters) = (@patch_size(), min(max_blocks * lanes, @filters - base))
  (steps, blocks) = (min(interval, size), filters.ceil_div(lanes))
  proof @has_room(scratch)
  weights = @weights[base * size..][..filters * size]
  regroup(weights, filters, size, edit scratch.blocks)
  proof @has_weights_of(base, filters, weights, scratch.blocks)

  safe =
    @choose_methods(blocks, input, scratch.blocks, peak_of(weights), steps, edit scratch.methods)
  proof @methods_are_good(base, filters, input, steps, scratch.blocks, scratch.methods, safe)
  if not safe or not can_estimate(finish, size, steps, @biases[base..][..filters]) {
    return Bank { base, filters, is_safe: safe, spreads: none }
  }

  var spreads = [zeros; max_blocks]
  for block in 0..blocks {
    invariant every done in 0..block {
      are_spreads(scratch.blocks.chunk(done, size * lanes), steps, spreads[done])
    }

    spreads[block] = spreads_of(scratch.blocks.chunk(block, size * lanes), steps)
  }

  Bank { base, filters, is_safe: safe, spreads }
}

// Picks the methods of `count` blocks, and returns whether they're safe. It stops at a channel
// whose values could overflow a sum, since then no row can use a fast method.
inline fn Convolution.choose_methods(
  self,
  count: Size,
  input: [F16],
  blocks: [F16],
  heaviest: F16,
  steps: Size,
  edit methods: [Method?],
) -> Bool {
  proved require count <= max_blocks,
    input.size % @channels == 0,
    1 <= steps <= max_dot_size,
    count * @patch_size() <= min(methods.size, blocks.size / lanes)
  proved require every at in 0..count * @patch_size() * lanes { covers(heaviest, blocks[at]) }

  claim if result {
    every block in 0..count { @has_chosen(input, blocks, methods, steps, block, @channels) }
  }

  (size, area) = (@patch_size(), @window.area())
  for channel in 0..@channels {
    // The earlier channels were safe, and their rows have methods that apply.
    invariant every block in 0..count { @has_chosen(input, blocks, methods, steps, block, channel) }

    largest = peak_of(input.chunk(channel, input.size / @channels))
    proof @has_peak(input, channel, largest)
    peak = largest.to_f32()
    if not is_safe(heaviest.to_f32() * peak, steps) { return false }
    for block in 0..count {
      spec before = methods
      first = block * size + channel * area
      rows = blocks[first * lanes..][..area * lanes]
      choose_for_channel(rows, heaviest, peak, edit methods[first..][..area], proof_only(steps))
      proof @chooses(input, blocks, before, methods, steps, count, block, channel, peak)
    }
  }

  true
}

// Picks a method for each of a safe channel's rows, given the sizes of the largest weight and of
// the channel's largest value. A channel of zeros needs none.
inline fn choose_for_channel(
  rows: [F16],
  heaviest: F16,
  peak: F32,
  edit methods: [Method?],
  steps: ProofOnly<Size>,
) {
  require rows.size == methods.size * lanes
  proved require every weight in rows { covers(heaviest, weight) }
  proved require 1 <= steps <= max_dot_size, is_safe(heaviest.to_f32() * peak, steps)

  claim every at, method in methods { suits_row(method, rows.chunk(at, lanes), peak, steps) }

  for at in 0..methods.size {
    methods[at] = if peak == 0.0 { none } else { :quick }
  }

  if fast_method(heaviest.to_f32() * peak) is :quick {
    prove every at, method in methods { suits_row(method, rows.chunk(at, lanes), peak, steps) } by {
      picks_for_row(rows.chunk(at, lanes), heaviest, heaviest, peak, steps)
    }

    return
  }

  for at in 0..methods.size {
    invariant every done in 0..at {
      suits_row(methods[done], rows.chunk(done, lanes), peak, steps)
    }

    row_peak = peak_of(rows.chunk(at, lanes))
    methods[at] = fast_method(row_peak.to_f32() * peak)
    proof picks_for_row(rows.chunk(at, lanes), row_peak, heaviest, peak, steps)
  }
}

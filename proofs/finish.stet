// The terms and lemmas for proving which outputs are stored.
part of finish

// The window for a filter's output number `at`, among the totals that `store` is given.
spec fn Finish.window(self, totals: [F32], filters: Int, filter: Int, at: Int) -> [F32; 4] {
  require totals.size == filters * @side() * lanes, 0 <= filter < filters, 0 <= at < lanes / @side()

  if not @has_pooling { return [totals[filter * lanes + at]; 4] }
  (above, below) = (filter * lanes + 2 * at, (filters + filter) * lanes + 2 * at)
  [totals[above], totals[below], totals[above + 1], totals[below + 1]]
}

// Whether a channel has its outputs from `start` on, and the ones before those are as they were.
spec fn Finish.is_stored(
  self,
  totals: [F32],
  biases: [F16],
  filter: Int,
  start: Int,
  before: [F16],
  channel: [F16],
) -> Bool {
  totals.size == biases.size * @side() * lanes
    and 0 <= filter < biases.size
    and before.size == channel.size
    and every pixel in 0..min(channel.size, start + lanes / @side()) {
      channel[pixel]
        == if pixel < start {
          before[pixel]
        } else {
          @output(@window(totals, biases.size, filter, pixel - start), biases[filter].to_f32())
        }
    }
}

proof fn counts_on(first: Int, lane: Int, width: Int) {
  require first >= 0, lane >= 0, width >= 1

  claim (first + lane) / width == first / width + (first % width + lane) / width
  claim (first + lane) % width == (first % width + lane) % width
}

proof fn Finish.stores_more(
  self,
  totals: [F32],
  biases: [F16],
  start: Size,
  index: Size,
  pixels: Size,
  first: [F16],
  before: [F16],
  output: [F16],
) {
  (filters, done) = (biases.size, @outputs_before(start + index))

  require filters >= 1,
    start % @side() == 0,
    index % @side() == 0,
    (index + @side()) * filters * lanes <= totals.size
  require @has_stored(totals, biases, start, start + index, pixels, first, before),
    output.size == before.size
  require every filter in 0..filters {
    part = totals[index * filters * lanes..][..@side() * filters * lanes]
    @is_stored(
      part,
      biases,
      filter,
      done,
      before.chunk(filter, pixels),
      output.chunk(filter, pixels),
    )
  }

  claim @has_stored(totals, biases, start, start + index + @side(), pixels, first, output)
}

// A total makes no difference if ReLU would zero it, or another in its window is larger.
pub proof fn Finish.ignores_losers(self, totals: [F32; 4], kept: [F32; 4], bias: F32) {
  require bias.is_finite(),
    every total in totals { not total.is_nan() and not identical(total, -0.0) }
  require every k in 0..4 {
    identical(kept[k], totals[k])
      or (kept[k] == -F32.infinity()
        and ((@has_relu and totals[k] < -bias) or any rival in totals { totals[k] < rival }))
  }

  claim @output(kept, bias) == @output(totals, bias)

  floor: F32 = if @has_relu { 0.0 } else { -F32.infinity() }
  best = max(max(totals[0], totals[1]), max(totals[2], totals[3]))
  best_kept = max(max(kept[0], kept[1]), max(kept[2], kept[3]))
  bias_keeps_the_best(totals, bias)
  bias_keeps_the_best(kept, bias)
  prove best_kept == best or (@has_relu and best_kept <= best and best < -bias)
  prove not identical(best, -0.0) and not identical(best_kept, -0.0)
  prove identical(max(best_kept + bias, floor), max(best + bias, floor))
}

proof fn bias_keeps_the_best(totals: [F32; 4], bias: F32) {
  require bias.is_finite(),
    every total in totals { not total.is_nan() and not identical(total, -0.0) }

  claim identical(
    max(max(totals[0] + bias, totals[1] + bias), max(totals[2] + bias, totals[3] + bias)),
    max(max(totals[0], totals[1]), max(totals[2], totals[3])) + bias,
  )

  bias_keeps_order(totals[0], totals[1], bias)
  bias_keeps_order(totals[2], totals[3], bias)
  bias_keeps_order(max(totals[0], totals[1]), max(totals[2], totals[3]), bias)
}

proof fn bias_keeps_order(a: F32, b: F32, bias: F32) {
  require bias.is_finite(),
    not a.is_nan(),
    not b.is_nan(),
    not identical(a, -0.0),
    not identical(b, -0.0)

  claim identical(max(a + bias, b + bias), max(a, b) + bias)
  claim not max(a, b).is_nan() and not identical(max(a, b), -0.0)

  prove if a <= b { a + bias <= b + bias } else { b + bias <= a + bias }
}

// The terms and lemmas for proving that no total that matters is ruled out.
part of estimates

pub spec fn Contest.size(self) -> Int { @block.size / lanes }

pub spec fn Contest.has(self, tile: Int, filter: Int, lane: Int) -> Bool {
  0 <= tile < @tiles and 0 <= filter < @biases.size and 0 <= lane < lanes
}

pub spec fn Contest.patch(self, tile: Int, lane: Int) -> [F32] {
  require 0 <= tile < @tiles, 0 <= lane < lanes

  lane_in(@columns, tile * @size(), @size(), lane)
}

spec fn Contest.low(self, tile: Int, filter: Int, lane: Int) -> F32 {
  require @has(tile, filter, lane)

  low_of(filter_in(@block, filter), @patch(tile, lane), @spreads[filter])
}

spec fn Contest.high(self, tile: Int, filter: Int, lane: Int) -> F32 {
  require @has(tile, filter, lane)

  high_of(filter_in(@block, filter), @patch(tile, lane), @spreads[filter])
}

// Whether the bound leaves a chance that a total gets through ReLU, and wins its window.
pub spec fn Contest.is_contender(self, tile: Int, filter: Int, lane: Int) -> Bool {
  opaque

  if not @has(tile, filter, lane) { return false }
  (high, above, left) = (@high(tile, filter, lane), tile - tile % 2, lane - lane % 2)
  below = min(above + 1, @tiles - 1)
  high >= (if @finish.has_relu { -@biases[filter].to_f32() } else { -F32.infinity() })
    and (not @finish.has_pooling
      or (high >= @low(above, filter, left)
        and high >= @low(below, filter, left)
        and high >= @low(above, filter, left + 1)
        and high >= @low(below, filter, left + 1)))
}

spec fn are_widened(
  block: [F16],
  start: Int,
  from: Int,
  count: Int,
  weights: [F32; ahead * group],
) -> Bool {
  0 <= start <= lanes - group
    and from >= 0
    and count <= ahead
    and from + count <= block.size / lanes
    and every at in 0..count {
      every i in 0..group {
        identical(weights[at * group + i], filter_in(block, start + i)[from + at])
      }
    }
}

spec fn are_estimates(
  block: [F16],
  start: Int,
  tile: [Row],
  count: Int,
  sums: [Row; group],
) -> Bool {
  opaque

  0 <= start <= lanes - group
    and block.size == tile.size * lanes
    and 0 <= count <= tile.size
    and every i in 0..group {
      every lane in 0..lanes {
        identical(
          sums[i][lane],
          estimate_of(filter_in(block, start + i), lane_in(tile, 0, tile.size, lane), count),
        )
      }
    }
}

proof fn adds_a_row(
  block: [F16],
  start: Int,
  tile: [Row],
  from: Int,
  at: Int,
  weights: [F32; ahead * group],
  before: [Row; group],
  sums: [Row; group],
) {
  require 0 <= at < ahead, from + at < tile.size, are_widened(block, start, from, at + 1, weights)
  require are_estimates(block, start, tile, from + at, before)
  require every i in 0..group {
    every lane in 0..lanes {
      identical(
        sums[i][lane],
        tile[from + at][lane].mul_add(weights[at * group + i], before[i][lane]),
      )
    }
  }

  claim are_estimates(block, start, tile, from + at + 1, sums)
}

spec fn are_squares(tile: [Row], count: Int, squares: Row) -> Bool {
  0 <= count <= tile.size and every lane in 0..lanes {
    identical(squares[lane], squares_of(lane_in(tile, 0, tile.size, lane), count))
  }
}

spec fn are_lengths(tile: [Row], lengths: Row) -> Bool {
  every lane in 0..lanes {
    identical(lengths[lane], squares_of(lane_in(tile, 0, tile.size, lane), tile.size).sqrt())
  }
}

// Whether the bits have each lane whose highest total reaches the floor, and the lowest of each
// rival.
spec fn has_contenders(
  bits: (u16, u16),
  estimates: [Row; 2],
  lengths: [Row; 2],
  spread: F32,
  size: Size,
  floor: F32,
  has_pooling: Bool,
) -> Bool {
  every tile in 0..2 {
    every lane in 0..lanes {
      high = estimates[tile][lane] + margin_of(spread, lengths[tile][lane], size)
      left = lane - lane % 2
      wins = high >= estimates[0][left] - margin_of(spread, lengths[0][left], size)
        and high >= estimates[1][left] - margin_of(spread, lengths[1][left], size)
        and high >= estimates[0][left + 1] - margin_of(spread, lengths[0][left + 1], size)
        and high >= estimates[1][left + 1] - margin_of(spread, lengths[1][left + 1], size)
      if high >= floor and (wins or not has_pooling) {
        has_lane(if tile == 0 { bits.0 } else { bits.1 }, lane)
      }
    }
  }
}

spec fn Contest.is_tile(self, tile: Int, rows: [Row]) -> Bool {
  0 <= tile < @tiles and rows.size == @size() and every lane in 0..lanes {
    identical(lane_in(rows, 0, rows.size, lane), @patch(tile, lane))
  }
}

proof fn Contest.has_bits(
  self,
  tile: Int,
  filter: Int,
  first: [Row],
  second: [Row],
  estimates: [Row; 2],
  lengths: [Row; 2],
  bits: (u16, u16),
) {
  other = min(tile + 1, @tiles - 1)

  require tile % 2 == 0, @has(tile, filter, 0), @is_tile(tile, first), @is_tile(other, second)
  require are_lengths(first, lengths[0]), are_lengths(second, lengths[1])
  require every lane in 0..lanes {
    identical(
      estimates[0][lane],
      estimate_of(filter_in(@block, filter), lane_in(first, 0, first.size, lane), first.size),
    )
      and identical(
        estimates[1][lane],
        estimate_of(filter_in(@block, filter), lane_in(second, 0, second.size, lane), first.size),
      )
  }

  require has_contenders(
    bits,
    estimates,
    lengths,
    @spreads[filter],
    @size(),
    if @finish.has_relu { -@biases[filter].to_f32() } else { -F32.infinity() },
    @finish.has_pooling,
  )

  claim every lane in 0..lanes {
    if @is_contender(tile, filter, lane) { has_lane(bits.0, lane) }
  }

  claim every lane in 0..lanes {
    if @is_contender(other, filter, lane) { has_lane(bits.1, lane) }
  }
}

proof fn Contest.keeps(
  self,
  first: [u16],
  before: [u16],
  wanted: [u16],
  tile: Int,
  filter: Int,
  bits: u16,
) {
  at = tile * @biases.size + filter

  require @has(tile, filter, 0), keeps_contenders(self, first, before), at < before.size
  require wanted == before.with_item_at(at, before[at] & bits)
  require every lane in 0..lanes {
    if @is_contender(tile, filter, lane) { has_lane(bits, lane) }
  }

  claim keeps_contenders(self, first, wanted)
}

// Whether the bound applies to every total of a filter, and the spread is that filter's.
pub spec fn Contest.is_fair(self, filter: Int, steps: Int) -> Bool {
  0 <= filter < @biases.size
    and 1 <= steps <= 64
    and @biases[filter].to_f32().is_finite()
    and identical(
      @spreads[filter],
      weighted_squares_of(filter_in(@block, filter), steps, @size()).sqrt(),
    )
    and every tile in 0..@tiles {
      every lane in 0..lanes {
        can_bound(filter_in(@block, filter), @patch(tile, lane), steps)
      }
    }
}

// Corner `k` of a window, in the order of `Finish.output`.
pub spec fn Contest.corner(self, tile: Int, lane: Int, k: Int) -> (Int, Int) {
  if @finish.has_pooling { (tile + k % 2, lane + k / 2) } else { (tile, lane) }
}

// An output is the same without the totals that aren't contenders.
pub proof fn Contest.only_drops_losers(
  self,
  steps: Int,
  tile: Int,
  filter: Int,
  lane: Int,
  totals: [F32; 4],
  kept: [F32; 4],
) {
  require arithmetic_holds(), @is_fair(filter, steps), @has(tile, filter, lane)
  require not @finish.has_pooling or (tile % 2 == 0 and lane % 2 == 0 and tile + 1 < @tiles)
  require every k in 0..4 {
    (at, pixel) = @corner(tile, lane, k)
    identical(totals[k], dot_or_nan(filter_in(@block, filter), @patch(at, pixel), steps))
      and (identical(kept[k], totals[k])
        or (kept[k] == -F32.infinity() and not @is_contender(at, filter, pixel)))
  }

  claim @finish.output(kept, @biases[filter].to_f32())
    == @finish.output(totals, @biases[filter].to_f32())

  bias = @biases[filter].to_f32()
  prove every k in 0..4 {
    (at, pixel) = @corner(tile, lane, k)
    @low(at, filter, pixel) <= totals[k] <= @high(at, filter, pixel)
      and not identical(totals[k], -0.0)
  } by {
    @is_in_range(steps, @corner(tile, lane, k).0, filter, @corner(tile, lane, k).1)
  }

  prove every k in 0..4 {
    @is_contender(@corner(tile, lane, k).0, filter, @corner(tile, lane, k).1)
      or (@finish.has_relu and totals[k] < -bias)
      or totals[k] < totals[0]
      or totals[k] < totals[1]
      or totals[k] < totals[2]
      or totals[k] < totals[3]
  }

  @finish.ignores_losers(totals, kept, bias)
}

proof fn Contest.is_in_range(self, steps: Int, tile: Int, filter: Int, lane: Int) {
  require arithmetic_holds(), @is_fair(filter, steps), @has(tile, filter, lane)

  claim @low(tile, filter, lane)
    <= dot_or_nan(filter_in(@block, filter), @patch(tile, lane), steps)
    <= @high(tile, filter, lane)

  never_overflows(filter_in(@block, filter), @patch(tile, lane), steps, 0)
  bound_is_right(filter_in(@block, filter), @patch(tile, lane), steps)
}

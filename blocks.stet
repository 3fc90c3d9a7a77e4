// Regroups a convolution's weights into blocks of `lanes` filters. A block has a row for each value
// of a patch, which holds every filter's weight for it. This is done for each image, as it takes
// about 1% of the time, and keeping the blocks would double a network's memory.
import half { F16 }
import ./pairs { lanes }
import ./shapes { max_extent }

// Weights are moved this many to a filter at a time, which fills a 64-byte vector.
const span = 2 * lanes

// Makes as many blocks as the filters need. `weights` has `size` weights for each filter.
pub inline fn regroup(weights: [F16], filters: Size, size: Size, edit blocks: [F16]) {
  proved require 1 <= filters <= max_extent, size >= 1, weights.size == filters * size
  proved require filters.ceil_div(lanes) * size * lanes <= blocks.size

  claim is_regrouped(weights, size, blocks, filters.ceil_div(lanes))

  for block in 0..filters.ceil_div(lanes) {
    transpose(
      weights.chunk_up_to(block, size * lanes),
      size,
      edit blocks.chunk(block, size * lanes),
    )
  }
}

// `weights` has `size` weights for each of up to `lanes` filters. If there are fewer, the last one
// fills the other lanes.
simd fn transpose(weights: [F16], size: Size, edit block: [F16]) {
  require size >= 1, size <= weights.size <= size * lanes, block.size == size * lanes

  claim never panics
  claim is_moved(weights, size, block, size)

  last = weights.size - size
  if size < span {
    for lane in 0..lanes {
      invariant has_lanes(weights, size, block, lane, 0)

      for at, weight in weights[min(lane * size, last)..][..size] {
        block[at * lanes + lane] = weight
      }
    }

    return
  }

  for next in 0..size by span {
    start = min(next, size - span)
    var rows = [[u16(0); span]; lanes]
    for lane in 0..lanes {
      invariant every done in 0..lane {
        every at in 0..span {
          rows[done][at] == weight_for(weights, size, done, start + at).bits()
        }
      }

      part = weights[min(lane * size, last) + start..][..span]
      for at in 0..span { rows[lane][at] = part[at].bits() }
    }

    edit moved = block[start * lanes..][..span * lanes]
    store(transposed(rows), edit moved)
    prove every at in 0..span {
      every lane in 0..lanes {
        moved[at * lanes + lane] == weight_for(weights, size, lane, start + at)
      }
    }
  }
}

inline fn transposed(rows: [[u16; span]; lanes]) -> [[u16; span]; lanes] {
  claim every at in 0..span {
    every lane in 0..lanes { item(result, at * lanes + lane) == rows[lane][at] }
  } by {
    cases lane
  }

  riffle(riffle(riffle(riffle(rows))))
}

// Weight number `at` of a lane's filter.
pub spec fn weight_for(weights: [F16], size: Int, lane: Int, at: Int) -> F16 {
  require 0 <= at < size <= weights.size, lane >= 0

  weights[min(lane * size, weights.size - size) + at]
}

// Whether the first `count` blocks have their weights.
pub spec fn is_regrouped(weights: [F16], size: Size, blocks: [F16], count: Size) -> Bool {
  size >= 1 and count * size * lanes <= blocks.size <= 1 << 48 and every block in 0..count {
    block * size * lanes < weights.size
      and is_moved(
        weights[block * size * lanes..min(weights.size, (block + 1) * size * lanes)],
        size,
        blocks.chunk(block, size * lanes),
        size,
      )
  }
}

// Whether the block's first `count` rows have their weights.
pub spec fn is_moved(weights: [F16], size: Int, block: [F16], count: Int) -> Bool {
  size <= weights.size and block.size == size * lanes and every at in 0..min(count, size) {
    every lane in 0..lanes {
      block[at * lanes + lane] == weight_for(weights, size, lane, at)
    }
  }
}

// Whether the lanes before `next` have their weights, and `count` rows of that one do.
spec fn has_lanes(weights: [F16], size: Int, block: [F16], next: Int, count: Int) -> Bool {
  size <= weights.size and block.size == size * lanes and every at in 0..size {
    every lane in 0..lanes {
      if lane < next or (lane == next and at < count) {
        block[at * lanes + lane] == weight_for(weights, size, lane, at)
      }
    }
  }
}

spec fn item(rows: [[u16; span]; lanes], position: Int) -> u16 {
  require 0 <= position < span * lanes

  rows[position / span][position % span]
}

inline fn store(rows: [[u16; span]; lanes], edit moved: [F16]) {
  require moved.size == span * lanes

  claim every position in 0..span * lanes { moved[position].bits() == item(rows, position) }

  for row in 0..lanes {
    for at in 0..span { moved[row * span + at] = F16.from_bits(rows[row][at]) }
  }
}

// Interleaves the first half of the items with the second. That moves the top bit of an item's
// position to the bottom, so four riffles move a filter's number there.
inline fn riffle(rows: [[u16; span]; lanes]) -> [[u16; span]; lanes] {
  claim is_riffled(rows, result, span * lanes)

  var mixed = [[u16(0); span]; lanes]
  for row in 0..lanes {
    for at in 0..lanes {
      invariant is_riffled(rows, mixed, row * span + 2 * at)

      mixed[row][2 * at] = rows[row / 2][row % 2 * lanes + at]
      mixed[row][2 * at + 1] = rows[(lanes + row) / 2][row % 2 * lanes + at]
    }
  }

  mixed
}

spec fn is_riffled(rows: [[u16; span]; lanes], mixed: [[u16; span]; lanes], count: Int) -> Bool {
  every position in 0..min(count, span * lanes) {
    item(mixed, position) == item(rows, position % 2 * lanes * lanes + position / 2)
  }
}

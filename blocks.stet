// Regroups a convolution's weights into blocks of `lanes` filters. A block has a row for each value
// of a patch, which holds every filter's weight for it. This is done for each image, as it takes
// about 1% of the time, and keeping the blocks would double a network's memory.
import half { F16 }
import ./pairs { lanes }

// Weights are moved this many to a filter at a time, which fills a 64-byte vector.
const span = 2 * lanes

// `weights` has `size` weights for each of up to `lanes` filters. If there are fewer, the last one
// fills the other lanes.
pub simd fn transpose(weights: [F16], size: Size, edit block: [F16]) {
  require size >= 1, size <= weights.size <= size * lanes, block.size == size * lanes

  last = weights.size - size
  if size < span {
    for lane in 0..lanes {
      for at, weight in weights[min(lane * size, last)..][..size] {
        block[at * lanes + lane] = weight
      }
    }

    return
  }

  for next in 0..size by span {
    start = min(next, size - span)
    var rows = [[u16(0); span]; lanes]
    for lane in 0..lanes {
      part = weights[min(lane * size, last) + start..][..span]
      for at in 0..span { rows[lane][at] = part[at].bits() }
    }

    rows = riffle(riffle(riffle(riffle(rows))))
    edit moved = block[start * lanes..][..span * lanes]
    for row in 0..lanes {
      for at in 0..span { moved[row * span + at] = F16.from_bits(rows[row][at]) }
    }
  }
}

// Interleaves the first half of the items with the second. That moves the top bit of an item's
// position to the bottom, so four riffles move a filter's number there.
inline fn riffle(rows: [[u16; span]; lanes]) -> [[u16; span]; lanes] {
  var mixed = [[u16(0); span]; lanes]
  for row in 0..lanes {
    for at in 0..lanes {
      mixed[row][2 * at] = rows[row / 2][row % 2 * lanes + at]
      mixed[row][2 * at + 1] = rows[(lanes + row) / 2][row % 2 * lanes + at]
    }
  }

  mixed
}

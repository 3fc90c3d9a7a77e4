import random

test "each wanted total is in a bundle, with its own tile, filter and pixel" (seed: u64) {
  var rng = random.new(seed)
  filters = 1 + rng.below(lanes)
  wanted = List.filled_by((1 + rng.below(4)) * filters, _ => {
    (a, b) = (u16(rng.below(1 << 16)), u16(rng.below(1 << 16)))
    [0, a & b, a, a | b, 0xffff][rng.below(5)]
  })

  var bundles = Bundles.new()
  bundles.pack(wanted, filters, 100)

  // Each sum says where its factors came from.
  var sums = [[F32(0); lanes]; capacity], totals = List.filled(wanted.size * lanes, F32(0))
  for i in 0..bundles.count {
    for lane in 0..lanes {
      pixel = if i < bundles.whole { lane } else { bundles.targets[i][lane] % lanes }
      filter = bundles.filters[i][if i < bundles.whole { 0 } else { lane }]
      sums[i][lane] = F32((bundles.starts[i] / 100 * filters + filter) * lanes + pixel)
    }
  }

  bundles.unpack(sums, edit totals)
  for row, bits in wanted {
    for lane in 0..lanes {
      is_there = (bits >> lane) & 1 == 1 or bits.count_ones() >= nearly_all
      expect totals[row * lanes + lane]
        == if is_there { F32(row * lanes + lane) } else { -F32.infinity() }
    }
  }
}

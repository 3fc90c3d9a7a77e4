// Packs the dot products that are wanted into rows, so that no lane is spent on the others.
part proofs/bundles

import ./pairs { Row, lanes }

// The most rows of totals that are worked on at once.
pub const capacity = 64

// A bundle's lanes each have a pixel of one tile, and a filter. The first `whole` bundles have one
// filter and every pixel, so they need no shuffling.
pub type Bundles {
  pub readonly whole: Size,
  pub readonly count: Size,
  // Where each bundle's tile begins in the columns.
  pub readonly starts: [Size; capacity],
  // A lane's target is the index of its total: `lanes` times its row, plus its pixel.
  pub readonly targets: [[u32; lanes]; capacity],
  pub readonly filters: [[u32; lanes]; capacity],
} where whole <= count <= capacity

pub fn Bundles.new() -> Bundles {
  none_yet = [[u32(0); lanes]; capacity]
  Bundles { whole: 0, count: 0, starts: [0; capacity], targets: none_yet, filters: none_yet }
}

// A lane's target, and its filter.
pub spec fn Bundles.target(self, i: Int, lane: Int) -> Int {
  require 0 <= i < @count, 0 <= lane < lanes

  if i < @whole { @targets[i][0] + lane } else { @targets[i][lane] }
}

pub spec fn Bundles.filter(self, i: Int, lane: Int) -> Int {
  require 0 <= i < @count, 0 <= lane < lanes

  @filters[i][if i < @whole { 0 } else { lane }]
}

// Whether each lane has the tile and the filter of its target, which is in one of `rows` rows.
pub spec fn Bundles.suit_targets(self, rows: Int, filters: Int, tile_size: Int) -> Bool {
  (every i in 0..@whole { @targets[i][0] % lanes == 0 }) and every i in 0..@count {
    every lane in 0..lanes {
      row = @target(i, lane) / lanes
      row < rows and is_row_of(row, @starts[i], @filter(i, lane), filters, tile_size)
    }
  }
}

// Whether a row of totals is for this filter, and the tile that begins at `start`.
pub spec fn is_row_of(row: Int, start: Int, filter: Int, filters: Int, tile_size: Int) -> Bool {
  opaque

  filters >= 1 and start == row / filters * tile_size and filter == row % filters
}

// Whether some lane has this target.
pub spec fn Bundles.has_target(self, target: Int) -> Bool {
  any i in 0..@count {
    any lane in 0..lanes { @target(i, lane) == target }
  }
}

pub spec fn has_lane(bits: u16, lane: Int) -> Bool { 0 <= lane < lanes and (bits >> lane) & 1 == 1 }

// Shuffling costs more than it saves, once this many of a row's lanes are wanted.
const nearly_all = 12

// For each byte, the positions of the bits that are set in it, one to a byte.
const set_bits: List<u64> = List.filled_by(256, byte => {
  var positions: u64 = 0
  for bit in reverse 0..8 {
    if (byte >> bit) & 1 == 1 { positions = (positions << 8) | u64(bit) }
  }

  positions
})

const each_byte: u64 = 0x0101_0101_0101_0101

// `wanted` has a bit for each pixel, of each filter, of each tile.
pub simd fn Bundles.pack(edit self, wanted: [u16], filters: Size, tile_size: Size) {
  require 1 <= filters <= lanes, wanted.size <= capacity
  proved require wanted.size % filters == 0, tile_size <= 1 << 48

  claim never panics
  claim @suit_targets(wanted.size, filters, tile_size)
  claim every row, bits in wanted {
    every lane in 0..lanes {
      if has_lane(bits, lane) { @has_target(row * lanes + lane) }
    }
  }

  @pack_whole_rows(wanted, filters, tile_size)

  // A code is a filter and a pixel, in four bits each.
  var codes = [u8(0); lanes * lanes + lanes]
  for tile in 0..wanted.size / filters {
    invariant @count <= wanted.count(is_whole) + wanted[..tile * filters].count(is_partial)
    invariant every row, bits in wanted {
      every lane in 0..lanes {
        if is_whole(bits) or (row < tile * filters and has_lane(bits, lane)) {
          @has_target(row * lanes + lane)
        }
      }
    }

    rows = wanted.chunk(tile, filters)
    size = list_codes(rows, edit codes)
    proof rows_add_up(wanted, tile * filters, filters)

    @push_all(codes, size, tile, filters, tile_size, proof_only(wanted.size))
  }
}

// Each row is written down, and kept by counting it, which takes no branch.
inline fn Bundles.pack_whole_rows(edit self, wanted: [u16], filters: Size, tile_size: Size) {
  proved require 1 <= filters <= lanes, wanted.size <= capacity
  proved require wanted.size % filters == 0, tile_size <= 1 << 48

  claim @count == wanted.count(is_whole) and @suit_targets(wanted.size, filters, tile_size)
  claim every row, bits in wanted {
    every lane in 0..lanes {
      if is_whole(bits) { @has_target(row * lanes + lane) }
    }
  }

  var whole: Size = 0
  for tile in 0..wanted.size / filters {
    invariant @has_whole_rows(wanted, tile * filters, whole, filters, tile_size)

    for filter, bits in wanted.chunk(tile, filters) {
      invariant @has_whole_rows(wanted, tile * filters + filter, whole, filters, tile_size)

      @starts[whole] = tile * tile_size
      @targets[whole][0] = u32((tile * filters + filter) * lanes)
      @filters[whole][0] = u32(filter)
      whole += Int(bits.count_ones() >= nearly_all)
    }
  }

  (@whole, @count) = (whole, whole)
  prove every row, bits in wanted {
    every lane in 0..lanes {
      if is_whole(bits) { @has_target(row * lanes + lane) }
    }
  } by {
    i = wanted[..row].count(is_whole)
    prove i < whole and @target(i, lane) == row * lanes + lane
  }
}

// Lists the wanted lanes of one tile's other rows, and returns how many there are.
inline fn list_codes(rows: [u16], edit codes: [u8; lanes * lanes + lanes]) -> Size {
  proved require 1 <= rows.size <= lanes

  claim result <= lanes * rows.count(is_partial) and result <= lanes * lanes
  claim result == 0 or every at in 0..result + lanes { codes[at] < rows.size * lanes }
  claim every filter, bits in rows {
    every lane in 0..lanes {
      if is_partial(bits) and has_lane(bits, lane) {
        has_code(codes, result, filter * lanes + lane)
      }
    }
  }

  var size: Size = 0
  for filter, bits in rows {
    invariant size <= lanes * rows[..filter].count(is_partial) and size <= lanes * filter
    invariant every done in 0..filter {
      every lane in 0..lanes {
        if is_partial(rows[done]) and has_lane(rows[done], lane) {
          has_code(codes, size, done * lanes + lane)
        }
      }
    }

    few = if bits.count_ones() < nearly_all { bits } else { 0 }
    size = add_codes(u8.wrap(few), u8(filter * lanes), size, edit codes)
    size = add_codes(u8.wrap(few >> 8), u8(filter * lanes + 8), size, edit codes)
    prove every lane in 0..lanes {
      if has_lane(few, lane) { has_code(codes, size, filter * lanes + lane) }
    } by {
      prove if lane < 8 {
        (u8.wrap(few) >> lane) & 1 == 1
      } else {
        (u8.wrap(few >> 8) >> (lane - 8)) & 1 == 1
      }
    }
  }

  // The last bundle is filled by repeating a dot product.
  repeated = each_byte * codes[0]
  codes.store_le64(size, repeated)
  codes.store_le64(size + 8, repeated)
  size
}

// Lists the bits that are set in a byte, counting from `first`, and returns the list's new size.
inline fn add_codes(
  byte: u8,
  first: u8,
  size: Size,
  edit codes: [u8; lanes * lanes + lanes],
) -> Size {
  proved require first % 8 == 0, size <= lanes * lanes

  claim result == size + byte.count_ones()
  claim every at in 0..size { codes[at] == (old codes)[at] }
  claim every at in size..result { codes[at] < first + 8 }
  claim every bit in 0..8 {
    if (byte >> bit) & 1 == 1 { has_code(codes, result, first + bit) }
  }

  word = set_bits[byte] | (each_byte * first)
  codes.store_le64(size, word)
  prove every k in 0..8 {
    codes[size + k] == first + byte_of(set_bits[byte], k) and codes[size + k] < first + 8
  }

  prove every bit in 0..8 {
    if (byte >> bit) & 1 == 1 { has_code(codes, size + byte.count_ones(), first + bit) }
  } by {
    table_has_positions(byte, bit)
  }

  size + byte.count_ones()
}

// Makes bundles of one tile's first `size` codes. There are `rows` rows of totals in all.
inline fn Bundles.push_all(
  edit self,
  codes: [u8; lanes * lanes + lanes],
  size: Size,
  tile: Size,
  filters: Size,
  tile_size: Size,
  rows: ProofOnly<Size>,
) {
  proved require 1 <= filters <= lanes,
    tile * filters + filters <= rows <= capacity,
    tile_size <= 1 << 48
  proved require size <= lanes * lanes,
    @count * lanes + size <= capacity * lanes,
    @suit_targets(rows, filters, tile_size)
  proved require size == 0 or every at in 0..size + lanes { codes[at] < filters * lanes }

  claim @suit_targets(rows, filters, tile_size) and @count == old @count + size.ceil_div(lanes)
  claim every target in 0..capacity * lanes {
    if (old self).has_target(target) or has_code(codes, size, target - tile * filters * lanes) {
      @has_target(target)
    }
  }

  for i in 0..size.ceil_div(lanes) {
    invariant every target in 0..capacity * lanes {
      if (old self).has_target(target)
          or has_code(codes, i * lanes, target - tile * filters * lanes) {
        @has_target(target)
      }
    }

    spec before = self
    @push(codes[i * lanes..][..lanes], tile * tile_size, u8(tile * filters))
    prove every lane in 0..lanes {
      is_row_of(
        @target(before.count, lane) / lanes,
        @starts[before.count],
        @filter(before.count, lane),
        filters,
        tile_size,
      )
    }
  }
}

inline fn Bundles.push(edit self, codes: [u8], start: Size, first_row: u8) {
  require codes.size == lanes, @count < capacity

  claim @whole == old @whole and @count == old @count + 1 and @starts[old @count] == start
  claim every lane in 0..lanes {
    @targets[old @count][lane] == codes[lane] + first_row * lanes
      and @filters[old @count][lane] == codes[lane] / lanes
  }

  claim every i in 0..old @count {
    @starts[i] == (old @starts)[i]
      and @targets[i] == (old @targets)[i]
      and @filters[i] == (old @filters)[i]
  }

  var targets = [u32(0); lanes], filters = [u32(0); lanes]
  for lane in 0..lanes { targets[lane] = u32(codes[lane]) + u32(first_row) * lanes }
  for lane in 0..lanes { filters[lane] = u32(codes[lane]) / lanes }
  @starts[@count] = start
  @targets[@count] = targets
  @filters[@count] = filters
  @count += 1
}

// Moves each bundle's sums to where they belong, and makes the other totals minus infinity.
pub simd fn Bundles.unpack(self, sums: [Row; capacity], edit totals: [F32]) {
  proved require every i in 0..@count {
    every lane in 0..lanes { @target(i, lane) < totals.size }
  }

  claim never panics
  claim @is_unpacked(sums, totals, @count, 0)

  for edit total in totals { total = -F32.infinity() }
  for i in 0..@whole { totals[@targets[i][0]..][..lanes].copy_from(sums[i]) }

  for i in @whole..@count {
    for lane in 0..lanes {
      invariant @is_unpacked(sums, totals, i, lane)

      totals[@targets[i][lane]] = sums[i][lane]
    }
  }
}

// Whether each total is the sum of a lane that has its target, or is minus infinity as no lane
// does. That's of the first `count` bundles, and `extra` lanes of the next.
pub spec fn Bundles.is_unpacked(
  self,
  sums: [Row; capacity],
  totals: [F32],
  count: Int,
  extra: Int,
) -> Bool {
  every target, total in totals {
    (any i in 0..@count {
      any lane in 0..lanes {
        @target(i, lane) == target and identical(total, sums[i][lane])
      }
    })
      or (total == -F32.infinity() and every i in 0..@count {
        every lane in 0..lanes {
          @target(i, lane) != target or i > count or (i == count and lane >= extra)
        }
      })
  }
}

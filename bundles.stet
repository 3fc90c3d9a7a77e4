// Packs the dot products that are wanted into rows, so that no lane is spent on the others.
import ./pairs { Row, lanes }

// The most rows of totals that are worked on at once.
pub const capacity = 64

// A bundle's lanes each have a pixel of one tile, and a filter. The first `whole` bundles have one
// filter and every pixel, so they need no shuffling.
pub type Bundles {
  pub readonly whole: Size,
  pub readonly count: Size,
  // Where each bundle's tile begins in the columns.
  pub readonly starts: [Size; capacity],
  // Where each lane's total belongs: `lanes` times its row, plus its pixel.
  pub readonly places: [[u32; lanes]; capacity],
  pub readonly filters: [[u32; lanes]; capacity],
} where whole <= count <= capacity

pub fn Bundles.new() -> Bundles {
  none_yet = [[u32(0); lanes]; capacity]
  Bundles { whole: 0, count: 0, starts: [0; capacity], places: none_yet, filters: none_yet }
}

// Shuffling costs more than it saves, once this many of a row's lanes are wanted.
const nearly_all = 12

// For each byte, the positions of the bits that are set in it, one to a byte.
const set_bits: List<u64> = List.filled_by(256, byte => {
  var positions: u64 = 0
  for bit in reverse 0..8 {
    if (byte >> bit) & 1 == 1 { positions = (positions << 8) | u64(bit) }
  }

  positions
})

const each_byte: u64 = 0x0101_0101_0101_0101

// `wanted` has a bit for each pixel, of each filter, of each tile.
pub simd fn Bundles.pack(edit self, wanted: [u16], filters: Size, tile_size: Size) {
  require 1 <= filters <= lanes, wanted.size <= capacity

  // Each row is written down, and kept by counting it, which takes no branch.
  var whole: Size = 0
  for tile in 0..wanted.size / filters {
    for filter, bits in wanted.chunk(tile, filters) {
      @starts[whole] = tile * tile_size
      @places[whole][0] = u32((tile * filters + filter) * lanes)
      @filters[whole][0] = u32(filter)
      whole += Int(bits.count_ones() >= nearly_all)
    }
  }

  (@whole, @count) = (whole, whole)

  // A code is a filter and a pixel, in four bits each.
  var codes = [u8(0); lanes * lanes + lanes]
  for tile in 0..wanted.size / filters {
    var size: Size = 0
    for filter, bits in wanted.chunk(tile, filters) {
      few = if bits.count_ones() < nearly_all { bits } else { 0 }
      for half in 0..2 {
        byte = u8.wrap(few >> (8 * half))
        codes.store_le64(size, set_bits[byte] | (each_byte * u64(filter * lanes + 8 * half)))
        size += byte.count_ones()
      }
    }

    // The last bundle is filled by repeating a dot product.
    codes.store_le64(size, each_byte * codes[0])
    codes.store_le64(size + 8, each_byte * codes[0])
    for at in 0..size by lanes {
      @push(codes[at..][..lanes], tile * tile_size, u8(tile * filters))
    }
  }
}

inline fn Bundles.push(edit self, codes: [u8], start: Size, first_row: u8) {
  require codes.size == lanes, @count < capacity

  var places = [u32(0); lanes], filters = [u32(0); lanes]
  for lane in 0..lanes { places[lane] = u32(codes[lane]) + u32(first_row) * lanes }
  for lane in 0..lanes { filters[lane] = u32(codes[lane]) / lanes }
  @starts[@count] = start
  @places[@count] = places
  @filters[@count] = filters
  @count += 1
}

// Moves each bundle's sums to where they belong, and makes the other totals minus infinity.
pub simd fn Bundles.unpack(self, sums: [Row; capacity], edit totals: [F32]) {
  for edit total in totals { total = -F32.infinity() }
  for i in 0..@whole { totals[@places[i][0]..][..lanes].copy_from(sums[i]) }
  for i in @whole..@count {
    for lane in 0..lanes { totals[@places[i][lane]] = sums[i][lane] }
  }
}

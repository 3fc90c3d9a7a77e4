// The terms and lemmas for proving that no wanted total is left out of the bundles.
part of bundles

spec fn is_whole(bits: u16) -> Bool { bits.count_ones() >= nearly_all }

spec fn is_partial(bits: u16) -> Bool { bits.count_ones() < nearly_all }

spec fn has_code(codes: [u8], size: Int, code: Int) -> Bool {
  size <= codes.size and any at in 0..size { codes[at] == code }
}

// Whether the first `whole` bundles are the whole rows that come before row `end`.
spec fn Bundles.has_whole_rows(
  self,
  wanted: [u16],
  end: Int,
  whole: Int,
  filters: Int,
  tile_size: Int,
) -> Bool {
  0 <= whole <= end <= wanted.size <= capacity
    and whole == wanted[..end].count(is_whole)
    and (every i in 0..whole {
      row = @targets[i][0] / lanes
      @targets[i][0] % lanes == 0
        and row < end
        and is_row_of(row, @starts[i], @filters[i][0], filters, tile_size)
    })
    and every row in 0..end {
      i = wanted[..row].count(is_whole)
      if is_whole(wanted[row]) { i < whole and @targets[i][0] == row * lanes }
    }
}

spec fn byte_of(word: u64, k: Int) -> Int {
  require 0 <= k < 8

  Int((word >> (8 * k)) & 0xff)
}

// The number of lower bits that are set.
spec fn rank(byte: u8, bit: Int) -> Int {
  require 0 <= bit < 8

  byte.count_ones() - (byte >> bit).count_ones()
}

proof fn table_has_positions(byte: u8, bit: Int) {
  require 0 <= bit < 8

  claim set_bits[byte] & ~(7 * each_byte) == 0
  claim if (byte >> bit) & 1 == 1 {
    0 <= rank(byte, bit) < byte.count_ones() and byte_of(set_bits[byte], rank(byte, bit)) == bit
  }
}

proof fn rows_add_up(wanted: [u16], start: Size, count: Size) {
  require start + count <= wanted.size

  claim wanted[..start + count].count(is_partial)
    == wanted[..start].count(is_partial) + wanted[start..][..count].count(is_partial)
  claim wanted.count(is_whole) + wanted[..start + count].count(is_partial) <= wanted.size
}

test "each row of a block has every filter's weight" {
  (filters, size) = (each(1, 6, lanes), each(1, span - 1, span, span + 1, 2 * span))
  var block = List.filled(size * lanes, F16.from_bits(0xffff))
  transpose(List.filled_by(filters * size, i => F16.from_bits(u16(i))), size, edit block)
  for i, weight in block {
    expect weight.bits() == min(i % lanes, filters - 1) * size + i / lanes
  }
}

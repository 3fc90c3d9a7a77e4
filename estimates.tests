import random
import ./helpers { Values, halves, random_values }
import ./model { model_dot }
import ./pairs { is_safe }

// The totals of one filter that are still wanted. `values` has one tile's rows, then another's.
fn kept(finish: Finish, weights: [F16], bias: F32, values: [F16], interval: Size) -> [u16; 2] {
  block = weights.flat_map(weight => List.filled(lanes, weight))
  columns = values.chunks(lanes).map(row => widen(row))
  var wanted = [u16(0xffff); 2]
  rule_out(finish, block, spreads_of(block, interval), halves([bias]), columns, edit wanted)
  wanted
}

test "totals that are clearly negative, or clearly lose, are ruled out" {
  values = halves(List.filled_by(2 * lanes, i => F32(i % lanes - i / lanes * 2)))
  one = halves([1.0])
  expect kept(Finish { has_relu: true }, one, -7.5, values, 1) == [0xff00, 0xfc00]
  expect kept(Finish { has_pooling: true }, one, -7.5, values, 1) == [0xaaaa, 0]
  expect kept(Finish { has_relu: true, has_pooling: true }, one, -7.5, values, 1) == [0xaa00, 0]
}

// Every step rounds the same way here, by as much as it can.
test "a total that only drift takes above zero is kept" {
  interval = each(2, 16, 64)
  (start, step) = each((F32(1), F32(1.001 / 2048.0)), (0.0, 1.001 / 4096.0 / 8192.0))
  weights = halves(List.filled_by(interval, i => if i == 0 { start } else { step * 4096.0 }))
  column = halves(List.filled_by(interval, i => if i == 0 { 1.0 } else { 1.0 / 4096.0 }))
  values = (column + column).flat_map(value => List.filled(lanes, value))
  total = model_dot(weights, column, interval)
  expect total > start + 1.99 * F32(interval - 1) * step

  bias = F16.from_bits(F16.from_f32(-total).bits() - 1).to_f32()
  expect kept(Finish { has_relu: true }, weights, bias, values, interval) == [0xffff, 0xffff]
}

test "the largest total of a window is kept, however close the others are" (
  kind: Values,
  seed: u64,
) {
  var rng = random.new(seed)
  (size, interval) = (1 + rng.below(40), 1 + rng.below(64))
  (weights, patch) = (random_values(edit rng, kind, size), random_values(edit rng, kind, size))

  // The patches differ only in their last bits.
  values = List.filled_by(
    2 * size * lanes,
    i => F16.from_bits(patch[i / lanes % size].bits() ^ u16(rng.below(4))),
  )
  if not is_safe(peak_of(weights).to_f32() * peak_of(values).to_f32(), min(interval, size)) {
    return
  }

  wanted = kept(Finish { has_pooling: true }, weights, 0.0, values, min(interval, size))
  for left in 0..lanes by 2 {
    var largest = -F32.infinity(), largest_kept = -F32.infinity()
    for (tile, lane) in [(0, left), (0, left + 1), (1, left), (1, left + 1)] {
      column = List.filled_by(size, at => values[(tile * size + at) * lanes + lane])
      total = model_dot(weights, column, interval)
      largest = max(largest, total)
      if (wanted[tile] >> lane) & 1 == 1 { largest_kept = max(largest_kept, total) }
    }

    expect largest_kept == largest
  }
}

// Each small product is a tie for the total, which stays at -1024. It's a little more than that for
// the estimate, which ends at -1026.
test "a total that single precision's rounding keeps above zero is kept" {
  set_time_limit(120s)
  weights = halves([F32(-32)] + List.filled(16_383, F32(-1025.0 / 131_072.0)))
  column = halves([F32(32)] + List.filled(16_383, F32(2047.0 / 262_144.0)))
  expect model_dot(weights, column, 1) == -1024.0

  values = (column + column).flat_map(value => List.filled(lanes, value))
  expect kept(Finish { has_relu: true }, weights, 1025.0, values, 1) == [0xffff, 0xffff]
}

// The textbook bound on what rounding does to a product, as a share of its size. It's in `steps`
// sums of halves, and then in up to `size` sums of singles, for the total and for the estimate.
fn worst_share(steps: Int, size: Int) -> F64 {
  (halves_grow, singles_grow) =
    ((1.0 + 1.0 / 2048.0).powi(steps), (1.0 + F64(F32.epsilon()) / 2.0).powi(size))
  halves_grow * singles_grow - 1.0 + singles_grow - 1.0
}

// No input is known to come this close, so a test of outputs wouldn't miss the slack.
test "wherever estimates are used, a spread covers the worst that rounding could do" {
  set_time_limit(120s)
  size = each(1, 2, 64, 65, 1000, 16_384, 16_385, 1 << 19)
  interval = min(size, each(1, 2, 63, 64, 65, 200, 1000, 100_000))
  if not can_estimate(Finish { has_relu: true }, size, interval, halves([0.0])) { return }

  // The length of a filter and that of a patch are each a root of `size` rounded sums.
  lengths_shrink = (1.0 - F64(F32.epsilon()) / 2.0).powi(size + 8)
  at = each(0, interval - 1, size - 1)
  var block = halves(List.filled(size * lanes, F32(0)))
  block[at * lanes] = F16.from_f32(1.0)
  expect F64(spreads_of(block, interval)[0]) * lengths_shrink
    >= worst_share(interval - at % interval, size)
}

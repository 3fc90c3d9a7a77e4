import random
import ./helpers { halves, random_halves, random_window }

// Returns each lane's patch. The buffer starts with nines, as if it had been used before.
fn patches(image: [F16], shape: Shape, window: Window, tile: Tile) -> List<List<F32>> {
  var columns = List.filled(patch_size(shape, window), [F32(9); lanes])
  unroll(image, shape, window, tile, edit columns)
  List.filled_by(lanes, lane => columns.map(row => row[lane]))
}

test "a patch has each channel in turn, with zeros where it hangs over an edge" {
  image = halves([1.0, 2.0, 3.0, 4.0, 5.0, 6.0, -1.0, -2.0, -3.0, -4.0, -5.0, -6.0])
  shape = Shape { channels: 2, height: 2, width: 3 }
  all = Tile { row: 0, column: 0, count: 12, width: 4 }
  found = patches(image, shape, Window.square(2, padding: 1), all)
  expect found[6] == [2.0, 3.0, 5.0, 6.0, -2.0, -3.0, -5.0, -6.0]

  // These would be the next row and the next channel, if the index ran on.
  expect found[11] == [6.0, 0.0, 0.0, 0.0, -6.0, 0.0, 0.0, 0.0]
  expect found[0] == [0.0, 0.0, 0.0, 1.0, 0.0, 0.0, 0.0, -1.0]

  // This patch is at row -7 and column 40.
  far = Tile { row: 43, column: 90, count: 1, width: 102 }
  expect patches(image, shape, Window.square(2, padding: 50), far)[0] == List.filled(8, F32(0))
}

test "any tile overwrites what was in the columns" (seed: u64) {
  var rng = random.new(seed)
  shape = Shape { channels: 1 + rng.below(3), height: 1 + rng.below(6), width: 1 + rng.below(40) }
  window = random_window(edit rng, shape)
  (height, width) = (window.down.places(shape.height), window.across.places(shape.width))
  (row, column) = (u16(rng.below(height)), u16(rng.below(width)))
  tile = Tile { row, column, count: 1 + rng.below(lanes), width, step: 1 + rng.below(2) }
  found = patches(random_halves(edit rng, shape.size()), shape, window, tile)
  expect found.all(patch => not patch.has(9.0))
}

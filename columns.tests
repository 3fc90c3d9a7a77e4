import ./helpers { halves, singles }

// Returns the patch at `corner`. The buffer starts with nines, as if it had been used before.
fn patch(image: [F32], shape: Shape, window: Window, corner: Corner) -> List<F32> {
  var columns = halves(List.filled(patch_size(shape, window) * lanes, F32(9)))
  var corners = [Corner { top: 0, left: 0 }; lanes]
  corners[5] = corner
  unroll(halves(image), shape, window, corners, edit columns)
  singles(columns.chunks(lanes).map(row => row[5]))
}

test "a patch has each channel in turn, with zeros where it hangs over an edge" {
  image: List<F32> = [1.0, 2.0, 3.0, 4.0, 5.0, 6.0, -1.0, -2.0, -3.0, -4.0, -5.0, -6.0]
  shape = Shape { channels: 2, height: 2, width: 3 }
  window = Window.square(2)
  expect patch(image, shape, window, Corner { top: 0, left: 1 })
    == [2.0, 3.0, 5.0, 6.0, -2.0, -3.0, -5.0, -6.0]

  // These would be the next row and the next channel, if the index ran on.
  expect patch(image, shape, window, Corner { top: 1, left: 2 })
    == [6.0, 0.0, 0.0, 0.0, -6.0, 0.0, 0.0, 0.0]

  expect patch(image, shape, window, Corner { top: -1, left: -1 })
    == [0.0, 0.0, 0.0, 1.0, 0.0, 0.0, 0.0, -1.0]

  expect patch(image, shape, window, Corner { top: -7, left: 40 }) == List.filled(8, F32(0))
}

test "familiar layers have their familiar sizes" {
  expect Axis { kernel: 5 }.places(32) == 28
  expect Axis { kernel: 3, padding: 1 }.places(28) == 28
  expect Axis { kernel: 2, stride: 2 }.places(7) == 3
  expect Axis { kernel: 7, padding: 3, stride: 2 }.places(224) == 112
}

// The formula's division would round -1 / 2 to 0, and so find one place.
test "a kernel that's just too large has no place, whatever its stride" {
  expect Axis { kernel: 4, stride: 2 }.places(3) == 0
}

test "the formula counts the places that sliding the window finds" {
  axis = Axis { kernel: each(1..=5), padding: each(0..=3), stride: each(1..=4) }
  for extent in 1..=8 {
    var places = 0
    for start in -axis.padding..=extent + axis.padding - axis.kernel by axis.stride {
      expect axis.start(u16(places)) == start
      places += 1
    }

    expect axis.places(extent) == places
  }
}

test "the largest shape can be counted" {
  shape = Shape { channels: max_extent, height: max_extent, width: max_extent }
  expect shape.size() == 281_462_092_005_375
}

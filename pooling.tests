import random
import ./helpers { halves, random_halves, random_shape, random_window, singles }
import ./model { Image, model_pool }

// Pools a 2x2 image into an output of `side` by `side`.
fn pool_four(pooling: Pooling, window: Window, image: [F32], side: Extent) -> List<F32> {
  var output = halves(List.filled(side * side, F32(9)))
  input_shape = Shape { channels: 1, height: 2, width: 2 }
  output_shape = Shape { channels: 1, height: side, width: side }
  pool(pooling, window, halves(image), input_shape, edit output, output_shape)
  singles(output)
}

test "max pooling ignores the padding, and average pooling counts it" {
  image: List<F32> = [-4.0, -8.0, -12.0, -16.0]
  window = Window.square(2, padding: 1, stride: 2)
  expect pool_four(:max, window, image, 2) == image
  expect pool_four(:average, window, image, 2) == [-1.0, -2.0, -3.0, -4.0]
}

test "an average of large values doesn't overflow" {
  expect pool_four(:average, Window.square(2), List.filled(4, F32(60_000)), 1) == [60_000.0]
}

test "pooling doesn't hide a NaN" {
  var image: List<F32> = [1.0, 2.0, 3.0, 4.0]
  image[each(0..4)] = F32.nan()
  expect pool_four(each(Pooling.all), Window.square(2), image, 1)[0].is_nan()
}

test "pooling has the model's bits" (pooling: Pooling, seed: u64) {
  var rng = random.new(seed)
  shape = random_shape(edit rng)
  image = Image { shape, values: random_halves(edit rng, shape.size()) }
  window = random_window(edit rng, shape)
  expected = model_pool(pooling is :max, window, image)
  var output = random_halves(edit rng, expected.values.size)
  pool(pooling, window, image.values, shape, edit output, expected.shape)
  expect output == expected.values
}

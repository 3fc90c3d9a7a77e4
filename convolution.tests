import random
import ./helpers { halves, random_convolution, random_halves, random_shape, singles }
import ./model { Image, model_convolution }

fn convolve(
  layer: Convolution,
  image: Image,
  output_shape: Shape,
  interval: Interval,
) -> List<F16> {
  nan = F16.from_f32(F32.nan())
  var output = List.filled(output_shape.size(), nan)
  var columns = List.filled(layer.columns_size(), nan)
  layer.apply(image.values, image.shape, edit output, output_shape, edit columns, interval)
  output
}

test "a filter with padding and a stride, worked by hand" {
  image = Image {
    shape: Shape { channels: 1, height: 3, width: 3 },
    values: halves([1.0, 2.0, 3.0, 4.0, 5.0, 6.0, 7.0, 8.0, 9.0]),
  }

  layer = Convolution {
    channels: 1,
    filters: 1,
    window: Window.square(2, padding: 1, stride: 2),
    weights: halves([1.0, 2.0, 10.0, 20.0]),
    biases: halves([0.5]),
  }

  output = convolve(layer, image, Shape { channels: 1, height: 2, width: 2 }, 16)
  expect singles(output) == [20.5, 80.5, 148.5, 277.5]
}

test "a convolution has the model's bits" (seed: u64) {
  var rng = random.new(seed)
  shape = random_shape(edit rng)
  image = Image { shape, values: random_halves(edit rng, shape.size()) }
  (layer, interval) = (random_convolution(edit rng, shape), 1 + rng.below(20))
  expected = model_convolution(layer, image, interval)
  expect convolve(layer, image, expected.shape, interval) == expected.values
}

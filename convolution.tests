import random
import ./helpers { Values, halves, random_convolution, random_shape, random_values, singles }
import ./model { Image, model_convolution, model_layer }

fn convolve(
  layer: Convolution,
  image: Image,
  output_shape: Shape,
  interval: Interval,
  finish: Finish = Finish {},
) -> List<F16> {
  nan = F16.from_f32(F32.nan())
  var output = List.filled(output_shape.size(), nan)
  var scratch = Scratch.new(layer.scratch_size())
  scratch.columns.fill([F32.nan(); lanes])
  layer.apply(finish, image.values, image.shape, edit output, output_shape, edit scratch, interval)
  output
}

test "a filter with padding and a stride, worked by hand" {
  image = Image {
    shape: Shape { channels: 1, height: 3, width: 3 },
    values: halves([1.0, 2.0, 3.0, 4.0, 5.0, 6.0, 7.0, 8.0, 9.0]),
  }

  layer = Convolution {
    channels: 1,
    filters: 1,
    window: Window.square(2, padding: 1, stride: 2),
    weights: halves([1.0, 2.0, 10.0, 20.0]),
    biases: halves([0.5]),
  }

  output = convolve(layer, image, Shape { channels: 1, height: 2, width: 2 }, 16)
  expect singles(output) == [20.5, 80.5, 148.5, 277.5]
}

test "a convolution has the model's bits" (kind: Values, seed: u64) {
  var rng = random.new(seed)
  shape = random_shape(edit rng)
  image = Image { shape, values: random_values(edit rng, kind, shape.size()) }
  (layer, interval) = (random_convolution(edit rng, shape, kind), 1 + rng.below(20))
  expected = model_convolution(layer, image, interval)
  expect convolve(layer, image, expected.shape, interval) == expected.values
}

test "so does one with more filters than lanes, or a large patch" (
  finish: Finish,
  kind: Values,
  seed: u64,
) {
  var rng = random.new(seed)
  (channels, filters) = [(1, 9), (2, 17), (1, 65), (17, 2)][rng.below(4)]
  shape = Shape { channels, height: 1 + rng.below(4), width: 1 + rng.below(20) }
  image = Image { shape, values: random_values(edit rng, kind, shape.size()) }
  layer = Convolution {
    channels,
    filters,
    window: Window.square(3, padding: 1),
    weights: random_values(edit rng, kind, filters * channels * 9),
    biases: random_values(edit rng, kind, filters),
  }

  expect_finish(layer, finish, image, 16)
}

test "ReLU and pooling give the same bits as part of a convolution" (
  finish: Finish,
  kind: Values,
  seed: u64,
) {
  var rng = random.new(seed)
  shape = Shape { channels: 1 + rng.below(2), height: 1 + rng.below(7), width: 1 + rng.below(24) }
  image = Image { shape, values: random_values(edit rng, kind, shape.size()) }
  (layer, interval) = (random_convolution(edit rng, shape, kind), 1 + rng.below(20))
  expect_finish(layer, finish, image, interval)
}

fn expect_finish(layer: Convolution, finish: Finish, image: Image, interval: Interval) {
  var expected = model_convolution(layer, image, interval)
  has_pooling = finish.has_pooling and min(expected.shape.height, expected.shape.width) >= 2
  if finish.has_relu { expected = model_layer(:relu, expected, interval) }
  if has_pooling {
    expected = model_layer(:pool(:max, Window.square(2, stride: 2)), expected, interval)
  }

  expect convolve(layer, image, expected.shape, interval, Finish { ..finish, has_pooling })
    == expected.values
}

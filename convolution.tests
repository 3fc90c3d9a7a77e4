import random
import ./helpers {
  Values, halves, random_convolution, random_shape, random_values, shape_of, singles,
}
import ./model { Image, model_convolution, model_layer }
import ./shapes { Axis }

fn convolve(
  layer: Convolution,
  image: Image,
  output_shape: Shape,
  interval: Interval,
  finish: Finish = Finish {},
) -> List<F16> {
  nan = F16.from_f32(F32.nan())
  var output = List.filled(output_shape.size(), nan)
  var scratch = Scratch.new(layer.scratch_size())
  scratch.columns.fill([F32.nan(); lanes])
  layer.apply(finish, image.values, image.shape, edit output, output_shape, edit scratch, interval)
  output
}

test "a filter with padding and a stride, worked by hand" {
  image = Image {
    shape: Shape { channels: 1, height: 3, width: 3 },
    values: halves([1.0, 2.0, 3.0, 4.0, 5.0, 6.0, 7.0, 8.0, 9.0]),
  }

  layer = Convolution {
    channels: 1,
    filters: 1,
    window: Window.square(2, padding: 1, stride: 2),
    weights: halves([1.0, 2.0, 10.0, 20.0]),
    biases: halves([0.5]),
  }

  output = convolve(layer, image, Shape { channels: 1, height: 2, width: 2 }, 16)
  expect singles(output) == [20.5, 80.5, 148.5, 277.5]
}

test "a convolution has the model's bits" (kind: Values, seed: u64) {
  var rng = random.new(seed)
  shape = random_shape(edit rng)
  image = Image { shape, values: random_values(edit rng, kind, shape.size()) }
  (layer, interval) = (random_convolution(edit rng, shape, kind), 1 + rng.below(20))
  expected = model_convolution(layer, image, interval)
  expect convolve(layer, image, expected.shape, interval) == expected.values
}

test "a convolution with more filters than lanes, or a large patch, has the model's bits" (
  finish: Finish,
  kind: Values,
  seed: u64,
) {
  var rng = random.new(seed)
  (channels, filters) = [(1, 9), (2, 17), (1, 65), (17, 2)][rng.below(4)]
  shape = Shape { channels, height: 1 + rng.below(4), width: 1 + rng.below(20) }
  image = Image { shape, values: random_values(edit rng, kind, shape.size()) }
  layer = Convolution {
    channels,
    filters,
    window: Window.square(3, padding: 1),
    weights: random_values(edit rng, kind, filters * channels * 9),
    biases: random_values(edit rng, kind, filters),
  }

  expect_finish(layer, finish, image, 16)
}

test "ReLU and pooling give the same bits as part of a convolution" (
  finish: Finish,
  kind: Values,
  seed: u64,
) {
  var rng = random.new(seed)
  shape = Shape { channels: 1 + rng.below(2), height: 1 + rng.below(7), width: 1 + rng.below(24) }
  image = Image { shape, values: random_values(edit rng, kind, shape.size()) }
  (layer, interval) = (random_convolution(edit rng, shape, kind), 1 + rng.below(20))
  expect_finish(layer, finish, image, interval)
}

fn expect_finish(layer: Convolution, finish: Finish, image: Image, interval: Interval) {
  var expected = model_convolution(layer, image, interval)
  has_pooling = finish.has_pooling and min(expected.shape.height, expected.shape.width) >= 2
  if finish.has_relu { expected = model_layer(:relu, expected, interval) }
  if has_pooling {
    expected = model_layer(:pool(:max, Window.square(2, stride: 2)), expected, interval)
  }

  expect convolve(layer, image, expected.shape, interval, Finish { ..finish, has_pooling })
    == expected.values
}

// A layer whose filters cover a whole row of pixels. They're all zeros, apart from the last one.
fn last_filter(filters: Extent, weights: [F32], bias: F32, pixels: [F32], finish: Finish) -> F32 {
  layer = Convolution {
    channels: 1,
    filters,
    window: Window { down: Axis { kernel: 1 }, across: Axis { kernel: pixels.size } },
    weights: halves(List.filled((filters - 1) * pixels.size, F32(0)) + weights),
    biases: halves(List.filled(filters - 1, F32(0)) + [bias]),
  }

  image = Image { shape: shape_of(1, 1, pixels.size), values: halves(pixels) }
  convolve(layer, image, shape_of(filters, 1, 1), pixels.size, finish)[filters - 1].to_f32()
}

// The first, second and last block of one unrolling, and then those of the next.
const filter_counts: [Extent; 5] = [1, 17, 64, 65, 81]

// The product is halfway between two halves. The quick method would lose the first sum.
test "a tiny sum tips a large product's tie, in any block" {
  (filters, sign) = (each(filter_counts), each(F32(1), -1.0))
  pixels = [-sign / 16_777_216.0, sign * 33.0]
  expect last_filter(filters, [1.0, 63.0 / 64.0], 0.0, pixels, Finish {}) == sign * 32.46875
}

// Each of the small products is just over half of a step, so it adds a whole one.
test "an output that only drift lifts above zero gets through ReLU, in any block" {
  factors = [F32(1)] + List.filled(15, F32(23.0 / 1024.0))
  output = last_filter(each(filter_counts), factors, -1.0 - 14.0 / 1024.0, factors, Finish {
    has_relu: true,
  })

  expect output == 1.0 / 1024.0
}

test "a sum that only drift takes past the largest half gives a NaN" {
  (ones, pixels) = (List.filled(3500, F32(1)), List.filled(3500, F32(16.25)))
  expect last_filter(1, ones, -60_000.0, pixels, Finish {}).is_nan()
}

// Whether one pixel makes a layer of 3x3 filters, with weights of 0.5, use the slow method.
fn is_slowed_by(pixel: F32, channels: Extent, interval: Interval) -> Bool {
  layer = Convolution {
    channels,
    filters: 1,
    window: Window.square(3),
    weights: halves(List.filled(channels * 9, F32(0.5))),
    biases: halves([0.0]),
  }

  image = halves([pixel] + List.filled(channels * 9 - 1, F32(1)))
  var scratch = Scratch.new(layer.scratch_size())
  not layer.prepare(Finish {}, 0, image, interval, edit scratch).is_safe
}

test "a layer is fast up to the limit that README.md gives" {
  sign = each(F32(1), -1.0)
  expect not is_slowed_by(sign * 3750.0, 3, 16) and is_slowed_by(sign * 3752.0, 3, 16)
  expect not is_slowed_by(sign * 4095.0, 3, 14) and is_slowed_by(sign * 4095.0, 3, 15)

  // With one channel, an output only has nine products.
  expect not is_slowed_by(sign * 6664.0, 1, 16) and is_slowed_by(sign * 6668.0, 1, 16)
}

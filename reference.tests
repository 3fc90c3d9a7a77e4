import random
import ./convolution { Convolution }
import ./helpers {
  Values, blank_convolution, even_dense, halves, random_values, random_convolution, random_image,
  random_network, random_shape, shape_of, singles, whole_numbers,
}
import ./plain_reference { plain_reference, plain_trained }
import ./model { Image, model_layer }
import ./trained { TrainedLayer }
import ./trained_helpers {
  on_row, random_normalization, random_singles, random_trained, retrained, sample_layers,
}

test "the reference keeps what half precision would round away" {
  outputs = apply(even_dense(2, 1), [2048.0, 0.25], shape_of(1, 1, 2), shape_of(1, 1, 1))
  expect outputs == [2048.25]
}

// With an interval of 1, the model only rounds each product and the result, by 2^-11 of its size.
// Weights are at most 1, and each layer gets the model's input, so errors don't build up.
test "each layer of the reference is within rounding of the model" (seed: u64) {
  var rng = random.new(seed)
  network = random_network(edit rng)
  var image = Image { shape: network.input_shape(), values: random_image(edit rng, network) }
  for layer in network.layers {
    (input, expected) = (singles(image.values), model_layer(layer, image, 1))
    rounding = (1.0 + input.sum(value => value.abs())) / 1000.0
    for index, output in apply(layer, input, image.shape, expected.shape) {
      expect output.is_near(expected.values[index].to_f32(), rounding)
    }

    image = expected
  }
}

// Small whole numbers add up exactly in both precisions.
test "on whole numbers, a convolution gives exactly the model's outputs" (seed: u64) {
  var rng = random.new(seed)
  shape = random_shape(edit rng)
  var layer = random_convolution(edit rng, shape)
  weights = halves(whole_numbers(edit rng, layer.weights.size, 5))
  layer = Convolution {
    ..layer,
    weights,
    biases: halves(whole_numbers(edit rng, layer.filters, 5)),
  }

  image = Image { shape, values: halves(whole_numbers(edit rng, shape.size(), 5)) }
  expected = model_layer(:convolution(layer), image, 16)
  expect apply(:convolution(layer), singles(image.values), shape, expected.shape)
    == singles(expected.values)
}

fn expect_plain(layer: Layer, input: List<F32>, from: Shape, to: Shape) -> List<F32> {
  outputs = apply(layer, input, from, to)
  expect outputs.map(value => value.bits())
    == plain_reference(layer, input, from, to).map(value => value.bits())
  outputs
}

test "each layer has the plain reference's bits" (kind: Values, seed: u64) {
  var rng = random.new(seed)
  network = random_network(edit rng, kind)
  var values = singles(random_image(edit rng, network, kind))
  for index, layer in network.layers {
    values = expect_plain(layer, values, network.shapes[index], network.shapes[index + 1])
  }
}

test "a convolution with several groups of filters has the plain reference's bits" (
  kind: Values,
  seed: u64,
) {
  var rng = random.new(seed)
  filters = each(group, 2 * group + 1)
  layer = Convolution {
    channels: 2,
    filters,
    window: Window.square(2, padding: 1),
    weights: random_values(edit rng, kind, filters * 8),
    biases: random_values(edit rng, kind, filters),
  }

  input = singles(random_values(edit rng, kind, 4))
  _ = expect_plain(:convolution(layer), input, shape_of(2, 1, 2), shape_of(filters, 2, 3))
}

test "a trained network's layers are run one by one, with no folding" {
  reference = TrainedReference.new(on_row(2, sample_layers()))
  expect reference.apply(0, [1.0, 0.25]) == [3.0, 1.5]
  expect reference.apply(1, [3.0, 1.5]) == [2.0, -0.25]
}

fn expect_plain_trained(edit rng: random.Rng, trained: TrainedNetwork) {
  reference = TrainedReference.new(trained)
  var values = random_singles(edit rng, trained.input_shape().size())
  for index, layer in trained.layers {
    expected = plain_trained(layer, values, trained.shapes[index], trained.shapes[index + 1])
    values = reference.apply(index, values)
    expect values.map(value => value.bits()) == expected.map(value => value.bits())
  }
}

test "each trained layer has the plain reference's bits" (seed: u64) {
  var rng = random.new(seed)
  trained = random_trained(edit rng)
  expect_plain_trained(edit rng, trained)
}

test "trained layers with many channels have the plain reference's bits" {
  var rng = random.new(1)
  channels = each(group, 2 * group + 1)
  layers: List<TrainedLayer> = [
    retrained(edit rng, blank_convolution(2, channels, Window.square(2, padding: 1))),
    :normalization(random_normalization(edit rng, channels)),
    retrained(edit rng, even_dense(6 * channels, channels)),
    :normalization(random_normalization(edit rng, channels)),
  ]

  expect_plain_trained(edit rng, TrainedNetwork.new(shape_of(2, 1, 2), layers))
}

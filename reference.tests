import half { F16 }
import random
import ./helpers {
  Values, even_dense, random_values, random_convolution, random_image, random_network, random_shape,
  shape_of, singles,
}
import ./plain_reference { plain_reference }
import ./model { Image, model_layer }

test "the reference keeps what half precision would round away" {
  outputs = apply(even_dense(2, 1), [2048.0, 0.25], shape_of(1, 1, 2), shape_of(1, 1, 1))
  expect outputs == [2048.25]
}

// With an interval of 1, the model only rounds each product and the result, by 2^-11 of its size.
// Weights are at most 1, and each layer gets the model's input, so errors don't build up.
test "each layer of the reference is within rounding of the model" (seed: u64) {
  var rng = random.new(seed)
  network = random_network(edit rng)
  var image = Image { shape: network.input_shape(), values: random_image(edit rng, network) }
  for layer in network.layers {
    (input, expected) = (singles(image.values), model_layer(layer, image, 1))
    rounding = (1.0 + input.sum(value => value.abs())) / 1000.0
    for index, output in apply(layer, input, image.shape, expected.shape) {
      expect output.is_near(expected.values[index].to_f32(), rounding)
    }

    image = expected
  }
}

// Small whole numbers add up exactly in both precisions.
test "on whole numbers, a convolution gives exactly the model's outputs" (seed: u64) {
  var rng = random.new(seed)
  shape = random_shape(edit rng)
  var layer = random_convolution(edit rng, shape)
  whole_weights = whole_numbers(edit rng, layer.weights.size)
  layer = Convolution {
    ..layer,
    weights: whole_weights,
    biases: whole_numbers(edit rng, layer.filters),
  }

  image = Image { shape, values: whole_numbers(edit rng, shape.size()) }
  expected = model_layer(:convolution(layer), image, 16)
  expect apply(:convolution(layer), singles(image.values), shape, expected.shape)
    == singles(expected.values)
}

fn whole_numbers(edit rng: random.Rng, count: Size) -> List<F16> {
  List.filled_by(count, _ => F16.from_f32(F32(rng.below(11) - 5)))
}

fn expect_plain(layer: Layer, input: List<F32>, from: Shape, to: Shape) -> List<F32> {
  outputs = apply(layer, input, from, to)
  expect outputs.map(value => value.bits())
    == plain_reference(layer, input, from, to).map(value => value.bits())
  outputs
}

test "each layer has the plain reference's bits" (kind: Values, seed: u64) {
  var rng = random.new(seed)
  network = random_network(edit rng, kind)
  var values = singles(random_image(edit rng, network, kind))
  for index, layer in network.layers {
    values = expect_plain(layer, values, network.shapes[index], network.shapes[index + 1])
  }
}

test "so does a convolution with several groups of filters" (kind: Values, seed: u64) {
  var rng = random.new(seed)
  filters = each(group, 2 * group + 1)
  layer = Convolution {
    channels: 2,
    filters,
    window: Window.square(2, padding: 1),
    weights: random_values(edit rng, kind, filters * 8),
    biases: random_values(edit rng, kind, filters),
  }

  input = singles(random_values(edit rng, kind, 4))
  _ = expect_plain(:convolution(layer), input, shape_of(2, 1, 2), shape_of(filters, 2, 3))
}

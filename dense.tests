import random
import ./helpers { Values, halves, random_halves, random_values, singles }
import ./model { Image, model_dense }
import ./shapes { Shape }

test "a dense layer, worked by hand" {
  layer = Dense.new(3, 2, halves([1.0, 2.0, 3.0, 4.0, 5.0, 6.0]), halves([0.5, -0.5]))
  var output = halves([0.0, 0.0])
  layer.apply(halves([1.0, 10.0, 100.0]), edit output, 16)
  expect singles(output) == [321.5, 653.5]
}

test "a dense layer has the model's bits, however its outputs fill the lanes" (
  kind: Values,
  seed: u64,
) {
  var rng = random.new(seed)
  (inputs, interval) = (1 + rng.below(20), 1 + rng.below(20))
  outputs = each(1, 2, lanes - 1, lanes, lanes + 1, 2 * lanes + 5, chains * lanes + 1)
  weights = random_values(edit rng, kind, outputs * inputs)
  biases = random_values(edit rng, kind, outputs)
  values = random_values(edit rng, kind, inputs)

  layer = Dense.new(inputs, outputs, weights, biases)
  var output = random_halves(edit rng, outputs)
  layer.apply(values, edit output, interval)

  image = Image { shape: Shape { channels: inputs, height: 1, width: 1 }, values }
  expect output == model_dense(weights, biases, image, interval).values
  expect List.filled_by(weights.size, i => layer.weight(i / inputs, i % inputs)) == weights
}

test "a zero times an infinite weight is a NaN" {
  layer = Dense.new(2, 1, halves([F32.infinity(), 1.0]), halves([0.0]))
  var output = halves([0.0])
  layer.apply(halves([0.0, 1.0]), edit output, 16)
  expect output[0].to_f32().is_nan()
}

fn one_output(weights: [F32], bias: F32, input: [F32], interval: Interval) -> F32 {
  var output = halves([0.0])
  Dense.new(input.size, 1, halves(weights), halves([bias]))
    .apply(halves(input), edit output, interval)
  output[0].to_f32()
}

// 33 * 63 is 2079, which is halfway between two halves. The quick method would lose the first sum.
test "a tiny sum tips a large product's tie, whatever their signs" {
  (sign, weight_sign) = (each(F32(1), -1.0), each(F32(1), -1.0))
  input = [-sign / 16_777_216.0, sign * 33.0]
  expect one_output([weight_sign, weight_sign * 63.0], 0.0, input, 16)
    == sign * weight_sign * 2078.0
}

// From 32,768 up, halves are 32 apart, so each 16.25 adds 32.
test "a sum that only drift takes past the largest half gives a NaN" {
  (ones, input) = (List.filled(3500, F32(1)), List.filled(3500, F32(16.25)))
  expect one_output(ones, -60_000.0, input, 3500).is_nan()
}

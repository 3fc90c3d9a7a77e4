import random
import ./helpers { halves, shape_of }
import ./run_helpers { scores_of }
import ./shapes { Window }
import ./trained { TrainedConvolution, TrainedDense }
import ./trained_helpers { dense_of, on_row, normalization_of, random_trained, sample_layers }

// A layer's weights in PyTorch's order, and its biases.
fn numbers_of(layer: Layer) -> (List<F16>, List<F16>) {
  match layer {
    :convolution(filters) => (filters.weights, filters.biases)
    :dense(dense) => {
      count = dense.outputs * dense.inputs
      (
        List.filled_by(count, at => dense.weight(at / dense.inputs, at % dense.inputs)),
        dense.biases,
      )
    }
    :relu | :pool(_, _) => ([], [])
  }
}

// Converts a dense layer with one output, and whatever comes after it.
fn convert_row(weights: [F32], after: [TrainedLayer] = []) -> Conversion {
  convert(on_row(weights.size, [dense_of(weights.size, 1, weights)] + after))
}

fn Conversion.first_weights(self) -> List<F16> { numbers_of(@network.layers[0]).0 }

test "a normalization is folded into the convolution before it" {
  Conversion { network, lost_weights } = convert(on_row(2, sample_layers()))
  expect network.layers.size == 3 and lost_weights == [0, 0, 0, 0]
  expect numbers_of(network.layers[0]) == (halves([3.0]), halves([-1.0]))
  expect scores_of(network, halves([1.0, 0.25])) == halves([2.0, 0.0])
}

test "ties go to the even half, and a weight that becomes 0 is counted" {
  conversion = convert_row([1.0 + 1.0 / 2048.0, 1.0 + 3.0 / 2048.0, 0.00000001])
  expect conversion.first_weights() == halves([1.0, 1.001953125, 0.0])
  expect conversion.lost_weights == [1]
}

test "a folded weight is only rounded once" {
  (weight, scale) = (F32(1.0 + 1.0 / 2048.0 + 1.0 / 8_388_608.0), F32(1.0 - 1.0 / 16_777_216.0))
  expect convert_row([weight], [normalization_of(scale: scale)]).first_weights()
    == halves([1.0009765625])
}

test "only what rounding made zero is lost, and it's counted under its trained layer" {
  expect convert_row([0.0, -0.0, -1e-8, 3e-8]).lost_weights == [1]
  expect convert_row([1.0, 1e-8], [normalization_of(scale: 0.0)]).lost_weights == [0, 0]
  expect convert_row([1e-8], [normalization_of(scale: 1000.0)]).lost_weights == [0, 0]

  after = [normalization_of(scale: 1e-8, shift: 1e-9), :relu, dense_of(1, 2, [1e-9, 1e-9])]
  expect convert_row([1.0, 100.0], after).lost_weights == [1, 0, 0, 2]
}

test "a weight is refused if it would round to infinity once it's folded" {
  expect convert_row([1.0, 65_519.0]).first_weights() == halves([1.0, 65_504.0])
  expect convert_row([1.0, 100_000.0], [normalization_of(scale: 0.5)]).first_weights()
    == halves([0.5, 49_984.0])

  refusal = ConversionError { layer: 0, flaw: :weight_too_large(1) }
  expect refusal_of([dense_of(2, 1, [1.0, each(65_520.0, -65_520.0)])]) == refusal
  expect refusal_of([
    dense_of(2, 1, [1.0, 1000.0]),
    normalization_of(1.0 / 16_384.0, variance: 0.0),
  ]) == refusal
}

// For an image of two values.
fn refusal_of(layers: [TrainedLayer]) -> ConversionError? {
  _ = convert(on_row(2, layers)) catch ConversionError(error) { return error }
  none
}

test "a variance plus epsilon has to be above zero, though either may be negative" {
  dense = dense_of(2, 1, [1.0, 1.0])
  for layer in [
    normalization_of(variance: 0.0),
    normalization_of(variance: -1.0),
    normalization_of(epsilon: -1.0),
  ] {
    expect refusal_of([dense, layer]) == ConversionError { layer: 1, flaw: :variance_too_low }
  }

  expect refusal_of([
    dense,
    each(normalization_of(2.0, variance: -1.0), normalization_of(-1.0, variance: 2.0)),
  ]) is none

  // Their sum would overflow in single precision.
  huge = normalization_of(epsilon: 2e38, scale: 2e19, variance: 2e38)
  expect convert_row([1.0], [huge]).first_weights() == halves([1.0])
}

fn square_dense(weights: [F32], biases: [F32]) -> TrainedLayer {
  :dense(TrainedDense { inputs: 2, outputs: 2, weights, biases })
}

test "any number that isn't finite is refused, naming its own layer" {
  (bad, dense) = (each(F32.nan(), F32.infinity(), -F32.infinity()), dense_of(2, 1, [1.0, 1.0]))
  for layer in [
    normalization_of(bad),
    normalization_of(scale: bad),
    normalization_of(shift: bad),
    normalization_of(mean: bad),
    normalization_of(variance: bad),
  ] {
    expect refusal_of([dense, layer]) == ConversionError { layer: 1, flaw: :not_finite }
  }

  window = Window.square(1)
  layers: List<TrainedLayer> = [
    square_dense([1e9, 1.0, 1.0, bad], [0.0, 0.0]),
    square_dense([1e9, 1.0, 1.0, 1.0], [0.0, bad]),
    :convolution(TrainedConvolution {
      channels: 1,
      filters: 1,
      window,
      weights: [bad],
      biases: [0.0],
    }),
    :convolution(TrainedConvolution {
      channels: 1,
      filters: 1,
      window,
      weights: [1.0],
      biases: [bad],
    }),
  ]

  for layer in layers {
    expect refusal_of(sample_layers()[..3] + [layer, dense])
      == ConversionError { layer: 3, flaw: :not_finite }
  }
}

test "the earliest layer is named, and its first weight before any bias" {
  later = dense_of(2, 1, [F32.nan(), 1.0])
  expect refusal_of([square_dense([1.0, 1.0, 1e9, 1e9], [1e9, 0.0]), later])
    == ConversionError { layer: 0, flaw: :weight_too_large(2) }
  expect refusal_of([square_dense([1.0, 1.0, 1.0, 1.0], [0.0, 1e9]), later])
    == ConversionError { layer: 0, flaw: :bias_too_large(1) }
  expect refusal_of([
    dense_of(2, 1, [1.0, 1.0]),
    normalization_of(mean: 1e9),
    dense_of(1, 1, [F32.nan()]),
  ]) == ConversionError { layer: 0, flaw: :bias_too_large(0) }
}

test "a weight that's too large comes before a bad number that it isn't folded with" {
  first_is_bad: TrainedLayer = :normalization(Normalization {
    channels: 2,
    epsilon: 0.0,
    scales: [1.0, 1.0],
    shifts: [0.0, 0.0],
    means: [0.0, 0.0],
    variances: [0.0, 1.0],
  })

  expect refusal_of([square_dense([1e9, 1.0, 1.0, 1e9], [0.0, 0.0]), first_is_bad])
    == ConversionError { layer: 0, flaw: :weight_too_large(3) }
  expect refusal_of([square_dense([1e9, 1.0, 1.0, 1.0], [1e9, 0.0]), first_is_bad])
    == ConversionError { layer: 1, flaw: :variance_too_low }
  expect refusal_of([dense_of(2, 1, [1.0, 1e9]), normalization_of(mean: F32.nan())])
    == ConversionError { layer: 0, flaw: :weight_too_large(1) }
}

expect "{ConversionError { layer: 2, flaw: :weight_too_large(7) }}"
  == "layer 2 can't be converted: weight 7 would round to infinity"

// Whether neither of a finite half's neighbors is nearer to the value, or as near and even. It
// doesn't round anything itself.
fn is_nearest(half: F16, value: F64) -> Bool {
  size = half.bits() & 0x7fff
  if size >= 0x7c00 or Int(half.bits() >> 15) != Int(value.bits() >> 63) { return false }
  here = F64(F16.from_bits(size).to_f32())
  below = if size == 0 { 0.0 } else { F64(F16.from_bits(size - 1).to_f32()) }
  above = if size == 0x7bff { 65_536.0 } else { F64(F16.from_bits(size + 1).to_f32()) }
  (low, high) = ((below + here) / 2.0, (here + above) / 2.0)
  if size % 2 == 0 { low <= value.abs() <= high } else { low < value.abs() < high }
}

test "the doubles on and beside every tie between two halves round to the nearest" {
  sign = each(1.0, -1.0)
  for size in 0..u16(0x7c00) {
    here = F64(F16.from_bits(size).to_f32())
    above = if size == 0x7bff { 65_536.0 } else { F64(F16.from_bits(size + 1).to_f32()) }
    tie = ((here + above) / 2.0).bits()
    for bits in [here.bits(), tie - 1, tie, tie + 1] {
      value = sign * F64.from_bits(bits)
      expect overflows(value) == (value.abs() >= 65_520.0)
      expect overflows(value) or is_nearest(F16.from_f64(value), value)
    }
  }
}

// The formulas that README.md gives for folding, a channel at a time.
fn model_fold(weights: [F32], biases: [F32], next: TrainedLayer?) -> (List<F64>, List<F64>) {
  some(:normalization(layer)) = next else return (weights.map(F64), biases.map(F64))
  var folded_weights = List<F64>(), folded_biases = List<F64>()
  for channel, row in weights.chunks(weights.size / biases.size).list() {
    k = F64(layer.scales[channel]) / (F64(layer.variances[channel]) + F64(layer.epsilon)).sqrt()
    for weight in row { folded_weights.push(F64(weight) * k) }
    folded_biases.push(
      (F64(biases[channel]) - F64(layer.means[channel])) * k + F64(layer.shifts[channel])
    )
  }

  (folded_weights, folded_biases)
}

test "every weight and bias is the half nearest its folded value" (seed: u64) {
  var rng = random.new(seed)
  trained = random_trained(edit rng)
  network = convert(trained).network
  expect network == Network.new(trained.input_shape(), network.layers)

  var done = 0
  for index, layer in trained.layers {
    (weights, biases) = match layer {
      :convolution(filters) =>
        model_fold(filters.weights, filters.biases, trained.layers.get(index + 1))
      :dense(dense) => model_fold(dense.weights, dense.biases, trained.layers.get(index + 1))
      :relu | :pool(_, _) => ([], [])
      :normalization(_) => continue
    }

    (half_weights, half_biases) = numbers_of(network.layers[done])
    expect half_weights.size == weights.size and half_biases.size == biases.size
    for at, value in weights { expect is_nearest(half_weights[at], value) }
    for at, value in biases { expect is_nearest(half_biases[at], value) }
    done += 1
  }

  expect done == network.layers.size
}

test "a layer that isn't folded keeps the sign of a zero" {
  network = convert(on_row(2, [square_dense([-0.0, 0.0, -1e-9, 1.0], [-0.0, 0.0])])).network
  expect numbers_of(network.layers[0]) == (halves([-0.0, 0.0, -0.0, 1.0]), halves([-0.0, 0.0]))
}

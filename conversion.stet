// Turns a trained network into an ordinary one, by folding its normalizations and rounding.
import half { F16 }
import ./convolution { Convolution }
import ./dense { Dense }
import ./folded {
  biases_in, can_convert, folded_biases, folded_weights, has_bad_normalization, has_channels,
  has_finite_numbers, is_conversion, is_converted, is_good, lost_count, converted_count, weights_in,
}
import ./layers { Layer, expected_shape }
import ./network { Network }
import ./shapes { Shape }
import ./trained { Normalization, TrainedLayer, TrainedNetwork }

// For each layer of the trained network, `lost_weights` has the number of its nonzero weights that
// rounding made zero.
pub data Conversion { network: Network, lost_weights: List<Size> }

// Why a layer can't be converted. A weight or a bias is numbered by its index in the layer's list.
pub type Flaw = not_finite | variance_too_low | weight_too_large(Size) | bias_too_large(Size)

// Layers are counted as in the trained network.
pub data ConversionError { layer: Size, flaw: Flaw }

ConversionError is Shown {
  fn text(self) -> Text {
    "layer {@layer} can't be converted: " + match @flaw {
      :not_finite => "it has a number that isn't finite"
      :variance_too_low => "a variance plus epsilon isn't above zero"
      :weight_too_large(at) => "weight {at} would round to infinity"
      :bias_too_large(at) => "bias {at} would round to infinity"
    }
  }
}

pub fn convert(trained: TrainedNetwork) -> Conversion fails ConversionError {
  claim never panics
  claim terminates
  claim succeeds == every index in 0..trained.layers.size { can_convert(trained, index) }
  claim if succeeds { is_conversion(result.network, trained) }
  claim if succeeds {
    every layer in result.network.layers { has_finite_numbers(layer) }
  }

  claim if succeeds {
    result.lost_weights.size == trained.layers.size
      and every index, lost in result.lost_weights { lost == lost_count(trained, index) }
  }

  var layers = List<Layer>(), shapes: List<Shape> = [trained.input_shape()]
  var lost_weights = List<Size>()
  for index in 0..trained.layers.size {
    // A layer that was folded with a bad normalization is let through, as that is refused next.
    invariant every i in 0..index {
      can_convert(trained, i) or (i + 1 == index and has_bad_normalization(trained, i))
    }

    invariant (index > 0 and has_bad_normalization(trained, index - 1))
      or every done in layers { has_finite_numbers(done) }
    invariant lost_weights.size == index
      and every i, lost in lost_weights { lost == lost_count(trained, i) }
    invariant layers.size == converted_count(trained, index) and shapes.size == layers.size + 1
    invariant every i in 0..index + 1 {
      converted_count(trained, i) <= layers.size
        and shapes[converted_count(trained, i)] == trained.shapes[i]
    }

    invariant every i, done in layers { expected_shape(done, shapes[i]) == shapes[i + 1] }
    invariant every i in 0..index {
      if trained.layers[i] is not :normalization(_) {
        converted_count(trained, i) < layers.size
          and is_converted(layers[converted_count(trained, i)], trained, i)
      }
    }

    folded = fold(trained, index)
    if flaw_in(trained, index, folded) is some(flaw) { fail ConversionError { layer: index, flaw } }
    lost_weights.push(folded.weights.count(weight => weight != 0.0 and nearest_half(weight) == 0.0))
    layers.push(converted(trained, index, folded) else continue)
    shapes.push(trained.shapes[index + 1])
  }

  // The trained network's final dense layer is still the last one.
  spec last = trained.layers.size - if trained.layers.last() is some(:dense(_)) { 1 } else { 2 }
  prove converted_count(trained, last) + 1 == layers.size by {
    unfold converted_count(trained, trained.layers.size) 3
  }

  prove layers[converted_count(trained, last)] is :dense(_) by {
    unfold is_converted(layers[converted_count(trained, last)], trained, last)
  }

  Conversion { network: Network.of_chain(layers, shapes), lost_weights }
}

// A layer's numbers, with any normalization that follows it folded in.
data Folded { weights: List<F64> = [], biases: List<F64> = [] }

spec fn Folded.is_of(self, trained: TrainedNetwork, index: Size) -> Bool {
  index < trained.layers.size
    and identical(@weights, folded_weights(trained, index))
    and identical(@biases, folded_biases(trained, index))
}

fn fold(trained: TrainedNetwork, index: Size) -> Folded {
  require index < trained.layers.size

  claim never panics
  claim result.is_of(trained, index)

  (weights, biases) = numbers_in(trained.layers[index])
  proof has_channels(trained, index)
  next = trained.normalization_after(index)
    else return Folded { weights: weights.map(F64), biases: biases.map(F64) }

  row_size = weights.size / biases.size
  Folded {
    weights: List.filled_by(weights.size, at => F64(weights[at]) * factor(next, at / row_size)),
    biases: List.filled_by(biases.size, at => {
      (F64(biases[at]) - F64(next.means[at])) * factor(next, at) + F64(next.shifts[at])
    }),
  }
}

// A layer's weights and biases. Each channel has one bias, and an equal share of the weights.
fn numbers_in(layer: TrainedLayer) -> ([F32], [F32]) {
  claim identical(result.0, weights_in(layer)) and identical(result.1, biases_in(layer))

  match layer {
    :convolution(filters) => (filters.weights[..], filters.biases[..])
    :dense(dense) => (dense.weights[..], dense.biases[..])
    :normalization(_) | :relu | :pool(_, _) => ([], [])
  }
}

fn factor(layer: Normalization, channel: Size) -> F64 {
  F64(layer.scales[channel]) / variance_plus_epsilon(layer, channel).sqrt()
}

fn variance_plus_epsilon(layer: Normalization, channel: Size) -> F64 {
  F64(layer.variances[channel]) + F64(layer.epsilon)
}

// A normalization has no layer of its own in the converted network.
fn converted(trained: TrainedNetwork, index: Size, folded: Folded) -> Layer? {
  proved require folded.is_of(trained, index)

  claim never panics
  claim (result is none) == (trained.layers[index] is :normalization(_))
  claim if result is some(layer) {
    expected_shape(layer, trained.shapes[index]) == trained.shapes[index + 1]
      and is_converted(layer, trained, index)
      and if can_convert(trained, index) { has_finite_numbers(layer) }
  }

  // Going by way of a single would round twice.
  (weights, biases) = (folded.weights.map(F16.from_f64), folded.biases.map(F16.from_f64))
  match trained.layers[index] {
    :convolution(layer) => {
      (channels, filters, window) = (layer.channels, layer.filters, layer.window)
      :convolution(Convolution { channels, filters, window, weights, biases })
    }
    :dense(layer) => :dense(Dense.new(layer.inputs, layer.outputs, weights, biases))
    :normalization(_) => none
    :relu => :relu
    :pool(pooling, window) => :pool(pooling, window)
  }
}

fn flaw_in(trained: TrainedNetwork, index: Size, folded: Folded) -> Flaw? {
  proved require folded.is_of(trained, index)

  claim never panics
  claim if can_convert(trained, index) { result is none }
  claim if result is none {
    can_convert(trained, index) or has_bad_normalization(trained, index)
  }

  if trained.layers[index] is :normalization(layer) { return normalization_flaw(layer) }
  (weights, biases) = numbers_in(trained.layers[index])
  proof has_channels(trained, index)
  if not are_finite(weights) or not are_finite(biases) { return :not_finite }

  // A value that's folded with a bad number isn't judged, as the normalization is refused for that.
  next = trained.normalization_after(index)
  for at, weight in folded.weights {
    invariant has_bad_normalization(trained, index)
      or every i in 0..at { not overflows(folded.weights[i]) }

    if overflows(weight) and can_fold_weights(next, at / (weights.size / biases.size)) {
      return :weight_too_large(at)
    }
  }

  for at, bias in folded.biases {
    invariant has_bad_normalization(trained, index)
      or every i in 0..at { not overflows(folded.biases[i]) }

    if overflows(bias) and can_fold_bias(next, at) { return :bias_too_large(at) }
  }

  none
}

fn normalization_flaw(layer: Normalization) -> Flaw? {
  claim (result is none) == is_good(layer)

  is_finite = layer.epsilon.is_finite()
    and are_finite(layer.scales)
    and are_finite(layer.shifts)
    and are_finite(layer.means)
    and are_finite(layer.variances)
  if not is_finite { return :not_finite }
  for channel in 0..layer.channels {
    if not (variance_plus_epsilon(layer, channel) > 0.0) { return :variance_too_low }
  }

  none
}

// Whether the numbers that a channel's weights are folded with are good.
fn can_fold_weights(normalization: read Normalization?, channel: Size) -> Bool {
  layer = normalization else return true
  layer.scales[channel].is_finite()
    and layer.variances[channel].is_finite()
    and layer.epsilon.is_finite()
    and variance_plus_epsilon(layer, channel) > 0.0
}

// The same for its bias.
fn can_fold_bias(normalization: read Normalization?, channel: Size) -> Bool {
  layer = normalization else return true
  can_fold_weights(layer, channel)
    and layer.means[channel].is_finite()
    and layer.shifts[channel].is_finite()
}

fn are_finite(numbers: [F32]) -> Bool { numbers.all(number => number.is_finite()) }

fn overflows(value: F64) -> Bool { not nearest_half(value).is_finite() }

fn nearest_half(value: F64) -> F32 { F16.from_f64(value).to_f32() }

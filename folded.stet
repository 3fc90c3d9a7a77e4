// What converting has to give, in the plainest terms. Claims use these, and no conversion does.
import half { F16 }
import ./layers { Layer }
import ./network { Network }
import ./trained { Normalization, TrainedLayer, TrainedNetwork }

// Whether the network has the trained one's layers in order, converted, and no others.
pub spec fn is_conversion(network: Network, trained: TrainedNetwork) -> Bool {
  network.layers.size == converted_count(trained, trained.layers.size)
    and (every index, shape in trained.shapes {
      converted_count(trained, index) < network.shapes.size
        and network.shapes[converted_count(trained, index)] == shape
    })
    and every index, layer in trained.layers {
      if layer is not :normalization(_) {
        converted_count(trained, index) < network.layers.size
          and is_converted(network.layers[converted_count(trained, index)], trained, index)
      }
    }
}

// How many converted layers come from the first `count` trained ones.
pub spec fn converted_count(trained: TrainedNetwork, count: Int) -> Int {
  require 0 <= count <= trained.layers.size

  claim 0 <= result <= count

  if count == 0 { return 0 }
  converted_count(trained, count - 1)
    + if trained.layers[count - 1] is :normalization(_) { 0 } else { 1 }
}

pub spec fn is_converted(layer: Layer, trained: TrainedNetwork, index: Int) -> Bool {
  opaque

  require 0 <= index < trained.layers.size

  (weights, biases) = (folded_weights(trained, index), folded_biases(trained, index))
  match trained.layers[index] {
    :convolution(from) => layer is :convolution(to)
      and (to.channels, to.filters, to.window) == (from.channels, from.filters, from.window)
      and are_rounded(to.weights, weights)
      and are_rounded(to.biases, biases)
    :dense(from) => layer is :dense(to)
      and (to.inputs, to.outputs) == (from.inputs, from.outputs)
      and are_rounded(to.weights(), weights)
      and are_rounded(to.biases, biases)
    :relu => layer is :relu
    :pool(pooling, window) => layer == :pool(pooling, window)
    :normalization(_) => false
  }
}

spec fn are_rounded(halves: [F16], values: [F64]) -> Bool {
  halves.size == values.size and every at, half in halves { half == F16.from_f64(values[at]) }
}

pub spec fn has_finite_numbers(layer: Layer) -> Bool {
  opaque

  match layer {
    :convolution(filters) => are_finite(filters.weights) and are_finite(filters.biases)
    :dense(dense) => are_finite(dense.weights()) and are_finite(dense.biases)
    :relu | :pool(_, _) => true
  }
}

spec fn are_finite(halves: [F16]) -> Bool {
  every half in halves { half.to_f32().is_finite() }
}

// Whether a layer's numbers are good, and its folded values round to finite halves.
pub spec fn can_convert(trained: TrainedNetwork, index: Int) -> Bool {
  require 0 <= index < trained.layers.size

  layer = trained.layers[index]
  if layer is :normalization(normalization) { return is_good(normalization) }
  (every number in weights_in(layer) { number.is_finite() })
    and (every number in biases_in(layer) { number.is_finite() })
    and (every value in folded_weights(trained, index) { F16.from_f64(value).to_f32().is_finite() })
    and every value in folded_biases(trained, index) { F16.from_f64(value).to_f32().is_finite() }
}

pub spec fn has_bad_normalization(trained: TrainedNetwork, index: Int) -> Bool {
  trained.layers.get(index + 1) is some(:normalization(next)) and not is_good(next)
}

pub spec fn is_good(layer: Normalization) -> Bool {
  layer.epsilon.is_finite() and every channel in 0..layer.channels {
    layer.scales[channel].is_finite()
      and layer.shifts[channel].is_finite()
      and layer.means[channel].is_finite()
      and layer.variances[channel].is_finite()
      and F64(layer.variances[channel]) + F64(layer.epsilon) > 0.0
  }
}

pub spec fn lost_count(trained: TrainedNetwork, index: Int) -> Int {
  require 0 <= index < trained.layers.size

  folded_weights(trained, index)
    .count(value => value != 0.0 and F16.from_f64(value).to_f32() == 0.0)
}

pub spec fn folded_weights(trained: TrainedNetwork, index: Int) -> [F64] {
  require 0 <= index < trained.layers.size

  claim result.size == weights_in(trained.layers[index]).size

  weights = weights_in(trained.layers[index])
  some(:normalization(next)) =
    trained.layers.get(index + 1) else return weights.map(weight => F64(weight))
  range_list(0, weights.size)
    .map(at => F64(weights[at]) * k(next, at / row_size(trained.layers[index])))
}

pub spec fn folded_biases(trained: TrainedNetwork, index: Int) -> [F64] {
  require 0 <= index < trained.layers.size

  claim result.size == biases_in(trained.layers[index]).size

  biases = biases_in(trained.layers[index])
  some(:normalization(next)) =
    trained.layers.get(index + 1) else return biases.map(bias => F64(bias))
  range_list(0, biases.size).map(channel => {
    (F64(biases[channel]) - F64(next.means[channel])) * k(next, channel) + F64(next.shifts[channel])
  })
}

spec fn k(layer: Normalization, channel: Int) -> F64 {
  require 0 <= channel < layer.channels

  F64(layer.scales[channel]) / (F64(layer.variances[channel]) + F64(layer.epsilon)).sqrt()
}

pub spec fn weights_in(layer: TrainedLayer) -> [F32] {
  match layer {
    :convolution(filters) => filters.weights
    :dense(dense) => dense.weights
    else => []
  }
}

pub spec fn biases_in(layer: TrainedLayer) -> [F32] {
  match layer {
    :convolution(filters) => filters.biases
    :dense(dense) => dense.biases
    else => []
  }
}

// How many weights each channel has.
spec fn row_size(layer: TrainedLayer) -> Int {
  match layer {
    :convolution(filters) => filters.channels * filters.window.area()
    :dense(dense) => dense.inputs
    else => 1
  }
}

// A normalization has a channel for each bias of the layer before it, and for each row of weights.
pub proof fn has_channels(trained: TrainedNetwork, index: Int) {
  require 0 <= index < trained.layers.size

  spec (weights, biases) = (weights_in(trained.layers[index]), biases_in(trained.layers[index]))

  claim if trained.layers.get(index + 1) is some(:normalization(next)) {
    biases.size == next.channels
      and weights.size / biases.size == row_size(trained.layers[index])
      and every at in 0..weights.size { at / (weights.size / biases.size) < next.channels }
  }
}

// A network as it was trained: in single precision, and with its batch normalizations.
import ./dense { InputCount }
import ./layers { Layer, MisfitReason, convolution_shape, dense_shape, expected_shape, usual_shape }
import ./network { Misfit, NoFinalDense }
import ./pooling { Pooling }
import ./shapes { Extent, Shape, Window }

// The weights are in PyTorch's order: by filter, then channel, then row, then column.
pub data TrainedConvolution {
  channels: Extent,
  filters: Extent,
  window: Window,
  weights: List<F32>,
  biases: List<F32>,
} where weights.size == filters * channels * window.area() and biases.size == filters

// The weights are in PyTorch's order: all of the first output's, then the second's, and so on.
pub data TrainedDense { inputs: InputCount, outputs: Extent, weights: List<F32>, biases: List<F32> }
  where weights.size == outputs * inputs and biases.size == outputs

// Turns each value x of a channel into `(x - mean) / sqrt(variance + epsilon) * scale + shift`. A
// dense layer's outputs are its channels.
pub data Normalization {
  channels: Extent,
  epsilon: F32,
  scales: List<F32>,
  shifts: List<F32>,
  means: List<F32>,
  variances: List<F32>,
}
  where scales.size == channels
    and shifts.size == channels
    and means.size == channels
    and variances.size == channels

pub type TrainedLayer =
  | convolution(TrainedConvolution)
  | relu
  | pool(Pooling, Window)
  | dense(TrainedDense)
  | normalization(Normalization)

// Layer `i` turns `shapes[i]` into `shapes[i + 1]`.
pub type TrainedNetwork {
  pub readonly layers: List<TrainedLayer>,
  pub readonly shapes: List<Shape>,
} where layers.size >= 1 and shapes.size == layers.size + 1
  claim every i, layer in @layers { trained_shape(layer, @shapes[i]) == @shapes[i + 1] }
  claim every i, layer in @layers {
    if layer is :normalization(_) { i > 0 and @layers[i - 1] is (:convolution(_) | :dense(_)) }
  }
  claim @layers[@layers.size - 1] is :dense(_)
    or (@layers.size >= 2
      and @layers[@layers.size - 2] is :dense(_)
      and @layers[@layers.size - 1] is :normalization(_))

pub fn TrainedNetwork.new(input: Shape, take layers: List<TrainedLayer>) -> TrainedNetwork
    fails Misfit | NoFinalDense {
  claim if succeeds {
    result.input_shape() == input and identical(result.layers, old layers)
  }

  // Layers are only refused if no network that keeps the type's claims has them.
  claim every trained: TrainedNetwork {
    if trained.input_shape() == input and identical(trained.layers, old layers) {
      succeeds and identical(result, trained)
    }
  }

  var shapes: List<Shape> = [input]
  for i in 0..layers.size {
    invariant every trained: TrainedNetwork {
      if trained.input_shape() == input and identical(trained.layers, layers) {
        shapes == trained.shapes[..i + 1]
      }
    }

    output = shape_out_of(layers, i, shapes[i]) catch reason {
      fail Misfit { layer: i, input: shapes[i], reason }
    }

    shapes.push(output)
  }

  if layers is not ([.., :dense(_)] | [.., :dense(_), :normalization(_)]) { fail NoFinalDense {} }
  TrainedNetwork { layers, shapes }
}

pub fn TrainedNetwork.input_shape(self) -> Shape { @shapes[0] }

pub fn TrainedNetwork.output_shape(self) -> Shape { @shapes[@layers.size] }

// The normalization that directly follows a layer, if one does.
internal fn TrainedNetwork.normalization_after(self, index: Size) -> read Normalization? {
  if index + 1 < @layers.size and @layers[index + 1] is :normalization(next) { next } else { none }
}

fn shape_out_of(layers: [TrainedLayer], index: Size, input: Shape) -> Shape fails MisfitReason {
  require index < layers.size

  spec is_in_order = layers[index] is not :normalization(_)
    or (index > 0 and layers[index - 1] is (:convolution(_) | :dense(_)))

  claim succeeds == (is_in_order and trained_shape(layers[index], input) is not none)
  claim if succeeds { trained_shape(layers[index], input) == result }

  match layers[index] {
    :convolution(layer) => convolution_shape(layer.channels, layer.filters, layer.window, input)
    :relu => input
    :pool(pooling, window) => Layer.pool(pooling, window).output_shape(input)
    :dense(layer) => dense_shape(layer.inputs, layer.outputs, input)
    :normalization(layer) => {
      if index == 0 or layers[index - 1] is not (:convolution(_) | :dense(_)) { fail :misplaced }
      if layer.channels != input.channels { fail :wrong_channels }
      input
    }
  }
}

// The shape of a layer's output, or none if the layer doesn't fit its input.
pub spec fn trained_shape(layer: TrainedLayer, input: Shape) -> Shape? {
  match layer {
    :convolution(filters) if filters.channels == input.channels => {
      usual_shape(filters.window, input, filters.filters)
    }
    :relu => input
    :pool(pooling, window) => expected_shape(:pool(pooling, window), input)
    :dense(dense) if dense.inputs == input.channels * input.height * input.width => {
      Shape { channels: dense.outputs, height: 1, width: 1 }
    }
    :normalization(normalization) if normalization.channels == input.channels => input
    else => none
  }
}

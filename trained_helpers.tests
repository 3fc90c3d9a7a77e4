import random
import ./dense { InputCount }
import ./helpers { random_network, shape_of }
import ./layers { Layer }
import ./shapes { Extent, Window }
import ./trained { Normalization, TrainedConvolution, TrainedDense, TrainedLayer, TrainedNetwork }

// A normalization of one channel, which changes nothing unless it's given other numbers.
pub fn normalization_of(
  epsilon: F32 = 0.0,
  scale: F32 = 1.0,
  shift: F32 = 0.0,
  mean: F32 = 0.0,
  variance: F32 = 1.0,
) -> TrainedLayer {
  :normalization(Normalization {
    channels: 1,
    epsilon,
    scales: [scale],
    shifts: [shift],
    means: [mean],
    variances: [variance],
  })
}

// A dense layer whose biases are 0.
pub fn dense_of(inputs: InputCount, outputs: Extent, weights: [F32]) -> TrainedLayer {
  :dense(TrainedDense { inputs, outputs, weights, biases: List.filled(outputs, F32(0)) })
}

// A network whose image is one row.
pub fn on_row(width: Extent, layers: [TrainedLayer]) -> TrainedNetwork {
  TrainedNetwork.new(shape_of(1, 1, width), layers)
}

// For a row of two values. The first two layers turn x into 3x - 1.
pub fn sample_layers() -> List<TrainedLayer> {
  window = Window.square(1)
  [
    :convolution(TrainedConvolution {
      channels: 1,
      filters: 1,
      window,
      weights: [2.0],
      biases: [1.0],
    }),
    normalization_of(epsilon: 0.25, scale: 3.0, shift: 0.5, mean: 2.0, variance: 3.75),
    :relu,
    dense_of(2, 2, [1.0, 0.0, 0.0, 1.0]),
  ]
}

// Returns values between -1 and 1.
pub fn random_singles(edit rng: random.Rng, count: Size) -> List<F32> {
  List.filled_by(count, _ => F32(2.0 * rng.float() - 1.0))
}

pub fn random_normalization(edit rng: random.Rng, channels: Extent) -> Normalization {
  Normalization {
    channels,
    epsilon: F32(rng.float() / 100.0),
    scales: random_singles(edit rng, channels),
    shifts: random_singles(edit rng, channels),
    means: random_singles(edit rng, channels),
    variances: List.filled_by(channels, _ => F32(0.01 + rng.float())),
  }
}

// The same kind and size of layer, with random numbers.
pub fn retrained(edit rng: random.Rng, layer: Layer) -> TrainedLayer {
  match layer {
    :convolution(like) => :convolution(TrainedConvolution {
      channels: like.channels,
      filters: like.filters,
      window: like.window,
      weights: random_singles(edit rng, like.weights.size),
      biases: random_singles(edit rng, like.filters),
    })
    :relu => :relu
    :pool(pooling, window) => :pool(pooling, window)
    :dense(like) => :dense(TrainedDense {
      inputs: like.inputs,
      outputs: like.outputs,
      weights: random_singles(edit rng, like.outputs * like.inputs),
      biases: random_singles(edit rng, like.outputs),
    })
  }
}

// Half of its convolutions and dense layers have a normalization.
pub fn random_trained(edit rng: random.Rng) -> TrainedNetwork {
  like = random_network(edit rng)
  var layers = List<TrainedLayer>()
  for index, layer in like.layers {
    layers.push(retrained(edit rng, layer))
    if layer is (:convolution(_) | :dense(_)) and rng.below(2) == 0 {
      layers.push(:normalization(random_normalization(edit rng, like.shapes[index + 1].channels)))
    }
  }

  TrainedNetwork.new(like.input_shape(), layers)
}

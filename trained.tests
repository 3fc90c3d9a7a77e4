import random
import ./helpers { random_network, random_shape, shape_of }
import ./network { Network }
import ./trained_helpers { dense_of, on_row, normalization_of, retrained, sample_layers }

test "a normalization keeps its input's shape" {
  expect on_row(2, sample_layers()).shapes.map(shape => "{shape}").join(" ")
    == "1x1x2 1x1x2 1x1x2 1x1x2 2x1x1"
}

test "a normalization has to directly follow a convolution or a dense layer" {
  [convolution, normalization, _, dense] = sample_layers() else panic("there are four")
  for between in [:relu, normalization, :pool(:max, Window.square(1))] {
    expect on_row(2, [convolution, between, normalization, dense]) fails Misfit {
      layer: 2,
      reason: :misplaced,
      ..,
    }
  }

  expect on_row(2, [normalization, dense]) fails Misfit { layer: 0, reason: :misplaced, .. }
  expect on_row(2, [dense, :relu, normalization_of()]) fails Misfit {
    layer: 2,
    reason: :misplaced,
    ..,
  }
}

test "a layer that doesn't fit is named, counting the normalizations" {
  expect on_row(2, sample_layers()[..3] + [dense_of(3, 1, [1.0, 1.0, 1.0])]) fails Misfit {
    layer: 3,
    reason: :wrong_inputs,
    ..,
  }

  expect on_row(2, sample_layers() + [normalization_of()]) fails Misfit {
    layer: 4,
    input: Shape { channels: 2, height: 1, width: 1 },
    reason: :wrong_channels,
  }
}

test "a trained network ends with a dense layer, or with that layer's normalization" {
  dense = dense_of(2, 1, [1.0, 1.0])
  expect on_row(2, [dense, normalization_of()]).output_shape() == shape_of(1, 1, 1)
  expect on_row(2, [dense, normalization_of(), :relu]) fails NoFinalDense {}
  expect on_row(2, sample_layers()[..each(0..4)]) fails NoFinalDense {}
}

test "without normalizations, it's accepted or refused as an ordinary network is" (seed: u64) {
  var rng = random.new(seed)
  network = random_network(edit rng)
  layers = network.layers.map(layer => retrained(edit rng, layer))
  for input in [network.input_shape(), random_shape(edit rng), shape_of(1, 1, 1)] {
    ordinary = "{Network.new(input, network.layers).shapes}" catch e { "{e}" }
    trained = "{TrainedNetwork.new(input, layers).shapes}" catch e { "{e}" }
    expect trained == ordinary
  }
}

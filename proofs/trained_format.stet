// The bytes of each part of a trained network's file, as README.md has them.
part of format

spec fn trained_file_bytes(trained: TrainedNetwork) -> List<u8> {
  header_bytes("HFCT", trained.shapes[0]) + trained_layers_bytes(trained.layers)
}

spec fn trained_layers_bytes(layers: [TrainedLayer]) -> List<u8> {
  count_bytes(layers.size) + layers.flat_map(trained_layer_bytes)
}

spec fn trained_layer_bytes(layer: TrainedLayer) -> List<u8> {
  opaque

  match layer {
    :convolution(convolution) => field_bytes(1) + trained_convolution_bytes(convolution)
    :relu => field_bytes(2)
    :pool(:max, window) => field_bytes(3) + window_bytes(window)
    :pool(:average, window) => field_bytes(4) + window_bytes(window)
    :dense(dense) => field_bytes(5) + trained_dense_bytes(dense)
    :normalization(normalization) => field_bytes(6) + normalization_bytes(normalization)
  }
}

spec fn trained_convolution_bytes(layer: TrainedConvolution) -> List<u8> {
  field_bytes(layer.channels)
    + field_bytes(layer.filters)
    + window_bytes(layer.window)
    + singles_bytes(layer.weights)
    + singles_bytes(layer.biases)
}

spec fn trained_dense_bytes(layer: TrainedDense) -> List<u8> {
  count_bytes(layer.inputs)
    + field_bytes(layer.outputs)
    + singles_bytes(layer.weights)
    + singles_bytes(layer.biases)
}

spec fn normalization_bytes(layer: Normalization) -> List<u8> {
  field_bytes(layer.channels)
    + single_bytes(layer.epsilon)
    + singles_bytes(layer.scales)
    + singles_bytes(layer.shifts)
    + singles_bytes(layer.means)
    + singles_bytes(layer.variances)
}

spec fn singles_bytes(values: [F32]) -> List<u8> {
  opaque

  claim result.size == 4 * values.size
  claim every i, value in values { result[4 * i..4 * i + 4] == single_bytes(value) }

  last = values.last() else return []
  singles_bytes(values[..values.size - 1]) + single_bytes(last)
}

spec fn single_bytes(value: F32) -> List<u8> { count_bytes(value.bits()) }

proof fn trained_comes_next(bytes: [u8], layers: [TrainedLayer], i: Int, rest: [u8]) {
  require 0 <= i < layers.size, trained_layers_bytes(layers).is_prefix_of(bytes)
  require bytes == count_bytes(layers.size) + layers[..i].flat_map(trained_layer_bytes) + rest

  claim trained_layer_bytes(layers[i]).is_prefix_of(rest)

  prove layers.flat_map(trained_layer_bytes)
    == layers[..i].flat_map(trained_layer_bytes)
      + trained_layer_bytes(layers[i])
      + layers[i + 1..].flat_map(trained_layer_bytes)
}

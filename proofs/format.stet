// The bytes of each part of a file, as README.md has them. Each writer claims to append those, and
// each reader claims that if they come next, it returns the same value and moves past them.
part of format

spec fn file_bytes(network: Network) -> List<u8> {
  header_bytes("HFCN", network.shapes[0]) + layers_bytes(network.layers)
}

spec fn header_bytes(magic: [u8], input: Shape) -> List<u8> {
  magic + field_bytes(1) + shape_bytes(input)
}

spec fn shape_bytes(shape: Shape) -> List<u8> {
  field_bytes(shape.channels) + field_bytes(shape.height) + field_bytes(shape.width)
}

spec fn layers_bytes(layers: [Layer]) -> List<u8> {
  count_bytes(layers.size) + layers.flat_map(layer_bytes)
}

spec fn layer_bytes(layer: Layer) -> List<u8> {
  opaque

  match layer {
    :convolution(convolution) => field_bytes(1) + convolution_bytes(convolution)
    :relu => field_bytes(2)
    :pool(:max, window) => field_bytes(3) + window_bytes(window)
    :pool(:average, window) => field_bytes(4) + window_bytes(window)
    :dense(dense) => field_bytes(5) + dense_bytes(dense)
  }
}

spec fn convolution_bytes(layer: Convolution) -> List<u8> {
  field_bytes(layer.channels)
    + field_bytes(layer.filters)
    + window_bytes(layer.window)
    + halves_bytes(layer.weights)
    + halves_bytes(layer.biases)
}

spec fn dense_bytes(layer: Dense) -> List<u8> {
  count_bytes(layer.inputs)
    + field_bytes(layer.outputs)
    + halves_bytes(layer.weights())
    + halves_bytes(layer.biases)
}

spec fn window_bytes(window: Window) -> List<u8> {
  axis_bytes(window.down) + axis_bytes(window.across)
}

spec fn axis_bytes(axis: Axis) -> List<u8> {
  field_bytes(axis.kernel) + field_bytes(axis.padding) + field_bytes(axis.stride)
}

spec fn halves_bytes(values: [F16]) -> List<u8> {
  opaque

  claim result.size == 2 * values.size
  claim every i, value in values {
    result[2 * i] == value.bits() % 256 and result[2 * i + 1] == value.bits() / 256
  }

  last = values.last() else return []
  halves_bytes(values[..values.size - 1]) + field_bytes(last.bits())
}

spec fn field_bytes(field: Int) -> List<u8> {
  [u8(field.floor_mod(256)), u8(field.floor_div(256).floor_mod(256))]
}

spec fn count_bytes(count: Int) -> List<u8> {
  field_bytes(count) + field_bytes(count.floor_div(65_536))
}

proof fn comes_next(bytes: [u8], layers: [Layer], i: Int, rest: [u8]) {
  require 0 <= i < layers.size, layers_bytes(layers).is_prefix_of(bytes)
  require bytes == count_bytes(layers.size) + layers[..i].flat_map(layer_bytes) + rest

  claim layer_bytes(layers[i]).is_prefix_of(rest)

  prove layers.flat_map(layer_bytes)
    == layers[..i].flat_map(layer_bytes)
      + layer_bytes(layers[i])
      + layers[i + 1..].flat_map(layer_bytes)
}

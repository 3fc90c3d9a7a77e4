// Reads and writes network files. README.md has the layout.
part trained_format, proofs/format, proofs/trained_format

import cursor { Cursor }
import half { F16 }
import ./convolution { Convolution }
import ./dense { Dense, InputCount }
import ./layers { Layer }
import ./network { Misfit, Network, NoFinalDense }
import ./shapes { Axis, Extent, Shape, Window }
import ./trained { Normalization, TrainedConvolution, TrainedDense, TrainedLayer, TrainedNetwork }

const network_magic = "HFCN"
const version = 1

table LayerKind | code: u16 {
  convolution   | 1
  relu          | 2
  max_pool      | 3
  average_pool  | 4
  dense         | 5
  normalization | 6
}

pub table Damage  | description: Str {
  not_a_network   | "this isn't a network file"
  unknown_version | "the file's version isn't known"
  unknown_layer   | "this kind of layer isn't known"
  zero_size       | "a size or a stride is 0"
  truncated       | "the file ends too soon"
  trailing_bytes  | "the file goes on after its last layer"
  not_trained     | "this isn't a trained network's file"
}

// The offset is where the field that couldn't be read begins.
pub data FormatError { offset: Size, damage: Damage }

FormatError is Shown {
  fn text(self) -> Text { "byte {@offset}: {@damage.description}" }
}

pub fn load(bytes: [u8]) -> Network fails FormatError | Misfit | NoFinalDense {
  claim never panics
  claim terminates
  claim every network: Network {
    if network.layers.size < 1 << 32 and bytes == file_bytes(network) {
      succeeds and result == network
    }
  }

  var file = cursor.new(bytes)
  read_network(edit file) catch cursor.Error(e) {
    fail FormatError { offset: e.offset, damage: :truncated }
  }
}

fn read_network(edit file: Cursor) -> Network {
  claim every network: Network {
    if network.layers.size < 1 << 32 and old file.rest == file_bytes(network) {
      succeeds and result == network
    }
  }

  input = read_header(edit file, network_magic, :not_a_network)
  layers = read_layers(edit file)
  refuse_trailing_bytes(file)
  Network.new(input, layers)
}

// Returns the input's shape. A file that doesn't begin with `magic` is refused as `wrong_kind`.
fn read_header(edit file: Cursor, magic: [u8], wrong_kind: Damage) -> Shape {
  claim every input: Shape {
    if (old file.rest).starts_with(header_bytes(magic, input)) {
      succeeds and result == input and old file.rest == header_bytes(magic, input) + file.rest
    }
  }

  if not file.rest.starts_with(magic) { fail FormatError { offset: 0, damage: wrong_kind } }
  _ = file.bytes(magic.size)
  if read_field(edit file) != version {
    fail FormatError { offset: magic.size, damage: :unknown_version }
  }

  read_shape(edit file)
}

fn refuse_trailing_bytes(file: Cursor) {
  if not file.is_at_end() {
    fail FormatError { offset: file.position(), damage: :trailing_bytes }
  }
}

fn read_shape(edit file: Cursor) -> Shape {
  claim every shape: Shape {
    if (old file.rest).starts_with(shape_bytes(shape)) {
      succeeds and result == shape and old file.rest == shape_bytes(shape) + file.rest
    }
  }

  Shape {
    channels: read_extent(edit file),
    height: read_extent(edit file),
    width: read_extent(edit file),
  }
}

fn read_layers(edit file: Cursor) -> List<Layer> {
  claim every layers: List<Layer> {
    if layers.size < 1 << 32 and (old file.rest).starts_with(layers_bytes(layers)) {
      succeeds and result == layers and old file.rest == layers_bytes(layers) + file.rest
    }
  }

  count = read_count(edit file)
  var found = List<Layer>()
  for i in 0..Int(count) {
    // This is the claim, for the layers so far.
    invariant every layers: List<Layer> {
      if layers.size < 1 << 32 and (old file.rest).starts_with(layers_bytes(layers)) {
        count == layers.size
          and found == layers[..i]
          and old file.rest == count_bytes(count) + layers[..i].flat_map(layer_bytes) + file.rest
      }
    }

    prove every layers: List<Layer> {
      if layers.size < 1 << 32 and (old file.rest).starts_with(layers_bytes(layers)) {
        file.rest.starts_with(layer_bytes(layers[i]))
      }
    } by {
      comes_next(old file.rest, layers, i, file.rest)
    }

    found.push(read_layer(edit file))
  }

  found
}

fn read_layer(edit file: Cursor) -> Layer {
  claim every layer: Layer {
    if (old file.rest).starts_with(layer_bytes(layer)) {
      succeeds and result == layer and old file.rest == layer_bytes(layer) + file.rest
    }
  }

  offset = file.position()
  match read_kind(edit file) {
    :convolution => :convolution(read_convolution(edit file))
    :relu => :relu
    :max_pool => :pool(:max, read_window(edit file))
    :average_pool => :pool(:average, read_window(edit file))
    :dense => :dense(read_dense(edit file))
    :normalization => fail FormatError { offset, damage: :unknown_layer }
  }
}

fn read_kind(edit file: Cursor) -> LayerKind {
  claim every kind: LayerKind {
    if (old file.rest).starts_with(field_bytes(kind.code)) {
      succeeds and result == kind and old file.rest == field_bytes(kind.code) + file.rest
    }
  }

  offset = file.position()
  code = read_field(edit file)
  LayerKind.all.first_where(kind => kind.code == code)
    else fail FormatError { offset, damage: :unknown_layer }
}

fn read_convolution(edit file: Cursor) -> Convolution {
  claim every layer: Convolution {
    if (old file.rest).starts_with(convolution_bytes(layer)) {
      succeeds and result == layer and old file.rest == convolution_bytes(layer) + file.rest
    }
  }

  channels = read_extent(edit file)
  filters = read_extent(edit file)
  window = read_window(edit file)
  weights = read_halves(edit file, filters, channels * window.area())
  biases = read_halves(edit file, filters, 1)
  Convolution { channels, filters, window, weights, biases }
}

fn read_dense(edit file: Cursor) -> Dense {
  claim every layer: Dense {
    if (old file.rest).starts_with(dense_bytes(layer)) {
      succeeds and result == layer and old file.rest == dense_bytes(layer) + file.rest
    }
  }

  offset = file.position()
  inputs = InputCount.of(read_count(edit file)) else fail FormatError { offset, damage: :zero_size }
  outputs = read_extent(edit file)
  weights = read_halves(edit file, outputs, inputs)
  dense = Dense.new(inputs, outputs, weights, read_halves(edit file, outputs, 1))
  prove every layer: Dense {
    if layer.inputs == inputs
        and layer.outputs == outputs
        and layer.weights() == weights
        and layer.biases == dense.biases {
      dense == layer
    }
  } by {
    dense.is_its_weights(layer)
  }

  dense
}

fn read_window(edit file: Cursor) -> Window {
  claim every window: Window {
    if (old file.rest).starts_with(window_bytes(window)) {
      succeeds and result == window and old file.rest == window_bytes(window) + file.rest
    }
  }

  Window { down: read_axis(edit file), across: read_axis(edit file) }
}

fn read_axis(edit file: Cursor) -> Axis {
  claim every axis: Axis {
    if (old file.rest).starts_with(axis_bytes(axis)) {
      succeeds and result == axis and old file.rest == axis_bytes(axis) + file.rest
    }
  }

  Axis {
    kernel: read_extent(edit file),
    padding: read_field(edit file),
    stride: read_extent(edit file),
  }
}

fn read_extent(edit file: Cursor) -> Extent {
  claim every extent: Extent {
    if (old file.rest).starts_with(field_bytes(extent)) {
      succeeds and result == extent and old file.rest == field_bytes(extent) + file.rest
    }
  }

  offset = file.position()
  Extent.of(read_field(edit file)) else fail FormatError { offset, damage: :zero_size }
}

fn read_field(edit file: Cursor) -> u16 {
  claim every field: u16 {
    if (old file.rest).starts_with(field_bytes(field)) {
      succeeds and result == field and old file.rest == field_bytes(field) + file.rest
    }
  }

  file.le16()
}

fn read_count(edit file: Cursor) -> u32 {
  claim every count: u32 {
    if (old file.rest).starts_with(count_bytes(count)) {
      succeeds and result == count and old file.rest == count_bytes(count) + file.rest
    }
  }

  file.le32()
}

fn read_halves(edit file: Cursor, rows: Extent, row_size: Size) -> List<F16> {
  claim if succeeds { result.size == rows * row_size }
  claim every values: List<F16> {
    if values.size == rows * row_size and (old file.rest).starts_with(halves_bytes(values)) {
      succeeds and result == values and old file.rest == halves_bytes(values) + file.rest
    }
  }

  // This divides, since the product of a damaged file's sizes could overflow.
  if row_size > file.remaining() / 2 / rows {
    fail FormatError { offset: file.position(), damage: :truncated }
  }

  bytes = file.bytes(2 * rows * row_size)
  List.filled_by(rows * row_size, i => F16.from_bits(bytes.load_le16(2 * i)))
}

pub fn encode(network: Network) -> List<u8> {
  claim network.layers.size < 1 << 32 and result == file_bytes(network)

  var out = header(network_magic, network.input_shape())
  put_layers(edit out, network.layers)
  out
}

// A file reads back as the network that was written. `encode` panics on 2^32 layers or more.
pub proof fn reads_back(network: Network) {
  claim if encode(network) returns bytes { load(bytes) == network }
}

fn header(magic: [u8], input: Shape) -> List<u8> {
  claim result == header_bytes(magic, input)

  var out = copy magic
  put_field(edit out, version)
  put_field(edit out, input.channels)
  put_field(edit out, input.height)
  put_field(edit out, input.width)
  out
}

fn put_layers(edit out: List<u8>, layers: [Layer]) {
  claim layers.size < 1 << 32 and out == old out + layers_bytes(layers)

  put_count(edit out, u32(layers.size))
  for i, layer in layers {
    invariant out == old out + count_bytes(layers.size) + layers[..i].flat_map(layer_bytes)

    put_layer(edit out, layer)
  }
}

fn put_layer(edit out: List<u8>, layer: Layer) {
  claim out == old out + layer_bytes(layer)

  match layer {
    :convolution(convolution) => {
      put_field(edit out, LayerKind.convolution.code)
      put_field(edit out, convolution.channels)
      put_field(edit out, convolution.filters)
      put_window(edit out, convolution.window)
      put_halves(edit out, convolution.weights)
      put_halves(edit out, convolution.biases)
    }
    :relu => put_field(edit out, LayerKind.relu.code)
    :pool(pooling, window) => {
      kind: LayerKind = if pooling is :max { :max_pool } else { :average_pool }
      put_field(edit out, kind.code)
      put_window(edit out, window)
    }
    :dense(dense) => {
      put_field(edit out, LayerKind.dense.code)
      put_count(edit out, u32(dense.inputs))
      put_field(edit out, dense.outputs)
      put_weights(edit out, dense)
      put_halves(edit out, dense.biases)
    }
  }
}

fn put_weights(edit out: List<u8>, dense: Dense) {
  claim out == old out + halves_bytes(dense.weights())

  for output in 0..dense.outputs {
    invariant out == old out + halves_bytes(dense.weights()[..output * dense.inputs])

    for input in 0..dense.inputs {
      invariant out == old out + halves_bytes(dense.weights()[..output * dense.inputs + input])

      proof dense.has_weight(output, input)
      put_field(edit out, dense.weight(output, input).bits())
    }
  }
}

fn put_window(edit out: List<u8>, window: Window) {
  claim out == old out + window_bytes(window)

  put_axis(edit out, window.down)
  put_axis(edit out, window.across)
}

fn put_axis(edit out: List<u8>, axis: Axis) {
  claim out == old out + axis_bytes(axis)

  put_field(edit out, axis.kernel)
  put_field(edit out, axis.padding)
  put_field(edit out, axis.stride)
}

fn put_halves(edit out: List<u8>, values: [F16]) {
  claim out == old out + halves_bytes(values)

  for value in values { put_field(edit out, value.bits()) }
}

fn put_field(edit out: List<u8>, field: Int) {
  require 0 <= field <= 0xffff

  claim out == old out + field_bytes(field)

  out.put_le16(u16(field))
}

fn put_count(edit out: List<u8>, count: u32) {
  claim out == old out + count_bytes(count)

  out.put_le32(count)
}

// Reads and writes network files. README.md has the layout.
import cursor { Cursor }
import half { F16 }
import ./convolution { Convolution }
import ./dense { Dense, InputCount }
import ./layers { Layer }
import ./network { Misfit, Network, NoFinalDense }
import ./shapes { Axis, Extent, Shape, Window }

const magic = "HFCN"
const version = 1

table LayerKind | code: u16 {
  convolution   | 1
  relu          | 2
  max_pool      | 3
  average_pool  | 4
  dense         | 5
}

pub table Damage  | description: Str {
  not_a_network   | "this isn't a network file"
  unknown_version | "the file's version isn't known"
  unknown_layer   | "this kind of layer isn't known"
  zero_size       | "a size or a stride is 0"
  truncated       | "the file ends too soon"
  trailing_bytes  | "the file goes on after its last layer"
}

// The offset is where the field that couldn't be read begins.
pub data FormatError { offset: Size, damage: Damage }

FormatError is Shown {
  fn text(self) -> Text { "byte {@offset}: {@damage.description}" }
}

pub fn load(bytes: [u8]) -> Network fails FormatError | Misfit | NoFinalDense {
  claim never panics
  claim terminates

  if not bytes.starts_with(magic) { fail FormatError { offset: 0, damage: :not_a_network } }
  var file = cursor.new(bytes)
  read_network(edit file) catch cursor.Error(e) {
    fail FormatError { offset: e.offset, damage: :truncated }
  }
}

fn read_network(edit file: Cursor) -> Network {
  _ = file.bytes(magic.size)
  if file.le16() != version {
    fail FormatError { offset: magic.size, damage: :unknown_version }
  }

  input = Shape {
    channels: read_extent(edit file),
    height: read_extent(edit file),
    width: read_extent(edit file),
  }

  var layers = List<Layer>()
  for _ in 0..Int(file.le32()) { layers.push(read_layer(edit file)) }
  if not file.is_at_end() {
    fail FormatError { offset: file.position(), damage: :trailing_bytes }
  }

  Network.new(input, layers)
}

fn read_layer(edit file: Cursor) -> Layer {
  offset = file.position()
  code = file.le16()
  kind = LayerKind.all.first_where(kind => kind.code == code)
    else fail FormatError { offset, damage: :unknown_layer }

  match kind {
    :convolution => :convolution(read_convolution(edit file))
    :relu => :relu
    :max_pool => :pool(:max, read_window(edit file))
    :average_pool => :pool(:average, read_window(edit file))
    :dense => :dense(read_dense(edit file))
  }
}

fn read_convolution(edit file: Cursor) -> Convolution {
  channels = read_extent(edit file)
  filters = read_extent(edit file)
  window = read_window(edit file)
  weights = read_halves(edit file, filters, channels * window.area())
  biases = read_halves(edit file, filters, 1)
  Convolution { channels, filters, window, weights, biases }
}

fn read_dense(edit file: Cursor) -> Dense {
  offset = file.position()
  inputs = InputCount.of(file.le32()) else fail FormatError { offset, damage: :zero_size }
  outputs = read_extent(edit file)
  weights = read_halves(edit file, outputs, inputs)
  Dense.new(inputs, outputs, weights, read_halves(edit file, outputs, 1))
}

fn read_window(edit file: Cursor) -> Window {
  Window { down: read_axis(edit file), across: read_axis(edit file) }
}

fn read_axis(edit file: Cursor) -> Axis {
  Axis { kernel: read_extent(edit file), padding: file.le16(), stride: read_extent(edit file) }
}

fn read_extent(edit file: Cursor) -> Extent {
  offset = file.position()
  Extent.of(file.le16()) else fail FormatError { offset, damage: :zero_size }
}

fn read_halves(edit file: Cursor, rows: Extent, row_size: Size) -> List<F16> {
  claim if succeeds { result.size == rows * row_size }

  // This divides, since the product of a damaged file's sizes could overflow.
  if row_size > file.remaining() / 2 / rows {
    fail FormatError { offset: file.position(), damage: :truncated }
  }

  bytes = file.bytes(2 * rows * row_size)
  List.filled_by(rows * row_size, i => F16.from_bits(bytes.load_le16(2 * i)))
}

pub fn encode(network: Network) -> List<u8> {
  var out = copy magic.bytes
  input = network.input_shape()
  put_fields(edit out, [version, input.channels, input.height, input.width])
  out.put_le32(u32(network.layers.size))
  for layer in network.layers { put_layer(edit out, layer) }
  out
}

fn put_layer(edit out: List<u8>, layer: Layer) {
  match layer {
    :convolution(convolution) => {
      out.put_le16(LayerKind.convolution.code)
      put_fields(edit out, [convolution.channels, convolution.filters])
      put_window(edit out, convolution.window)
      put_halves(edit out, convolution.weights)
      put_halves(edit out, convolution.biases)
    }
    :relu => out.put_le16(LayerKind.relu.code)
    :pool(pooling, window) => {
      kind: LayerKind = if pooling is :max { :max_pool } else { :average_pool }
      out.put_le16(kind.code)
      put_window(edit out, window)
    }
    :dense(dense) => {
      out.put_le16(LayerKind.dense.code)
      out.put_le32(u32(dense.inputs))
      out.put_le16(u16(dense.outputs))
      for output in 0..dense.outputs {
        for input in 0..dense.inputs { out.put_le16(dense.weight(output, input).bits()) }
      }

      put_halves(edit out, dense.biases)
    }
  }
}

fn put_window(edit out: List<u8>, window: Window) {
  for axis in [window.down, window.across] {
    put_fields(edit out, [axis.kernel, axis.padding, axis.stride])
  }
}

fn put_fields(edit out: List<u8>, fields: [Int]) {
  for field in fields { out.put_le16(u16(field)) }
}

fn put_halves(edit out: List<u8>, values: [F16]) {
  for value in values { out.put_le16(value.bits()) }
}

// A trained network's file is like an ordinary one, but its numbers are singles, and it can have
// normalizations.
part of format

const trained_magic = "HFCT"

pub fn load_trained(bytes: [u8]) -> TrainedNetwork fails FormatError | Misfit | NoFinalDense {
  claim never panics
  claim terminates
  claim every trained: TrainedNetwork {
    if trained.layers.size < 1 << 32 and bytes == trained_file_bytes(trained) {
      succeeds and identical(result, trained)
    }
  }

  var file = cursor.new(bytes)
  read_trained(edit file) catch cursor.Error(e) {
    fail FormatError { offset: e.offset, damage: :truncated }
  }
}

fn read_trained(edit file: Cursor) -> TrainedNetwork {
  claim every trained: TrainedNetwork {
    if trained.layers.size < 1 << 32 and old file.rest == trained_file_bytes(trained) {
      succeeds and identical(result, trained)
    }
  }

  input = read_header(edit file, trained_magic, :not_trained)
  layers = read_trained_layers(edit file)
  refuse_trailing_bytes(file)
  TrainedNetwork.new(input, layers)
}

fn read_trained_layers(edit file: Cursor) -> List<TrainedLayer> {
  claim every layers: List<TrainedLayer> {
    if layers.size < 1 << 32 and (old file.rest).starts_with(trained_layers_bytes(layers)) {
      succeeds
        and identical(result, layers)
        and old file.rest == trained_layers_bytes(layers) + file.rest
    }
  }

  count = read_count(edit file)
  var found = List<TrainedLayer>()
  for i in 0..Int(count) {
    // This is the claim, for the layers so far.
    invariant every layers: List<TrainedLayer> {
      if layers.size < 1 << 32 and (old file.rest).starts_with(trained_layers_bytes(layers)) {
        count == layers.size
          and identical(found, layers[..i])
          and old file.rest
            == count_bytes(count) + layers[..i].flat_map(trained_layer_bytes) + file.rest
      }
    }

    prove every layers: List<TrainedLayer> {
      if layers.size < 1 << 32 and (old file.rest).starts_with(trained_layers_bytes(layers)) {
        file.rest.starts_with(trained_layer_bytes(layers[i]))
      }
    } by {
      trained_comes_next(old file.rest, layers, i, file.rest)
    }

    found.push(read_trained_layer(edit file))
  }

  found
}

fn read_trained_layer(edit file: Cursor) -> TrainedLayer {
  claim every layer: TrainedLayer {
    if (old file.rest).starts_with(trained_layer_bytes(layer)) {
      succeeds
        and identical(result, layer)
        and old file.rest == trained_layer_bytes(layer) + file.rest
    }
  }

  match read_kind(edit file) {
    :convolution => :convolution(read_trained_convolution(edit file))
    :relu => :relu
    :max_pool => :pool(:max, read_window(edit file))
    :average_pool => :pool(:average, read_window(edit file))
    :dense => :dense(read_trained_dense(edit file))
    :normalization => :normalization(read_normalization(edit file))
  }
}

fn read_trained_convolution(edit file: Cursor) -> TrainedConvolution {
  claim every layer: TrainedConvolution {
    if (old file.rest).starts_with(trained_convolution_bytes(layer)) {
      succeeds
        and identical(result, layer)
        and old file.rest == trained_convolution_bytes(layer) + file.rest
    }
  }

  channels = read_extent(edit file)
  filters = read_extent(edit file)
  window = read_window(edit file)
  weights = read_singles(edit file, filters, channels * window.area())
  biases = read_singles(edit file, filters, 1)
  TrainedConvolution { channels, filters, window, weights, biases }
}

fn read_trained_dense(edit file: Cursor) -> TrainedDense {
  claim every layer: TrainedDense {
    if (old file.rest).starts_with(trained_dense_bytes(layer)) {
      succeeds
        and identical(result, layer)
        and old file.rest == trained_dense_bytes(layer) + file.rest
    }
  }

  offset = file.position()
  inputs = InputCount.of(read_count(edit file)) else fail FormatError { offset, damage: :zero_size }
  outputs = read_extent(edit file)
  weights = read_singles(edit file, outputs, inputs)
  biases = read_singles(edit file, outputs, 1)
  TrainedDense { inputs, outputs, weights, biases }
}

fn read_normalization(edit file: Cursor) -> Normalization {
  claim every layer: Normalization {
    if (old file.rest).starts_with(normalization_bytes(layer)) {
      succeeds
        and identical(result, layer)
        and old file.rest == normalization_bytes(layer) + file.rest
    }
  }

  channels = read_extent(edit file)
  Normalization {
    channels,
    epsilon: read_single(edit file),
    scales: read_singles(edit file, channels, 1),
    shifts: read_singles(edit file, channels, 1),
    means: read_singles(edit file, channels, 1),
    variances: read_singles(edit file, channels, 1),
  }
}

fn read_single(edit file: Cursor) -> F32 {
  claim every value: F32 {
    if (old file.rest).starts_with(single_bytes(value)) {
      succeeds and identical(result, value) and old file.rest == single_bytes(value) + file.rest
    }
  }

  F32.from_bits(file.le32())
}

fn read_singles(edit file: Cursor, rows: Extent, row_size: Size) -> List<F32> {
  claim if succeeds { result.size == rows * row_size }
  claim every values: List<F32> {
    if values.size == rows * row_size and (old file.rest).starts_with(singles_bytes(values)) {
      succeeds and identical(result, values) and old file.rest == singles_bytes(values) + file.rest
    }
  }

  // This divides, since the product of a damaged file's sizes could overflow.
  if row_size > file.remaining() / 4 / rows {
    fail FormatError { offset: file.position(), damage: :truncated }
  }

  bytes = file.bytes(4 * rows * row_size)
  List.filled_by(rows * row_size, i => F32.from_bits(bytes.load_le32(4 * i)))
}

pub fn encode_trained(trained: TrainedNetwork) -> List<u8> {
  claim trained.layers.size < 1 << 32 and result == trained_file_bytes(trained)

  var out = header(trained_magic, trained.input_shape())
  put_trained_layers(edit out, trained.layers)
  out
}

// A trained file reads back as the network that was written, bit for bit.
pub proof fn trained_reads_back(trained: TrainedNetwork) {
  claim if encode_trained(trained) returns bytes { identical(load_trained(bytes), trained) }
}

fn put_trained_layers(edit out: List<u8>, layers: [TrainedLayer]) {
  claim layers.size < 1 << 32 and out == old out + trained_layers_bytes(layers)

  put_count(edit out, u32(layers.size))
  for i, layer in layers {
    invariant out == old out + count_bytes(layers.size) + layers[..i].flat_map(trained_layer_bytes)

    put_trained_layer(edit out, layer)
  }
}

fn put_trained_layer(edit out: List<u8>, layer: TrainedLayer) {
  claim out == old out + trained_layer_bytes(layer)

  match layer {
    :convolution(convolution) => {
      put_field(edit out, LayerKind.convolution.code)
      put_field(edit out, convolution.channels)
      put_field(edit out, convolution.filters)
      put_window(edit out, convolution.window)
      put_singles(edit out, convolution.weights)
      put_singles(edit out, convolution.biases)
    }
    :relu => put_layer(edit out, :relu)
    :pool(pooling, window) => put_layer(edit out, :pool(pooling, window))
    :dense(dense) => {
      put_field(edit out, LayerKind.dense.code)
      put_count(edit out, u32(dense.inputs))
      put_field(edit out, dense.outputs)
      put_singles(edit out, dense.weights)
      put_singles(edit out, dense.biases)
    }
    :normalization(normalization) => {
      put_field(edit out, LayerKind.normalization.code)
      put_field(edit out, normalization.channels)
      put_single(edit out, normalization.epsilon)
      put_singles(edit out, normalization.scales)
      put_singles(edit out, normalization.shifts)
      put_singles(edit out, normalization.means)
      put_singles(edit out, normalization.variances)
    }
  }
}

fn put_singles(edit out: List<u8>, values: [F32]) {
  claim out == old out + singles_bytes(values)

  for value in values { put_single(edit out, value) }
}

fn put_single(edit out: List<u8>, value: F32) {
  claim out == old out + single_bytes(value)

  out.put_le32(value.bits())
}

import codec
import random
import ./conversion { convert }
import ./helpers { even_dense, halves, random_network, shape_of }
import ./trained_helpers { dense_of, on_row, random_trained, sample_layers }

// A file with every kind of layer, written by hand from README.md.
fn sample() -> List<u8> {
  hex = [
    "4846434e 0100 0100 0300 0400 05000000",         // The header, for a 1x3x4 image.
    "0100 0100 0200 0100 0000 0100 0200 0100 0300",  // At byte 16, a convolution.
    "003c 0040 0042 0044 0038 00b8",
    "0200",                                              // At 46, ReLU.
    "0300 0200 0000 0100 0100 0000 0100",                // At 48, max pooling.
    "0400 0200 0000 0100 0200 0000 0100",                // At 62, average pooling.
    "0500 02000000 0200 003c 0040 0042 0044 0000 003c",  // At 76, a dense layer.
  ]

  codec.from_hex(hex.join("").replace(" ", "")) else panic("the sample is hex")
}

fn with_field(take bytes: List<u8>, offset: Size, field: u16) -> List<u8> {
  bytes.store_le16(offset, field)
  bytes
}

// The damage that `load` or `load_trained` finds in a file.
fn refusal<Loaded>(
  loader: fn([u8]) -> Loaded fails FormatError | Misfit | NoFinalDense,
  bytes: [u8],
) -> FormatError? {
  _ = loader(bytes) catch FormatError(error) { return error }
  none
}

test "the sample is read and written as README.md says" {
  weights = halves([1.0, 2.0, 3.0, 4.0])
  window = Window { down: Axis { kernel: 1 }, across: Axis { kernel: 2, padding: 1, stride: 3 } }
  layers: List<Layer> = [
    :convolution(Convolution {
      channels: 1,
      filters: 2,
      window,
      weights,
      biases: halves([0.5, -0.5]),
    }),
    :relu,
    :pool(:max, Window { down: Axis { kernel: 2 }, across: Axis { kernel: 1 } }),
    :pool(:average, Window.square(2)),
    :dense(Dense.new(2, 2, weights, halves([0.0, 1.0]))),
  ]

  network = Network.new(shape_of(1, 3, 4), layers)
  expect load(sample()) == network
  expect encode(network) == sample()
}

test "a network reads back the same" (seed: u64) {
  var rng = random.new(seed)
  network = random_network(edit rng)
  expect load(encode(network)) == network
}

test "a file whose shapes don't chain is refused" {
  expect load(with_field(sample(), 6, 2)) fails Misfit { layer: 0, reason: :wrong_channels, .. }
  expect load(with_field(sample(), 8, 1)) fails Misfit { layer: 2, reason: :kernel_too_large, .. }
  expect load(with_field(sample(), 8, 4)) fails Misfit { layer: 4, reason: :wrong_inputs, .. }
  expect load(with_field(sample(), 12, 4)[..76]) fails NoFinalDense {}
}

test "damage is reported with its offset" {
  expect load(with_field(sample(), 0, 0)) fails FormatError { offset: 0, damage: :not_a_network }
  for other in [u16(0), 2] {
    expect load(with_field(sample(), 4, other)) fails FormatError {
      offset: 4,
      damage: :unknown_version,
    }
  }

  expect load(with_field(sample(), 46, 6)) fails FormatError { offset: 46, damage: :unknown_layer }
  expect load(sample() + [0]) fails FormatError { offset: 96, damage: :trailing_bytes }
  for offset in [6, 8, 10, 18, 20, 22, 26, 28, 32, 50, 54, 78, 82] {
    _ = load(with_field(sample(), offset, 0)) catch FormatError(error) {
      expect error == FormatError { offset, damage: :zero_size }
      continue
    }

    panic("a 0 at byte {offset} was accepted")
  }
}

test "a file that's cut short anywhere is refused, at the field that was cut" {
  // Where each of the sample's fields begins. A layer's weights are one field, as are its biases.
  starts = [
    4, 6, 8, 10, 12, 16, 18, 20, 22, 24, 26, 28, 30, 32, 34, 42, 46, 48, 50, 52, 54, 56, 58, 60, 62,
    64, 66, 68, 70, 72, 74, 76, 78, 82, 84, 92,
  ]

  for size in 4..sample().size {
    offset = starts.last_where(start => start <= size) else panic("the first field is at 4")
    expect refusal(load, sample()[..size]) == FormatError { offset, damage: :truncated }
  }
}

test "a file without all four letters is refused as no network file, and not as cut short" {
  expect refusal(load, each("", "HFC")) == FormatError { offset: 0, damage: :not_a_network }
}

test "a file with any one byte changed is refused, or is exactly the network that's loaded" {
  for offset in 0..sample().size {
    for byte in 0..256 {
      var bytes = sample()
      bytes[offset] = u8(byte)
      network = load(bytes) catch _ { continue }
      expect encode(network) == bytes
    }
  }
}

test "a small file can't ask for a huge list of weights" {
  var bytes = sample()
  bytes[18..34].fill(0xff)
  expect load(bytes) fails FormatError { offset: 34, damage: :truncated }
}

expect "{FormatError { offset: 34, damage: :truncated }}" == "byte 34: the file ends too soon"

// The file of `sample_layers`, written by hand.
fn trained_sample() -> List<u8> {
  hex = [
    "48464354 0100 0100 0100 0200 04000000",         // The header, for a 1x1x2 image.
    "0100 0100 0100 0100 0000 0100 0100 0000 0100",  // At byte 16, a convolution.
    "00000040 0000803f",
    "0600 0100 0000803e 00004040 0000003f 00000040 00007040",  // At 42, a normalization.
    "0200",                                                    // At 66, ReLU.
    "0500 02000000 0200",                                      // At 68, a dense layer.
    "0000803f 00000000 00000000 0000803f 00000000 00000000",
  ]

  codec.from_hex(hex.join("").replace(" ", "")) else panic("the sample is hex")
}

test "the trained sample is read and written as README.md says" {
  trained = on_row(2, sample_layers())
  expect trained_sample().size == 100
  expect encode_trained(trained) == trained_sample()
  expect load_trained(trained_sample()) == trained
}

test "a normalization has all its scales, then its shifts, its means and its variances" {
  layer = Normalization {
    channels: 2,
    epsilon: 1.0,
    scales: [2.0, 3.0],
    shifts: [4.0, 5.0],
    means: [6.0, 7.0],
    variances: [8.0, 9.0],
  }

  bytes = encode_trained(on_row(1, [dense_of(1, 2, [0.0, 0.0]), :normalization(layer)]))
  for i, number in bytes.last_items(36).chunks(4).list() {
    expect F32.from_bits(number.load_le32(0)) == F32(i + 1)
  }
}

test "a trained network reads back the same" (seed: u64) {
  var rng = random.new(seed)
  trained = random_trained(edit rng)
  expect load_trained(encode_trained(trained)) == trained
}

test "trained weights of -0, the smallest single, an infinity and a NaN read back the same" {
  weights: [F32; 4] = [-0.0, F32.from_bits(1), -F32.infinity(), F32.nan()]
  trained = load_trained(encode_trained(on_row(4, [dense_of(4, 1, weights)])))
  :dense(dense) = trained.layers[0] else panic("the layer is dense")
  expect dense.weights.map(weight => weight.bits()) == weights.map(weight => weight.bits())
}

test "each loader refuses the other's files" {
  expect refusal(load, trained_sample()) == FormatError { offset: 0, damage: :not_a_network }
  expect refusal(load_trained, sample()) == FormatError { offset: 0, damage: :not_trained }
}

test "a byte after the last layer is named before shapes that don't chain, in both kinds of file" {
  // The input's width is at byte 10.
  file = with_field(encode(Network.new(shape_of(1, 1, 1), [even_dense(1, 1)])), 10, 2)
  expect load(file) fails Misfit { layer: 0, reason: :wrong_inputs, .. }
  expect refusal(load, file + [0]) == FormatError { offset: 28, damage: :trailing_bytes }

  trained = with_field(encode_trained(on_row(1, [dense_of(1, 1, [1.0])])), 10, 2)
  expect load_trained(trained) fails Misfit { layer: 0, reason: :wrong_inputs, .. }
  expect refusal(load_trained, trained + [0]) == FormatError { offset: 32, damage: :trailing_bytes }
}

test "a trained file whose layers don't fit is refused" {
  expect load_trained(with_field(trained_sample(), 10, 3)) fails Misfit {
    layer: 3,
    reason: :wrong_inputs,
    ..,
  }

  expect load_trained(with_field(trained_sample(), 12, 2)[..66]) fails NoFinalDense {}

  bytes = trained_sample()
  swapped = concat([bytes[..42], bytes[66..68], bytes[42..66], bytes[68..]])
  expect load_trained(swapped) fails Misfit { layer: 2, reason: :misplaced, .. }
}

test "damage to a trained file is reported with its offset" {
  expect refusal(load_trained, with_field(trained_sample(), 4, each(0, 2)))
    == FormatError { offset: 4, damage: :unknown_version }
  expect refusal(load_trained, with_field(trained_sample(), 66, each(0, 7)))
    == FormatError { offset: 66, damage: :unknown_layer }
  expect refusal(load_trained, trained_sample() + [0])
    == FormatError { offset: 100, damage: :trailing_bytes }
  for offset in [6, 8, 10, 18, 20, 22, 26, 28, 32, 44, 70, 74] {
    expect refusal(load_trained, with_field(trained_sample(), offset, 0))
      == FormatError { offset, damage: :zero_size }
  }

  var huge = trained_sample()
  huge[18..34].fill(0xff)
  expect refusal(load_trained, huge) == FormatError { offset: 34, damage: :truncated }
}

test "a trained file that's cut short anywhere is refused, at the field that was cut" {
  starts = [
    0, 4, 6, 8, 10, 12, 16, 18, 20, 22, 24, 26, 28, 30, 32, 34, 38, 42, 44, 46, 50, 54, 58, 62, 66,
    68, 70, 74, 76, 92,
  ]

  for size in 0..trained_sample().size {
    offset = starts.last_where(start => start <= size) else panic("the first field is at 0")
    damage: Damage = if offset == 0 { :not_trained } else { :truncated }
    expect refusal(load_trained, trained_sample()[..size]) == FormatError { offset, damage }
  }
}

test "a trained file with any one byte changed is refused, or is the network that's loaded" {
  for offset in 0..trained_sample().size {
    for byte in 0..256 {
      var bytes = trained_sample()
      bytes[offset] = u8(byte)
      trained = load_trained(bytes) catch _ { continue }
      expect encode_trained(trained) == bytes

      // Converting may refuse it, but mustn't panic.
      network = convert(trained).network catch _ { continue }
      expect network.output_shape() == trained.output_shape()
    }
  }
}

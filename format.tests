import codec
import random
import ./helpers { halves, random_network, shape_of }

// A file with every kind of layer, written by hand from README.md.
fn sample() -> List<u8> {
  hex = [
    "4846434e 0100 0100 0300 0400 05000000",         // The header, for a 1x3x4 image.
    "0100 0100 0200 0100 0000 0100 0200 0100 0300",  // At byte 16, a convolution.
    "003c 0040 0042 0044 0038 00b8",
    "0200",                                              // At 46, ReLU.
    "0300 0200 0000 0100 0100 0000 0100",                // At 48, max pooling.
    "0400 0200 0000 0100 0200 0000 0100",                // At 62, average pooling.
    "0500 02000000 0200 003c 0040 0042 0044 0000 003c",  // At 76, a dense layer.
  ]

  codec.from_hex(hex.join("").replace(" ", "")) else panic("the sample is hex")
}

fn sample_with(offset: Size, field: u16) -> List<u8> {
  var bytes = sample()
  bytes.store_le16(offset, field)
  bytes
}

test "the sample is read and written as README.md says" {
  weights = halves([1.0, 2.0, 3.0, 4.0])
  window = Window { down: Axis { kernel: 1 }, across: Axis { kernel: 2, padding: 1, stride: 3 } }
  layers: List<Layer> = [
    :convolution(Convolution {
      channels: 1,
      filters: 2,
      window,
      weights,
      biases: halves([0.5, -0.5]),
    }),
    :relu,
    :pool(:max, Window { down: Axis { kernel: 2 }, across: Axis { kernel: 1 } }),
    :pool(:average, Window.square(2)),
    :dense(Dense.new(2, 2, weights, halves([0.0, 1.0]))),
  ]

  network = Network.new(shape_of(1, 3, 4), layers)
  expect load(sample()) == network
  expect encode(network) == sample()
}

test "a network reads back the same" (seed: u64) {
  var rng = random.new(seed)
  network = random_network(edit rng)
  expect load(encode(network)) == network
}

test "a file whose shapes don't chain is refused" {
  expect load(sample_with(6, 2)) fails Misfit { layer: 0, reason: :wrong_channels, .. }
  expect load(sample_with(8, 1)) fails Misfit { layer: 2, reason: :kernel_too_large, .. }
  expect load(sample_with(8, 4)) fails Misfit { layer: 4, reason: :wrong_inputs, .. }
  expect load(sample_with(12, 4)[..76]) fails NoFinalDense {}
}

test "damage is reported with its offset" {
  expect load(sample_with(0, 0)) fails FormatError { offset: 0, damage: :not_a_network }
  for other in [u16(0), 2] {
    expect load(sample_with(4, other)) fails FormatError { offset: 4, damage: :unknown_version }
  }

  expect load(sample_with(46, 6)) fails FormatError { offset: 46, damage: :unknown_layer }
  expect load(sample() + [0]) fails FormatError { offset: 96, damage: :trailing_bytes }
  for offset in [6, 8, 10, 18, 20, 22, 26, 28, 32, 50, 54, 78, 82] {
    _ = load(sample_with(offset, 0)) catch FormatError(error) {
      expect error == FormatError { offset, damage: :zero_size }
      continue
    }

    panic("a 0 at byte {offset} was accepted")
  }
}

test "a file that's cut short anywhere is refused, at the field that was cut" {
  // Where each of the sample's fields begins. A layer's weights are one field, as are its biases.
  starts = [
    4, 6, 8, 10, 12, 16, 18, 20, 22, 24, 26, 28, 30, 32, 34, 42, 46, 48, 50, 52, 54, 56, 58, 60, 62,
    64, 66, 68, 70, 72, 74, 76, 78, 82, 84, 92,
  ]

  for size in 4..sample().size {
    offset = starts.last_where(start => start <= size) else panic("the first field is at 4")
    expect refusal(sample()[..size]) == FormatError { offset, damage: :truncated }
  }
}

fn refusal(bytes: [u8]) -> FormatError? {
  _ = load(bytes) catch FormatError(error) { return error }
  none
}

test "a file with any one byte changed is refused, or is exactly the network that's loaded" {
  for offset in 0..sample().size {
    for byte in 0..256 {
      var bytes = sample()
      bytes[offset] = u8(byte)
      network = load(bytes) catch _ { continue }
      expect encode(network) == bytes
    }
  }
}

test "a small file can't ask for a huge list of weights" {
  var bytes = sample()
  bytes[18..34].fill(0xff)
  expect load(bytes) fails FormatError { offset: 34, damage: :truncated }
}

expect "{FormatError { offset: 34, damage: :truncated }}" == "byte 34: the file ends too soon"

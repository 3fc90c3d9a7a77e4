// Takes each of a trained file's 16-bit sizes to its limit, through a file, converting and an
// audit.
import convnet {
  Audit, Axis, ByteImageError, Normalization, Scaling, Shape, Tolerance, TrainedConvolution,
  TrainedDense, TrainedLayer, TrainedNetwork, Window, Workspace,
}
import half { F16 }

const most = 65_535

fn filled(count: Size, value: F32) -> List<F32> { List.filled(count, value) }

fn convolution(channels: Int, filters: Int, window: Window) -> TrainedLayer {
  weights = filled(filters * channels * window.area(), 1.0)
  :convolution(TrainedConvolution {
    channels,
    filters,
    window,
    weights,
    biases: filled(filters, 0.0),
  })
}

fn dense(inputs: Int, outputs: Int) -> TrainedLayer {
  weights = filled(outputs * inputs, 1.0)
  :dense(TrainedDense { inputs, outputs, weights, biases: filled(outputs, 0.0) })
}

fn halving(channels: Int) -> TrainedLayer {
  :normalization(Normalization {
    channels,
    epsilon: 1.0,
    scales: filled(channels, 1.0),
    shifts: filled(channels, 0.5),
    means: filled(channels, 1.0),
    variances: filled(channels, 3.0),
  })
}

// The image and the weights are all ones, so the score that's expected is easy to find.
fn expect_score(name: Str, input: Shape, layers: List<TrainedLayer>, expected: F32) {
  written = TrainedNetwork.new(input, layers)
  trained = convnet.load_trained(convnet.encode_trained(written))
  if trained != written { panic("{name}: it didn't read back") }

  var audit = Audit.new(trained, Tolerance { relative: 0.001 })
  audit.add(filled(input.size(), 1.0))
  scaling = Scaling.new(filled(input.channels, 0.0), filled(input.channels, 1.0))
  audit.add_bytes(List.filled(input.size(), u8(255)), scaling)
  if audit.report.verdict != :passed { panic("{name}:\n{audit.report}") }

  network = convnet.convert(trained).network
  var workspace = Workspace.new(network)
  var scores = List.filled(network.output_shape().size(), F16.from_f32(0.0))
  workspace.run(network, List.filled(input.size(), F16.from_f32(1.0)), edit scores)
  if scores.any(score => score != F16.from_f32(expected)) { panic("{name}: got {scores[0]}") }
}

fn takes_one_byte(edit audit: Audit) -> Bool {
  audit.add_bytes([1], Scaling.new([0.0], [1.0])) catch ByteImageError.wrong_byte_count(_) {
    return false
  }

  true
}

fn main() {
  pixel = Shape { channels: 1, height: 1, width: 1 }
  (wide, tall, deep) = (
    Shape { ..pixel, width: most },
    Shape { ..pixel, height: most },
    Shape { ..pixel, channels: most },
  )
  (point, total) = (Window.square(1), [dense(most, 1), halving(1)])
  for input in [wide, tall] {
    expect_score("{input}", input, [convolution(1, 1, point), halving(1)] + total, 16_383.75)
  }

  expect_score("channels", deep, [convolution(most, 1, point), halving(1), dense(1, 1)], 32_767.5)
  expect_score("filters", pixel, [convolution(1, most, point), halving(most)] + total, 16_383.75)
  expect_score("outputs", pixel, [dense(1, most), halving(most)], 0.5)

  row = Window { down: Axis { kernel: 1 }, across: Axis { kernel: most } }
  expect_score("kernel", wide, [convolution(1, 1, row), halving(1), dense(1, 1)], 32_767.5)

  // More layers than 16 bits can count.
  var layers = List<TrainedLayer>()
  for _ in 0..most { layers.append([dense(1, 2), halving(2), :relu, dense(2, 1)]) }
  expect_score("layers", pixel, layers, 1.0)

  // A tiny file can describe the largest image. Only running it should need that much memory.
  whole: TrainedLayer = :pool(:average, Window.square(most))
  huge = TrainedNetwork.new(Shape { channels: 1, height: most, width: most }, [whole, dense(1, 1)])
  var audit = Audit.new(convnet.load_trained(convnet.encode_trained(huge)), Tolerance {})
  if takes_one_byte(edit audit) { panic("an image of one byte was accepted") }
  audit.add([1.0]) catch :wrong_image_size(_) { return }
  panic("an image of one value was accepted")
}

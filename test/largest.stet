// Takes each of the format's 16-bit sizes to its limit, through a file, a check and a run, on
// halves and on bytes.
import convnet {
  Axis, Convolution, Dense, Layer, Network, Scaling, Shape, Tolerance, Window, Workspace,
}
import half { F16 }

const most = 65_535

fn filled(count: Size, value: F32) -> List<F16> { List.filled(count, F16.from_f32(value)) }

fn convolution(channels: Int, filters: Int, window: Window) -> Layer {
  weights = filled(filters * channels * window.area(), 0.5)
  :convolution(Convolution { channels, filters, window, weights, biases: filled(filters, 0.0) })
}

fn dense(inputs: Int, outputs: Int) -> Layer {
  :dense(Dense.new(inputs, outputs, filled(outputs * inputs, 0.5), filled(outputs, 0.0)))
}

// The image is all ones and the weights are all 0.5, so the score that's expected is easy to find.
fn expect_score(name: Str, input: Shape, layers: List<Layer>, expected: F32) {
  network = convnet.load(convnet.encode(Network.new(input, layers)))
  report = convnet.check(network, filled(input.size(), 1.0), Tolerance { relative: 0.001 })
  :passed(scores) = report.verdict else panic("{name}:\n{report}")
  if scores.any(score => score != F16.from_f32(expected)) { panic("{name}: got {scores[0]}") }
  var workspace = Workspace.new(network), ran = filled(scores.size, 0.0)
  workspace.run(network, filled(input.size(), 1.0), edit ran)
  if ran != scores { panic("{name}: a run got {ran[0]}") }

  // The byte 255 has the value 1.
  scaling = Scaling.new(List.filled(input.channels, F32(0)), List.filled(input.channels, F32(1)))
  bytes = List.filled(input.size(), u8(255))
  (workspace, ran) = (Workspace.new(network, :bytes), filled(scores.size, 0.0))
  workspace.run_bytes(network, bytes, scaling, edit ran)
  if ran != scores { panic("{name}: a run on bytes got {ran[0]}") }
  of_bytes = convnet.check_bytes(network, bytes, scaling, Tolerance { relative: 0.001 })
  if of_bytes != report { panic("{name}, as bytes:\n{of_bytes}") }
}

// The image is all -1,000, so the first layer's sums overflow on the side that ReLU would hide.
fn expect_overflow(name: Str, input: Shape, first: Layer, outputs: Int) {
  network = Network.new(input, [first, :relu, dense(outputs, 1)])
  image = filled(input.size(), -1000.0)
  var workspace = Workspace.new(network), scores = filled(1, 0.0)
  workspace.run(network, image, edit scores, most)
  if not scores[0].to_f32().is_nan() { panic("{name}: an overflow scored {scores[0]}") }
  report = convnet.check(network, image, Tolerance { relative: 0.001 }, most)
  :failed(0, output) = report.verdict else panic("{name}:\n{report}")
  if not output.half.is_nan() { panic("{name}:\n{report}") }
}

fn main() {
  (one, long, leap) =
    (Axis { kernel: 1 }, Axis { kernel: most }, Axis { kernel: 1, padding: most, stride: most })
  pixel = Shape { channels: 1, height: 1, width: 1 }
  (wide, tall, deep) = (
    Shape { ..pixel, width: most },
    Shape { ..pixel, height: most },
    Shape { ..pixel, channels: most },
  )
  for input in [wide, tall] {
    expect_score(
      "{input}",
      input,
      [convolution(1, 2, Window.square(1)), dense(2 * most, 1)],
      32_767.5,
    )
  }

  expect_score("channels", deep, [convolution(most, 1, Window.square(1)), dense(1, 1)], 16_383.75)
  expect_score(
    "filters",
    pixel,
    [convolution(1, most, Window.square(1)), dense(most, 1)],
    16_383.75,
  )
  expect_score("outputs", pixel, [dense(1, most)], 0.5)

  row = Window { down: one, across: long }
  expect_score("kernel", wide, [convolution(1, 1, row), dense(1, 1)], 16_383.75)
  for pooling in convnet.Pooling.all {
    expect_score("{pooling} pooling", wide, [:pool(pooling, row), dense(1, 1)], 0.5)
  }

  // A stage that pools has two tiles of columns for each row of its output.
  halving = Window.square(2, stride: 2)
  for input in [Shape { ..wide, height: 2 }, Shape { ..tall, width: 2 }] {
    layers = [convolution(1, 1, Window.square(1)), :relu, :pool(:max, halving), dense(most / 2, 1)]
    expect_score("pooled {input}", input, layers, 8191.75)
  }

  // Only the middle one of the nine windows lands on the image.
  sparse = Window { down: leap, across: leap }
  expect_score("padding and stride", pixel, [convolution(1, 1, sparse), dense(9, 1)], 0.25)

  short = Shape { ..pixel, channels: 200 }
  expect_overflow("channels", deep, convolution(most, 1, Window.square(1)), 1)
  expect_overflow("kernel", wide, convolution(1, 1, row), 1)
  expect_overflow("filters", short, convolution(200, most, Window.square(1)), most)
  expect_overflow("inputs", wide, dense(most, 1), 1)
  expect_overflow("outputs", short, dense(200, most), most)
}

// Times networks of three sizes with random weights, and says how far they drift.
import convnet { Network, Scaling, Shape, Tolerance, Window, Workspace }
import half { F16 }
import random
import ./networks { Step, network_of, random_halves }

// For each count of filters, a 3x3 convolution, ReLU and 2x2 max pooling. Then ten outputs.
fn classifier(edit rng: random.Rng, input: Shape, filter_counts: [Int]) -> Network {
  var steps = List<Step>()
  for filters in filter_counts {
    steps.append([:convolution(filters, Window.square(3, padding: 1)), :relu, :max_pool])
  }

  steps.push(:dense(10))
  network_of(edit rng, input, steps)
}

fn measure(input: Shape, filter_counts: [Int], runs: Int) {
  var rng = random.new(1)
  file = convnet.encode(classifier(edit rng, input, filter_counts))
  network = convnet.load(file)
  image = random_halves(edit rng, input.size(), -1.0, 1.0)
  var workspace = Workspace.new(network), scores = List.filled(10, F16.from_f32(0.0))

  start = Clock.monotonic()
  for _ in 0..runs { workspace.run(network, image, edit scores) }
  ran = Clock.monotonic()
  report = convnet.check(network, image, Tolerance { absolute: 0.05 })
  checked = Clock.monotonic()

  Console.print("{input}, filters {filter_counts}")
  Console.print("  file {file.size} bytes, workspace {convnet.workspace_bytes(network)} bytes")
  Console.print("  {(ran - start) / runs} to run, {checked - ran} to check")
  if report.verdict != :passed(scores) { panic("the check didn't confirm the run:\n{report}") }
  drift = report.layers[report.layers.size - 1].largest.difference()
  Console.print("  the scores are off by at most {drift.to_fixed(4)}")
  measure_bytes(edit rng, network, runs)
}

// Times runs on bytes and on their halves in turn, as an image's values affect its time.
fn measure_bytes(edit rng: random.Rng, network: Network, runs: Int) {
  input = network.input_shape()
  (means, deviations) =
    (List.filled(input.channels, F32(0.45)), List.filled(input.channels, F32(0.225)))
  (scaling, bytes) =
    (Scaling.new(means, deviations), List.filled_by(input.size(), _ => u8(rng.below(256))))
  image = List.filled_by(input.size(), at => {
    (channel, pixel) = (at / input.pixels(), at % input.pixels())
    F16.from_f32(scaling.value(channel, bytes[pixel * input.channels + channel]))
  })

  var workspace = Workspace.new(network, :bytes), on_halves = 0s, on_bytes = 0s
  var scores = List.filled(10, F16.from_f32(0.0)), expected = List.filled(10, F16.from_f32(0.0))
  for _ in 0..runs {
    start = Clock.monotonic()
    workspace.run(network, image, edit expected)
    ran = Clock.monotonic()
    workspace.run_bytes(network, bytes, scaling, edit scores)
    (on_halves, on_bytes) = (on_halves + (ran - start), on_bytes + (Clock.monotonic() - ran))
  }

  if scores != expected { panic("the bytes didn't get their values' scores") }
  Console.print("  {on_bytes / runs} to run on bytes, and {on_halves / runs} on their halves")
  Console.print("  workspace for bytes {convnet.workspace_bytes(network, :bytes)} bytes")
}

fn main() {
  measure(Shape { channels: 1, height: 28, width: 28 }, [8, 16], 10_000)
  measure(Shape { channels: 3, height: 32, width: 32 }, [16, 32, 64], 1000)
  measure(Shape { channels: 3, height: 224, width: 224 }, [16, 32, 64, 64], 30)
}

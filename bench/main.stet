// Times networks of three sizes with random weights, and says how far they drift.
import convnet { Network, Shape, Tolerance, Window, Workspace }
import half { F16 }
import random
import ./networks { Step, network_of, random_halves }

// For each count of filters, a 3x3 convolution, ReLU and 2x2 max pooling. Then ten outputs.
fn classifier(edit rng: random.Rng, input: Shape, filter_counts: [Int]) -> Network {
  var steps = List<Step>()
  for filters in filter_counts {
    steps.append([:convolution(filters, Window.square(3, padding: 1)), :relu, :max_pool])
  }

  steps.push(:dense(10))
  network_of(edit rng, input, steps)
}

fn measure(input: Shape, filter_counts: [Int], runs: Int) {
  var rng = random.new(1)
  file = convnet.encode(classifier(edit rng, input, filter_counts))
  network = convnet.load(file)
  image = random_halves(edit rng, input.size(), -1.0, 1.0)
  var workspace = Workspace.new(network), scores = List.filled(10, F16.from_f32(0.0))

  start = Clock.monotonic()
  for _ in 0..runs { workspace.run(network, image, edit scores) }
  ran = Clock.monotonic()
  report = convnet.check(network, image, Tolerance { absolute: 0.05 })
  checked = Clock.monotonic()

  Console.print("{input}, filters {filter_counts}")
  Console.print("  file {file.size} bytes, workspace {convnet.workspace_bytes(network)} bytes")
  Console.print("  {(ran - start) / runs} to run, {checked - ran} to check")
  if report.verdict != :passed(scores) { panic("the check didn't confirm the run:\n{report}") }
  drift = report.layers[report.layers.size - 1].largest.difference()
  Console.print("  the scores are off by at most {drift.to_fixed(4)}")
}

fn main() {
  measure(Shape { channels: 1, height: 28, width: 28 }, [8, 16], 10_000)
  measure(Shape { channels: 3, height: 32, width: 32 }, [16, 32, 64], 1000)
  measure(Shape { channels: 3, height: 224, width: 224 }, [16, 32, 64, 64], 30)
}

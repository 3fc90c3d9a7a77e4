// Times converting a trained network, and an audit's cost for one image beside a check's.
import convnet {
  Audit, Network, Normalization, Shape, Tolerance, TrainedConvolution, TrainedDense, TrainedLayer,
  TrainedNetwork,
}
import half { F16 }
import random
import ./networks { Job, jobs, network_of, random_halves }

fn singles(halves: [F16]) -> List<F32> { halves.map(half => half.to_f32()) }

// The same layers in single precision, with a normalization after each one that has weights.
fn trained_like(network: Network) -> TrainedNetwork {
  var layers = List<TrainedLayer>()
  for index, layer in network.layers {
    layers.push(match layer {
      :convolution(like) => :convolution(TrainedConvolution {
        channels: like.channels,
        filters: like.filters,
        window: like.window,
        weights: singles(like.weights),
        biases: singles(like.biases),
      })
      :relu => :relu
      :pool(pooling, window) => :pool(pooling, window)
      :dense(like) => :dense(TrainedDense {
        inputs: like.inputs,
        outputs: like.outputs,
        weights: List.filled_by(like.outputs * like.inputs, at => {
          like.weight(at / like.inputs, at % like.inputs).to_f32()
        }),
        biases: singles(like.biases),
      })
    })

    if layer is (:convolution(_) | :dense(_)) {
      channels = network.shapes[index + 1].channels
      (ones, small) = (List.filled(channels, F32(1)), List.filled(channels, F32(0.1)))
      layers.push(:normalization(Normalization {
        channels,
        epsilon: 0.00001,
        scales: ones,
        shifts: small,
        means: small,
        variances: ones,
      }))
    }
  }

  TrainedNetwork.new(network.input_shape(), layers)
}

fn measure(job: Job) {
  var rng = random.new(1)
  trained = trained_like(network_of(edit rng, job.input, job.steps))
  (image, tolerance) =
    (random_halves(edit rng, job.input.size(), 0.0, 1.0), Tolerance { absolute: 0.05 })
  given = singles(image)

  start = Clock.monotonic()
  network = convnet.convert(trained).network
  converting = Clock.monotonic() - start

  var audit = Audit.new(trained, tolerance), checking = 0s, auditing = 0s
  for _ in 0..job.images {
    before = Clock.monotonic()
    report = convnet.check(network, image, tolerance)
    checked = Clock.monotonic()
    audit.add(given)
    (checking, auditing) = (checking + (checked - before), auditing + (Clock.monotonic() - checked))
    if report.verdict is :failed(_, _) { panic("the check failed:\n{report}") }
  }

  if audit.report.verdict != :passed { panic("the audit failed:\n{audit.report}") }
  (check, add) = (checking / job.images, auditing / job.images)
  Console.print("{job.name}: {converting} to convert, {check} to check, {add} to audit an image")
}

fn main() {
  for job in jobs() { measure(job) }
  input = Shape { channels: 1, height: 64, width: 64 }
  measure(Job { name: "dense", input, steps: [:dense(1024), :relu, :dense(10)], images: 100 })
}

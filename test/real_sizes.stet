// Runs the benchmark's networks, which are too large for the slow model. The digests are those of
// the package before it was tuned, when every multiply-add was F16Pair's and none was skipped.
import convnet { Tolerance, Workspace }
import half { F16 }
import random
import ../bench/networks { jobs, mix, network_of, random_halves }

const expected: [u64; 3] = [11349494139079323421, 3753526700526114287, 16263183204619992874]

// Ordinary pixels, bytes, a flat image, subnormals, and values that overflow.
const ranges: [(F64, F64); 5] = [
  (0.0, 1.0),
  (0.0, 255.0),
  (0.5, 0.5),
  (-0.00001, 0.00001),
  (-60_000.0, 60_000.0),
]

fn main() {
  var rng = random.new(7)
  for index, job in jobs() {
    network = network_of(edit rng, job.input, job.steps)
    var workspace = Workspace.new(network), digest: u64 = 0
    var scores = List.filled(network.output_shape().size(), F16.from_f32(0.0))
    for (low, high) in ranges {
      for interval in [1, 7, 16, 64, 1000] {
        image = random_halves(edit rng, job.input.size(), low, high)
        workspace.run(network, image, edit scores, interval)
        for score in scores { digest = mix(digest, score.bits()) }
        if interval == 16 {
          report = convnet.check(network, image, Tolerance { absolute: 0.001 })
          for byte in "{report}".bytes { digest = mix(digest, byte) }
        }
      }
    }

    if digest != expected[index] { panic("the digest for {job.name} is {digest}") }
  }
}

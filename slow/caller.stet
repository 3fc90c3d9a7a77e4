// A program that relies on the package's claims for its own. importers.sh releases it from outside
// the project.
import convnet { Network, Report, Tolerance, Workspace }
import half { F16 }
import io

fn classify(edit workspace: Workspace, network: Network, image: [F16], edit scores: [F16]) {
  claim never allocates
  claim never frees
  claim never panics
  claim terminates

  workspace.run(network, image, edit scores)
}

fn network_in(bytes: [u8]) -> Network {
  claim never panics
  claim terminates

  convnet.load(bytes)
}

fn converted_from(bytes: [u8]) -> Network {
  claim never panics
  claim terminates

  convnet.convert(convnet.load_trained(bytes)).network
}

fn report_on(network: Network, image: [F16]) -> Report {
  claim if succeeds { result.layers.size == network.layers.size }

  convnet.check(network, image, Tolerance { absolute: 0.01 })
}

fn main() {
  file = io.read_stdin()
  network = if file.starts_with("HFCT") { converted_from(file) } else { network_in(file) }
  image = List.filled(network.input_shape().size(), F16.from_f32(1.0))
  var workspace = Workspace.new(network)
  var scores = List.filled(network.output_shape().size(), F16.from_f32(0.0))
  classify(edit workspace, network, image, edit scores)
  Console.print("{scores}\n{report_on(network, image)}")
}

// A program that relies on the package's claims for its own. importers.sh releases it from outside
// the project.
import convnet { Network, Report, Scaling, Shape, Tolerance, Workspace }
import half { F16 }
import io

fn classify(edit workspace: Workspace, network: Network, image: [F16], edit scores: [F16]) {
  claim never allocates
  claim never frees
  claim never panics
  claim terminates

  workspace.run(network, image, edit scores)
}

fn classify_bytes(
  edit workspace: Workspace,
  network: Network,
  bytes: [u8],
  scaling: Scaling,
  edit scores: [F16],
) {
  claim never allocates
  claim never frees
  claim never panics
  claim terminates

  workspace.run_bytes(network, bytes, scaling, edit scores)
}

fn network_in(bytes: [u8]) -> Network {
  claim never panics
  claim terminates

  convnet.load(bytes)
}

fn converted_from(bytes: [u8]) -> Network {
  claim never panics
  claim terminates

  convnet.convert(convnet.load_trained(bytes)).network
}

fn report_on(network: Network, image: [F16]) -> Report {
  claim if succeeds { result.layers.size == network.layers.size }

  convnet.check(network, image, Tolerance { absolute: 0.01 })
}

// The package has other names for these, but has to keep them for its importers.
pub proof fn begins_at_the_corner(shape: Shape) {
  claim shape.place_of(0) == (0, 0, 0)

  shape.has_place(0, 0, 0)  // The proof doesn't need this, which is here to use the name.
}

fn main() {
  file = io.read_stdin()
  network = if file.starts_with("HFCT") { converted_from(file) } else { network_in(file) }
  image = List.filled(network.input_shape().size(), F16.from_f32(1.0))
  var workspace = Workspace.new(network, :bytes)
  var scores = List.filled(network.output_shape().size(), F16.from_f32(0.0))
  classify(edit workspace, network, image, edit scores)
  Console.print("{scores}\n{report_on(network, image)}")

  shape = network.input_shape()
  scaling = Scaling.new(List.filled(shape.channels, F32(0)), List.filled(shape.channels, F32(1)))
  classify_bytes(edit workspace, network, List.filled(shape.size(), u8(255)), scaling, edit scores)
  Console.print("{scores}")
}

// A defect detector that says which way a scratch runs on an 8x8 plate. Its weights are written by
// hand, so you can see what each one does.
import convnet { Convolution, Dense, Layer, Network, Shape, Tolerance, Window, Workspace }
import half { F16 }

const labels: [Str; 4] = [
  "a level scratch", "an upright scratch", "a slanted scratch", "no scratch",
]

// A # is a mark, and a + is a speck of dust.
const plates: [Str; 4] = [
  "........ ..+..... ........ .######. ........ ......+. ........ ........",
  ".....#.. .....#.. .+...#.. .....#.. .....#.. ........ ........ ...+....",
  "........ .#....+. ..#..... ...#.... ....#... .....#.. .+...... ........",
  "........ ..+..... .....#.. ........ .+...... ....++.. ........ ......+.",
]

fn halves(numbers: [F32]) -> List<F16> { numbers.map(number => F16.from_f32(number)) }

// You'd normally do this once, with trained weights, and save the bytes.
fn detector_file() -> List<u8> {
  // Each filter only overcomes its bias on three marks in a line.
  lines = Convolution {
    channels: 1,
    filters: 3,
    window: Window.square(3, padding: 1),
    weights: halves([-0.3, -0.3, -0.3, 0.7, 0.7, 0.7, -0.3, -0.3, -0.3])
      + halves([-0.3, 0.7, -0.3, -0.3, 0.7, -0.3, -0.3, 0.7, -0.3])
      + halves([0.7, -0.3, -0.3, -0.3, 0.7, -0.3, -0.3, -0.3, 0.7]),
    biases: halves([-1.4, -1.4, -1.4]),
  }

  // Each kind of scratch scores by its own filter, and any of them counts against "no scratch".
  votes = halves([4.0, 0.0, 0.0, 0.0, 4.0, 0.0, 0.0, 0.0, 4.0, -4.0, -4.0, -4.0])
  layers: List<Layer> = [
    :convolution(lines),
    :relu,
    :pool(:max, Window.square(2, stride: 2)),
    :pool(:average, Window.square(4)),
    :dense(Dense.new(3, 4, votes, halves([0.0, 0.0, 0.0, 0.1]))),
  ]

  convnet.encode(Network.new(Shape { channels: 1, height: 8, width: 8 }, layers))
}

fn image_of(plate: Str) -> List<F16> {
  halves(plate.replace(" ", "").bytes.map(mark => match mark {
    '#' => 1.0
    '+' => 0.3
    else => 0.0
  }))
}

fn main() {
  network = convnet.load(detector_file())
  var workspace = Workspace.new(network)
  var scores = List.filled(network.output_shape().size(), F16.from_f32(0.0))
  for index, plate in plates {
    workspace.run(network, image_of(plate), edit scores)
    best = scores.find_max_by(score => score.to_f32()) else panic("a network has an output")
    Console.print("plate {index} has {labels[best]}")
  }

  // The second tolerance is more than half precision can meet.
  for absolute in [0.01, 0.0001] {
    report = convnet.check(network, image_of(plates[0]), Tolerance { absolute })
    Console.print("\nwith a tolerance of {absolute}:\n{report}")
  }
}

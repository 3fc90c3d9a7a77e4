// Builds networks whose weights are random, and of the size that training gives.
import convnet { Convolution, Dense, Layer, Network, Shape, Window }
import half { F16 }
import random

// A layer without its weights.
pub type Step = convolution(Int, Window) | relu | max_pool | average_pool(Int) | dense(Int)

// A network, and how many images it gets.
pub data Job { name: Str, input: Shape, steps: List<Step>, images: Int }

pub fn jobs() -> List<Job> {
  same = Window.square(3, padding: 1)
  [
    Job {
      name: "digits",
      input: Shape { channels: 1, height: 28, width: 28 },
      steps: [
        :convolution(6, Window.square(5, padding: 2)),
        :relu,
        :max_pool,
        :convolution(16, Window.square(5)),
        :relu,
        :max_pool,
        :dense(120),
        :relu,
        :dense(84),
        :relu,
        :dense(10),
      ],
      images: 2000,
    },
    Job {
      name: "photos",
      input: Shape { channels: 3, height: 32, width: 32 },
      steps: [
        :convolution(16, same),
        :relu,
        :max_pool,
        :convolution(32, same),
        :relu,
        :max_pool,
        :convolution(64, same),
        :relu,
        :max_pool,
        :dense(10),
      ],
      images: 300,
    },
    Job {
      name: "scans",
      input: Shape { channels: 1, height: 128, width: 128 },
      steps: [
        :convolution(16, Window.square(5, padding: 2, stride: 2)),
        :relu,
        :convolution(32, Window.square(3, padding: 1, stride: 2)),
        :relu,
        :max_pool,
        :convolution(32, same),
        :relu,
        :average_pool(16),
        :dense(2),
      ],
      images: 100,
    },
  ]
}

// Adds a number to a digest.
pub fn mix(digest: u64, number: u64) -> u64 { (digest ^ number) *% 0x100_0000_01b3 }

pub fn network_of(edit rng: random.Rng, input: Shape, steps: [Step]) -> Network {
  var layers = List<Layer>(), shape = input
  for step in steps {
    match step {
      :convolution(filters, window) => {
        patch = shape.channels * window.area()
        weights = random_weights(edit rng, filters, patch)
        biases = random_halves(edit rng, filters, -0.1, 0.1)
        layer = Convolution { channels: shape.channels, filters, window, weights, biases }
        layers.push(:convolution(layer))
        shape = slide(window, shape, filters)
      }
      :relu => layers.push(:relu)
      :max_pool => {
        layers.push(:pool(:max, Window.square(2, stride: 2)))
        shape = slide(Window.square(2, stride: 2), shape, shape.channels)
      }
      :average_pool(side) => {
        layers.push(:pool(:average, Window.square(side, stride: side)))
        shape = slide(Window.square(side, stride: side), shape, shape.channels)
      }
      :dense(outputs) => {
        weights = random_weights(edit rng, outputs, shape.size())
        biases = random_halves(edit rng, outputs, -0.1, 0.1)
        layers.push(:dense(Dense.new(shape.size(), outputs, weights, biases)))
        shape = Shape { channels: outputs, height: 1, width: 1 }
      }
    }
  }

  Network.new(input, layers)
}

pub fn random_halves(edit rng: random.Rng, count: Size, low: F64, high: F64) -> List<F16> {
  List.filled_by(count, _ => F16.from_f64(low + (high - low) * rng.float()))
}

// He's scale, which keeps each layer's outputs about as large as its inputs.
fn random_weights(edit rng: random.Rng, outputs: Int, inputs: Int) -> List<F16> {
  limit = (6.0 / F64(inputs)).sqrt()
  random_halves(edit rng, outputs * inputs, -limit, limit)
}

fn slide(window: Window, input: Shape, channels: Int) -> Shape {
  (height, width) = (window.down.places(input.height), window.across.places(input.width))
  Shape { channels, height, width }
}

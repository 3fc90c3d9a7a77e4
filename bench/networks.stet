// Builds networks whose weights are random, and of the size that training gives.
import convnet { Convolution, Dense, Layer, Network, Shape, Window }
import half { F16 }
import random

// A layer without its weights.
pub type Step = convolution(Int, Window) | relu | max_pool | average_pool(Int) | dense(Int)

pub fn network_of(edit rng: random.Rng, input: Shape, steps: [Step]) -> Network {
  var layers = List<Layer>(), shape = input
  for step in steps {
    match step {
      :convolution(filters, window) => {
        patch = shape.channels * window.area()
        weights = random_weights(edit rng, filters, patch)
        biases = random_halves(edit rng, filters, -0.1, 0.1)
        layer = Convolution { channels: shape.channels, filters, window, weights, biases }
        layers.push(:convolution(layer))
        shape = slide(window, shape, filters)
      }
      :relu => layers.push(:relu)
      :max_pool => {
        layers.push(:pool(:max, Window.square(2, stride: 2)))
        shape = slide(Window.square(2, stride: 2), shape, shape.channels)
      }
      :average_pool(side) => {
        layers.push(:pool(:average, Window.square(side, stride: side)))
        shape = slide(Window.square(side, stride: side), shape, shape.channels)
      }
      :dense(outputs) => {
        weights = random_weights(edit rng, outputs, shape.size())
        biases = random_halves(edit rng, outputs, -0.1, 0.1)
        layers.push(:dense(Dense.new(shape.size(), outputs, weights, biases)))
        shape = Shape { channels: outputs, height: 1, width: 1 }
      }
    }
  }

  Network.new(input, layers)
}

pub fn random_halves(edit rng: random.Rng, count: Size, low: F64, high: F64) -> List<F16> {
  List.filled_by(count, _ => F16.from_f64(low + (high - low) * rng.float()))
}

// He's scale, which keeps each layer's outputs about as large as its inputs.
fn random_weights(edit rng: random.Rng, outputs: Int, inputs: Int) -> List<F16> {
  limit = (6.0 / F64(inputs)).sqrt()
  random_halves(edit rng, outputs * inputs, -limit, limit)
}

fn slide(window: Window, input: Shape, channels: Int) -> Shape {
  (height, width) = (window.down.places(input.height), window.across.places(input.width))
  Shape { channels, height, width }
}

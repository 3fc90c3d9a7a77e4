import half { F16 }
import random
import ./convolution { Convolution }
import ./dense { Dense, InputCount }
import ./layers { Layer }
import ./network { Network }
import ./shapes { Axis, Extent, Shape, Window }

pub fn halves(numbers: [F32]) -> List<F16> { numbers.map(number => F16.from_f32(number)) }

pub fn singles(values: [F16]) -> List<F32> { values.map(value => value.to_f32()) }

// Returns values between -1 and 1.
pub fn random_halves(edit rng: random.Rng, count: Size) -> List<F16> {
  List.filled_by(count, _ => F16.from_f64(2.0 * rng.float() - 1.0))
}

// Returns whole numbers from `-largest` to `largest`.
pub fn whole_numbers(edit rng: random.Rng, count: Size, largest: Size) -> List<F32> {
  List.filled_by(count, _ => F32(rng.below(2 * largest + 1) - largest))
}

// Returns a finite half of any size. It often has few bits or nearly all, which makes for ties.
pub fn tricky_half(edit rng: random.Rng) -> F16 {
  exponent = if rng.below(3) == 0 { rng.below(31) } else { 9 + rng.below(8) }
  fraction = match rng.below(4) {
    0 => rng.below(4) << rng.below(9)
    1 => 1023 - rng.below(4)
    else => rng.below(1024)
  }

  F16.from_bits(u16((rng.below(2) << 15) | (exponent << 10) | fraction))
}

// What a test's weights and images are made of. Between them, they need every method.
pub type Values = ordinary | sparse | tricky | not_finite

pub fn random_values(edit rng: random.Rng, kind: Values, count: Size) -> List<F16> {
  special: [u16; 6] = [0, 0x8000, 0x7bff, 0x7c00, 0xfc00, 0x7e01]
  List.filled_by(count, _ => match kind {
    :ordinary => F16.from_f64(2.0 * rng.float() - 1.0)
    :sparse => F16.from_f64(if rng.below(2) == 0 { 0.0 } else { 6.0 * rng.float() - 3.0 })
    :not_finite if rng.below(count) == 0 => F16.from_bits(special[rng.below(6)])
    :tricky | :not_finite => tricky_half(edit rng)
  })
}

pub fn random_axis(edit rng: random.Rng, extent: Extent) -> Axis {
  padding = rng.below(3)
  Axis { kernel: 1 + rng.below(min(4, extent + 2 * padding)), padding, stride: 1 + rng.below(3) }
}

// Returns a window that fits the shape.
pub fn random_window(edit rng: random.Rng, shape: Shape) -> Window {
  Window { down: random_axis(edit rng, shape.height), across: random_axis(edit rng, shape.width) }
}

pub fn random_shape(edit rng: random.Rng) -> Shape {
  Shape { channels: 1 + rng.below(3), height: 1 + rng.below(9), width: 1 + rng.below(9) }
}

pub fn random_convolution(
  edit rng: random.Rng,
  shape: Shape,
  kind: Values = :ordinary,
) -> Convolution {
  (window, filters) = (random_window(edit rng, shape), 1 + rng.below(3))
  weights = random_values(edit rng, kind, filters * shape.channels * window.area())
  biases = random_values(edit rng, kind, filters)
  Convolution { channels: shape.channels, filters, window, weights, biases }
}

pub fn shape_of(channels: Extent, height: Extent, width: Extent) -> Shape {
  Shape { channels, height, width }
}

pub fn blank_convolution(channels: Extent, filters: Extent, window: Window) -> Layer {
  weights = halves(List.filled(filters * channels * window.area(), F32(0)))
  biases = halves(List.filled(filters, F32(0)))
  :convolution(Convolution { channels, filters, window, weights, biases })
}

// A 1x1 convolution whose biases are 0. Each filter has `channels` of the weights.
pub fn channel_mix(channels: Extent, weights: [F32]) -> Layer {
  (filters, window) = (weights.size / channels, Window.square(1))
  biases = halves(List.filled(filters, F32(0)))
  :convolution(Convolution { channels, filters, window, weights: halves(weights), biases })
}

// A dense layer whose weights are all the same, and whose biases are 0.
pub fn even_dense(inputs: InputCount, outputs: Extent, weight: F32 = 1.0) -> Layer {
  weights = halves(List.filled(outputs * inputs, weight))
  :dense(Dense.new(inputs, outputs, weights, halves(List.filled(outputs, F32(0)))))
}

// A dense layer with one output.
pub fn weighted_sum(weights: [F32], bias: F32 = 0.0) -> Layer {
  :dense(Dense.new(weights.size, 1, halves(weights), halves([bias])))
}

// On four values of 200, these come to 20,000 by way of -80,000, which a half can't hold.
pub const overflowing_weights: [F32; 4] = [-200.0, -200.0, 250.0, 250.0]

// A weighted sum of a row, then ReLU, and then a layer that passes the result on.
pub fn rectified_sum(weights: [F32]) -> Network {
  Network.new(shape_of(1, 1, weights.size), [weighted_sum(weights), :relu, even_dense(1, 1)])
}

fn random_dense(edit rng: random.Rng, shape: Shape, kind: Values) -> Layer {
  outputs = 1 + rng.below(4)
  weights = random_values(edit rng, kind, outputs * shape.size())
  :dense(Dense.new(shape.size(), outputs, weights, random_values(edit rng, kind, outputs)))
}

// Returns a network with up to four layers of any kind, and then a dense one.
pub fn random_network(edit rng: random.Rng, kind: Values = :ordinary) -> Network {
  input = random_shape(edit rng)
  var layers = List<Layer>(), shape = input
  for _ in 0..rng.below(5) {
    layer: Layer = match rng.below(11) {
      0..=2 => :convolution(random_convolution(edit rng, shape, kind))
      3 | 7 => :relu
      8 | 9 if min(shape.height, shape.width) >= 2 => :pool(:max, Window.square(2, stride: 2))
      4 | 5 => :pool(:max, random_window(edit rng, shape))
      6 => :pool(:average, random_window(edit rng, shape))
      else => random_dense(edit rng, shape, kind)
    }

    shape = layer.output_shape(shape) catch :padding_too_large { continue }
    layers.push(layer)
  }

  layers.push(random_dense(edit rng, shape, kind))
  Network.new(input, layers)
}

pub fn random_image(edit rng: random.Rng, network: Network, kind: Values = :ordinary) -> List<F16> {
  random_values(edit rng, kind, network.input_shape().size())
}

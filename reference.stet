// The layers in single precision, as the reference for a check or an audit. They're written
// directly, and share none of the half path's loops. A check's use the same weights as that path,
// and an audit's use the trained ones.
import half { F16 }
import ./dense { Dense }
import ./layers { Layer }
import ./pooling { Pooling }
import ./shapes { Position, Shape, Window }
import ./trained { Normalization, TrainedNetwork }

// This many filters are summed side by side, each in the order that it would be alone.
const group = 16

// Returns a layer's outputs. `from` and `to` are the shapes of its input and its output.
pub simd fn apply(layer: Layer, take input: List<F32>, from: Shape, to: Shape) -> List<F32> {
  require input.size == from.size(), layer is not :relu or from == to
  require if layer is :dense(dense) { dense.outputs == to.size() }

  claim result.size == to.size()

  match layer {
    :convolution(filters) =>
      convolve(filters.window, filters.weights, filters.biases, F16.to_f32, input, from, to)
    :relu => {
      for edit value in input { value = max(value, 0.0) }
      input
    }
    :pool(pooling, window) => pool(pooling, window, input, from, to)
    :dense(dense) => weighted_sums(dense, input)
  }
}

// A trained network that's ready to be run. `by_input` has each dense layer's weights with a row
// for each input, so that its outputs can be summed side by side.
pub type TrainedReference { pub readonly trained: TrainedNetwork, by_input: List<List<F32>> }
  where by_input.size == trained.layers.size

pub fn TrainedReference.new(take trained: TrainedNetwork) -> TrainedReference {
  claim identical(result.trained, old trained)

  by_input = trained.layers.map(layer => {
    :dense(dense) = layer else return List<F32>()
    List.filled_by(dense.weights.size, at => {
      dense.weights[at % dense.outputs * dense.inputs + at / dense.outputs]
    })
  })

  TrainedReference { trained, by_input }
}

// Returns the outputs of one of its layers.
pub simd fn TrainedReference.apply(self, index: Size, take input: List<F32>) -> List<F32> {
  require index < @trained.layers.size, input.size == @trained.shapes[index].size()

  claim result.size == @trained.shapes[index + 1].size()

  (from, to) = (@trained.shapes[index], @trained.shapes[index + 1])
  match @trained.layers[index] {
    :convolution(layer) =>
      convolve(layer.window, layer.weights, layer.biases, x => x, input, from, to)
    :relu => apply(:relu, input, from, to)
    :pool(pooling, window) => apply(:pool(pooling, window), input, from, to)
    :dense(layer) => trained_sums(@by_input[index], layer.biases, input)
    :normalization(layer) => {
      normalize(layer, edit input, from)
      input
    }
  }
}

simd fn trained_sums(by_input: [F32], biases: [F32], input: [F32]) -> List<F32> {
  var sums = List.filled(biases.size, F32(0))
  for index, value in input {
    for output, weight in by_input.chunk(index, sums.size) { sums[output] += weight * value }
  }

  for output, bias in biases { sums[output] += bias }
  sums
}

simd fn normalize(layer: Normalization, edit values: [F32], shape: Shape) {
  for channel in 0..layer.channels {
    (mean, scale, shift) = (layer.means[channel], layer.scales[channel], layer.shifts[channel])
    deviation = (layer.variances[channel] + layer.epsilon).sqrt()
    for edit value in values.chunk(channel, shape.pixels()) {
      value = (value - mean) / deviation * scale + shift
    }
  }
}

// The filters' numbers are halves or singles.
simd fn convolve<Stored: Plain>(
  window: Window,
  all_weights: [Stored],
  biases: [Stored],
  as_single: fn(Stored) -> F32,
  input: [F32],
  from: Shape,
  to: Shape,
) -> List<F32> {
  size = from.channels * window.area()
  var output = List.filled(to.size(), F32(0))
  for first in 0..biases.size by group {
    count = min(group, biases.size - first)
    var weights = List.filled(size, [F32(0); group])
    for filter in 0..count {
      for at, weight in all_weights.chunk(first + filter, size) {
        weights[at][filter] = as_single(weight)
      }
    }

    for row in 0..to.height {
      for column in 0..to.width {
        sums = patch_sums(window, weights, input, from, row, column)
        for filter in 0..count {
          at = (first + filter) * to.pixels() + row * to.width + column
          output[at] = sums[filter] + as_single(biases[first + filter])
        }
      }
    }
  }

  output
}

// A group of filters' sums, for the output in this row and column.
inline fn patch_sums(
  window: Window,
  weights: [[F32; group]],
  input: [F32],
  from: Shape,
  row: Size,
  column: Size,
) -> [F32; group] {
  var sums = [F32(0); group], next: Size = 0
  for channel in 0..from.channels {
    each_in_window(window, input, from, Position { channel, row, column }, value => {
      factors = weights[next]
      for filter in 0..group { sums[filter] += factors[filter] * value }
      next += 1
    })
  }

  sums
}

simd fn pool(pooling: Pooling, window: Window, input: [F32], from: Shape, to: Shape) -> List<F32> {
  require input.size == from.size()

  var output = List.filled(to.size(), F32(0))
  for channel in 0..to.channels {
    edit plane = output.chunk(channel, to.pixels())
    for row in 0..to.height {
      for column in 0..to.width {
        plane[row * to.width + column] =
          pooled(pooling, window, input, from, Position { channel, row, column })
      }
    }
  }

  output
}

inline fn pooled(
  pooling: Pooling,
  window: Window,
  input: [F32],
  shape: Shape,
  at: Position,
) -> F32 {
  // This skips the padding, of which even a small file can ask for billions of values.
  (top, left) = corner(window, at)
  var largest = -F32.infinity(), sum = F32(0)
  for y in max(top, 0)..min(top + window.down.kernel, shape.height) {
    for x in max(left, 0)..min(left + window.across.kernel, shape.width) {
      value = input[(at.channel * shape.height + y) * shape.width + x]
      (largest, sum) = (max(largest, value), sum + value)
    }
  }

  match pooling {
    :max => largest
    :average => sum / F32(window.area())
  }
}

simd fn weighted_sums(layer: Dense, input: [F32]) -> List<F32> {
  require input.size == layer.inputs

  var sums = List.filled(layer.outputs, F32(0))
  for index, value in input {
    for output in 0..sums.size { sums[output] += layer.weight(output, index).to_f32() * value }
  }

  for output, bias in layer.biases { sums[output] += bias.to_f32() }
  sums
}

// Visits the values that the window covers for an output's position, with zeros for the padding.
inline fn each_in_window(window: Window, input: [F32], shape: Shape, at: Position, visit: fn(F32)) {
  (top, left) = corner(window, at)
  for y in top..top + window.down.kernel {
    for x in left..left + window.across.kernel {
      is_inside = 0 <= y < shape.height and 0 <= x < shape.width
      visit(if is_inside { input[(at.channel * shape.height + y) * shape.width + x] } else { 0.0 })
    }
  }
}

// The row and the column where the window begins, for an output's position.
inline fn corner(window: Window, at: Position) -> (Int, Int) {
  (down, across) = (window.down, window.across)
  (at.row * down.stride - down.padding, at.column * across.stride - across.padding)
}

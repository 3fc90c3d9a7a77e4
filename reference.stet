// The layers in single precision, as the checking mode's reference. They use the same weights as
// the half path, but are written directly and share none of its loops.
import ./convolution { Convolution }
import ./dense { Dense }
import ./layers { Layer }
import ./pooling { Pooling }
import ./shapes { Position, Shape, Window }

// This many filters are summed side by side, each in the order that it would be alone.
const group = 16

// Returns a layer's outputs. `from` and `to` are the shapes of its input and its output.
pub simd fn apply(layer: Layer, take input: List<F32>, from: Shape, to: Shape) -> List<F32> {
  require input.size == from.size(), layer is not :relu or from == to

  claim result.size == to.size()

  if layer is :relu {
    for edit value in input { value = max(value, 0.0) }
    return input
  }

  var output = List.filled(to.size(), F32(0))
  match layer {
    :convolution(filters) => {
      for first in 0..filters.filters by group {
        convolve(filters, first, input, from, edit output, to)
      }
    }
    :relu => {}
    :pool(pooling, window) => {
      for channel in 0..to.channels {
        edit plane = output.chunk(channel, to.pixels())
        for row in 0..to.height {
          for column in 0..to.width {
            plane[row * to.width + column] =
              pooled(pooling, window, input, from, Position { channel, row, column })
          }
        }
      }
    }
    :dense(dense) => weighted_sums(dense, input, edit output)
  }

  output
}

// Writes the channels of one group of filters, from `first` on.
simd fn convolve(
  layer: Convolution,
  first: Size,
  input: [F32],
  from: Shape,
  edit output: [F32],
  to: Shape,
) {
  (count, size) = (min(group, layer.filters - first), layer.channels * layer.window.area())
  var weights = List.filled(size, [F32(0); group])
  for filter in 0..count {
    for at, weight in layer.weights.chunk(first + filter, size) {
      weights[at][filter] = weight.to_f32()
    }
  }

  for row in 0..to.height {
    for column in 0..to.width {
      var sums = [F32(0); group], next: Size = 0
      for channel in 0..layer.channels {
        each_in_window(layer.window, input, from, Position { channel, row, column }, value => {
          factors = weights[next]
          for filter in 0..group { sums[filter] += factors[filter] * value }
          next += 1
        })
      }

      done = sums
      for filter in 0..count {
        at = (first + filter) * to.pixels() + row * to.width + column
        output[at] = done[filter] + layer.biases[first + filter].to_f32()
      }
    }
  }
}

inline fn pooled(
  pooling: Pooling,
  window: Window,
  input: [F32],
  shape: Shape,
  at: Position,
) -> F32 {
  // This skips the padding, of which even a small file can ask for billions of values.
  (top, left) = corner(window, at)
  var largest = -F32.infinity(), sum = F32(0)
  for y in max(top, 0)..min(top + window.down.kernel, shape.height) {
    for x in max(left, 0)..min(left + window.across.kernel, shape.width) {
      value = input[(at.channel * shape.height + y) * shape.width + x]
      (largest, sum) = (max(largest, value), sum + value)
    }
  }

  match pooling {
    :max => largest
    :average => sum / F32(window.area())
  }
}

simd fn weighted_sums(layer: Dense, input: [F32], edit sums: [F32]) {
  require input.size == layer.inputs, sums.size == layer.outputs

  for index, value in input {
    for output in 0..sums.size { sums[output] += layer.weight(output, index).to_f32() * value }
  }

  for output, bias in layer.biases { sums[output] += bias.to_f32() }
}

// Visits the values that the window covers for an output's position, with zeros for the padding.
inline fn each_in_window(window: Window, input: [F32], shape: Shape, at: Position, visit: fn(F32)) {
  (top, left) = corner(window, at)
  for y in top..top + window.down.kernel {
    for x in left..left + window.across.kernel {
      is_inside = 0 <= y < shape.height and 0 <= x < shape.width
      visit(if is_inside { input[(at.channel * shape.height + y) * shape.width + x] } else { 0.0 })
    }
  }
}

// The row and the column where the window begins, for an output's position.
inline fn corner(window: Window, at: Position) -> (Int, Int) {
  (down, across) = (window.down, window.across)
  (at.row * down.stride - down.padding, at.column * across.stride - across.padding)
}

// The single-precision reference, one output at a time. The real one has to give the same bits.
import ./convolution { Convolution }
import ./dense { Dense }
import ./layers { Layer }
import ./pooling { Pooling }
import ./shapes { Position, Shape, Window }
import ./trained { TrainedLayer }

pub fn plain_reference(layer: Layer, input: [F32], from: Shape, to: Shape) -> List<F32> {
  List.filled_by(to.size(), index => match layer {
    :convolution(filters) => convolved(filters, input, from, to.position(index))
    :relu => max(input[index], 0.0)
    :pool(pooling, window) => pooled(pooling, window, input, from, to.position(index))
    :dense(dense) => weighted_sum(dense, input, index)
  })
}

pub fn plain_trained(layer: TrainedLayer, input: [F32], from: Shape, to: Shape) -> List<F32> {
  List.filled_by(to.size(), index => {
    at = to.position(index)
    var sum = F32(0)
    match layer {
      :convolution(filters) => {
        var next_weight = at.channel * filters.channels * filters.window.area()
        for channel in 0..filters.channels {
          each_in_window(filters.window, input, from, Position { ..at, channel }, value => {
            sum += filters.weights[next_weight] * (value else 0.0)
            next_weight += 1
          })
        }

        sum + filters.biases[at.channel]
      }
      :relu => max(input[index], 0.0)
      :pool(pooling, window) => pooled(pooling, window, input, from, at)
      :dense(dense) => {
        for i, value in input { sum += dense.weights[index * dense.inputs + i] * value }
        sum + dense.biases[index]
      }
      :normalization(norm) => {
        (mean, variance) = (norm.means[at.channel], norm.variances[at.channel])
        (input[index] - mean) / (variance + norm.epsilon).sqrt() * norm.scales[at.channel]
          + norm.shifts[at.channel]
      }
    }
  })
}

fn convolved(layer: Convolution, input: [F32], shape: Shape, at: Position) -> F32 {
  var sum = F32(0), next_weight = at.channel * layer.channels * layer.window.area()
  for channel in 0..layer.channels {
    each_in_window(layer.window, input, shape, Position { ..at, channel }, value => {
      sum += layer.weights[next_weight].to_f32() * (value else 0.0)
      next_weight += 1
    })
  }

  sum + layer.biases[at.channel].to_f32()
}

fn pooled(pooling: Pooling, window: Window, input: [F32], shape: Shape, at: Position) -> F32 {
  var largest = -F32.infinity(), sum = F32(0)
  each_in_window(window, input, shape, at, value => {
    if value is some(number) { (largest, sum) = (max(largest, number), sum + number) }
  })

  match pooling {
    :max => largest
    :average => sum / F32(window.area())
  }
}

fn weighted_sum(layer: Dense, input: [F32], output: Size) -> F32 {
  var sum = F32(0)
  for index, value in input { sum += layer.weight(output, index).to_f32() * value }
  sum + layer.biases[output].to_f32()
}

// Visits the values that the window covers for an output's position, with none for the padding.
fn each_in_window(window: Window, input: [F32], shape: Shape, at: Position, visit: fn(F32?)) {
  top = at.row * window.down.stride - window.down.padding
  left = at.column * window.across.stride - window.across.padding
  for y in top..top + window.down.kernel {
    for x in left..left + window.across.kernel {
      is_inside = 0 <= y < shape.height and 0 <= x < shape.width
      visit(if is_inside { input[(at.channel * shape.height + y) * shape.width + x] } else { none })
    }
  }
}

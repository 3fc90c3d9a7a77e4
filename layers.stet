// The kinds of layer, and the shape that each one makes of its input.
import half { F16 }
import ./convolution { Convolution }
import ./dense { Dense, InputCount }
import ./multiply { Interval }
import ./plain { padded_value }
import ./pooling { Pooling }
import ./shapes { Axis, Extent, Shape, Window, max_extent }

pub type Layer = convolution(Convolution) | relu | pool(Pooling, Window) | dense(Dense)

// Why a layer can't take an input.
pub table MisfitReason | description: Str {
  wrong_channels       | "it was made for another number of channels"
  wrong_inputs         | "it was made for another number of inputs"
  kernel_too_large     | "its kernel is larger than the padded input"
  padding_too_large    | "max pooling needs less padding than its kernel's size"
  output_too_large     | "its output would have more than 65,535 rows or columns"
  misplaced            | "a normalization has to directly follow a convolution or a dense layer"
}

internal fn Layer.output_shape(self, input: Shape) -> Shape fails MisfitReason {
  claim expected_shape(self, input) == if succeeds { some(result) } else { none }

  match self {
    :convolution(layer) => convolution_shape(layer.channels, layer.filters, layer.window, input)
    :relu => input
    :pool(pooling, window) => {
      // A window that's all padding would have no largest value.
      if pooling is :max and not (reaches_image(window.down) and reaches_image(window.across)) {
        fail :padding_too_large
      }

      slide(window, input, input.channels)
    }
    :dense(layer) => dense_shape(layer.inputs, layer.outputs, input)
  }
}

// This and `dense_shape` take only a layer's sizes, so that trained layers can use them too.
internal fn convolution_shape(
  channels: Extent,
  filters: Extent,
  window: Window,
  input: Shape,
) -> Shape fails MisfitReason {
  if channels != input.channels { fail :wrong_channels }
  slide(window, input, filters)
}

internal fn dense_shape(inputs: InputCount, outputs: Extent, input: Shape) -> Shape
    fails MisfitReason {
  if inputs != input.size() { fail :wrong_inputs }
  Shape { channels: outputs, height: 1, width: 1 }
}

fn reaches_image(axis: Axis) -> Bool { axis.padding < axis.kernel }

fn slide(window: Window, input: Shape, channels: Extent) -> Shape fails MisfitReason {
  (height, width) = (window.down.places(input.height), window.across.places(input.width))
  if height == 0 or width == 0 { fail :kernel_too_large }
  if height > max_extent or width > max_extent { fail :output_too_large }
  Shape { channels, height, width }
}

// What a layer gives if it's run by itself, with the plain loop. `from` and `to` are its shapes.
pub spec fn plain_layer(
  layer: Layer,
  input: [F16],
  from: Shape,
  to: Shape,
  interval: Interval,
) -> [F16] {
  opaque

  require input.size == from.size(), expected_shape(layer, from) == to

  claim result.size == to.size()
  claim every at in 0..to.size() {
    result[at] == plain_output(layer, input, from, to.coordinates_of(at), interval)
  }

  range_list(0, to.size())
    .map(at => plain_output(layer, input, from, to.coordinates_of(at), interval))
}

// The output in one channel, row and column.
pub spec fn plain_output(
  layer: Layer,
  input: [F16],
  from: Shape,
  coordinates: (Int, Int, Int),
  interval: Interval,
) -> F16 {
  (channel, row, column) = coordinates
  match layer {
    :convolution(filters)
        if filters.channels == from.channels and 0 <= channel < filters.filters => {
      total = filters.plain_total(input, from, channel, row, column, interval)
      F16.from_f32(total + filters.biases[channel].to_f32())
    }
    :relu => F16.from_f32(max(padded_value(input, from, channel, row, column), 0.0))
    :pool(pooling, window) => pooling.plain_output(window, input, from, channel, row, column)
    :dense(dense) if dense.inputs == input.size and 0 <= channel < dense.outputs =>
      dense.plain_output(input, channel, interval)

    // The layer doesn't fit, or has no such output.
    else => F16.from_bits(0)
  }
}

// The shape of a layer's output, or none if the layer doesn't fit its input.
pub spec fn expected_shape(layer: Layer, input: Shape) -> Shape? {
  match layer {
    :convolution(filters) if filters.channels == input.channels => {
      usual_shape(filters.window, input, filters.filters)
    }
    :relu => input
    :pool(:average, window) => usual_shape(window, input, input.channels)
    :pool(:max, window)
        if window.down.padding < window.down.kernel
          and window.across.padding < window.across.kernel => {
      usual_shape(window, input, input.channels)
    }
    :dense(dense) if dense.inputs == input.channels * input.height * input.width => {
      Shape { channels: dense.outputs, height: 1, width: 1 }
    }
    else => none
  }
}

internal spec fn usual_shape(window: Window, input: Shape, channels: Extent) -> Shape? {
  (height, width) =
    (usual_extent(window.down, input.height), usual_extent(window.across, input.width))
  if 1 <= height <= 65_535 and 1 <= width <= 65_535 {
    Shape { channels, height, width }
  } else {
    none
  }
}

spec fn usual_extent(axis: Axis, extent: Int) -> Int {
  (extent + 2 * axis.padding - axis.kernel).floor_div(axis.stride) + 1
}

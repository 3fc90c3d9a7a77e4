import ./helpers { blank_convolution, even_dense, shape_of }
import ./shapes { Axis, Window }

test "LeNet's shapes chain" {
  network = Network.new(shape_of(1, 28, 28), [
    blank_convolution(1, 6, Window.square(5, padding: 2)),
    :relu,
    :pool(:average, Window.square(2, stride: 2)),
    blank_convolution(6, 16, Window.square(5)),
    :pool(:max, Window.square(2, stride: 2)),
    even_dense(400, 12),
    even_dense(12, 10),
  ])

  expect network.shapes.map(shape => "{shape}").join(" ")
    == "1x28x28 6x28x28 6x28x28 6x14x14 16x10x10 16x5x5 12x1x1 10x1x1"
}

fn second_layer(input: Shape, layer: Layer) -> Network {
  Network.new(input, [:relu, layer, even_dense(1, 1)])
}

test "a layer that doesn't fit is named, with the reason" {
  input = shape_of(3, 4, 5)
  expect second_layer(input, blank_convolution(2, 1, Window.square(1))) fails Misfit {
    layer: 1,
    reason: :wrong_channels,
    ..,
  }

  expect second_layer(input, even_dense(each(59, 61), 1)) fails Misfit {
    layer: 1,
    reason: :wrong_inputs,
    ..,
  }

  expect second_layer(input, blank_convolution(3, 1, Window.square(5, stride: 2))) fails Misfit {
    layer: 1,
    reason: :kernel_too_large,
    ..,
  }

  overhanging = Window { down: Axis { kernel: 2 }, across: Axis { kernel: 2, padding: 2 } }
  expect second_layer(input, :pool(:max, overhanging)) fails Misfit {
    layer: 1,
    reason: :padding_too_large,
    ..,
  }

  expect second_layer(
    shape_of(1, 1, 65_535),
    :pool(:average, Window.square(2, padding: 1)),
  ) fails Misfit { layer: 1, reason: :output_too_large, .. }
}

test "a network ends with a dense layer" {
  expect Network.new(shape_of(1, 1, 1), []) fails NoFinalDense {}
  expect Network.new(shape_of(1, 1, 1), [even_dense(1, 1), :relu]) fails NoFinalDense {}
}

expect "{Misfit { layer: 2, input: shape_of(3, 4, 5), reason: :wrong_inputs }}"
  == "layer 2 can't take a 3x4x5 input: it was made for another number of inputs"

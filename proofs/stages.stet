// Why a stage gives what its layers would, one after another.
part of stages

proof fn shrinks_by_pooling(network: Network, start: Int, end: Int, finish: Finish) {
  require 0 <= start < end <= network.layers.size, finish_of(network, start, end) == finish
  decreases end - start

  (first, last) = (network.shapes[start + 1], network.shapes[end])

  claim last.channels == first.channels
  claim last.height == first.height / finish.side() and last.width == first.width / finish.side()

  if end > start + 1 and finish_of(network, start, end - 1) is some(earlier) {
    shrinks_by_pooling(network, start, end - 1, earlier)
    prove expected_shape(network.layers[end - 1], network.shapes[end - 1]) == last
  }
}

// A stage that isn't a convolution has one layer.
proof fn is_its_layer(
  network: Network,
  start: Size,
  input: [F16],
  output: [F16],
  interval: Interval,
) {
  require start < network.layers.size

  (layer, from, to) = (network.layers[start], network.shapes[start], network.shapes[start + 1])

  require input.size == from.size(), output.size == to.size()
  require match layer {
    :convolution(_) => false
    :relu => from == to
      and every at, value in input { output[at] == F16.from_f32(max(value.to_f32(), 0.0)) }
    :pool(pooling, window) => pooling.has_outputs(window, input, from, output, to, output.size)
    :dense(dense) => dense.inputs == input.size
      and dense.outputs == output.size
      and every at in 0..output.size { output[at] == dense.plain_output(input, at, interval) }
  }

  claim output == network.plain_outputs(input, start, start + 1, interval)

  prove every at in 0..to.size() {
    output[at] == plain_output(layer, input, from, to.coordinates_of(at), interval)
  } by {
    to.has_index(at)
  }
}

// Whether these are a convolution's outputs, after its Finish.
spec fn is_finished(
  layer: Convolution,
  finish: Finish,
  input: [F16],
  from: Shape,
  output: [F16],
  to: Shape,
  interval: Interval,
) -> Bool {
  from.channels == layer.channels
    and to.channels == layer.filters
    and output.size == to.size()
    and every at in 0..to.size() {
      (filter, row, column) = to.coordinates_of(at)
      0 <= filter < layer.filters
        and output[at] == layer.plain_output(finish, input, from, filter, row, column, interval)
    }
}

proof fn is_its_layers(
  network: Network,
  stage: Stage,
  layer: Convolution,
  input: [F16],
  output: [F16],
  interval: Interval,
) {
  require arithmetic_holds(),
    stage.is_in(network),
    network.layers[stage.start] == :convolution(layer)

  (from, to) = (network.shapes[stage.start], network.shapes[stage.end])

  require input.size == from.size(),
    output.size == to.size(),
    from.channels == layer.channels,
    to.channels == layer.filters
  require every filter in 0..layer.filters {
    every pixel in 0..to.pixels() {
      output[filter * to.pixels() + pixel] == layer.plain_output(
        stage.finish,
        input,
        from,
        filter,
        pixel / to.width,
        pixel % to.width,
        interval,
      )
    }
  }

  claim output == network.plain_outputs(input, stage.start, stage.end, interval)

  layers_finish(network, stage.start, stage.end, stage.finish, layer, input, interval)
}

// The layers of a stage, one after another, give what its Finish does.
proof fn layers_finish(
  network: Network,
  start: Size,
  end: Size,
  finish: Finish,
  layer: Convolution,
  input: [F16],
  interval: Interval,
) {
  require arithmetic_holds(),
    start < end <= network.layers.size,
    finish_of(network, start, end) == finish

  (from, to) = (network.shapes[start], network.shapes[end])

  require network.layers[start] == :convolution(layer), input.size == from.size()
  decreases end - start

  claim is_finished(
    layer,
    finish,
    input,
    from,
    network.plain_outputs(input, start, end, interval),
    to,
    interval,
  )

  (last, shape) = (network.layers[end - 1], network.shapes[end - 1])
  before = network.plain_outputs(input, start, end - 1, interval)
  prove expected_shape(layer: last, input: shape) == to
    and expected_shape(network.layers[start], from) == network.shapes[start + 1]
  if end == start + 1 {
    adds_nothing(layer, input, from, to, interval)
  } else if finish_of(network, start, end - 1) is some(earlier) {
    layers_finish(network, start, end - 1, earlier, layer, input, interval)
    if last is :relu {
      adds_relu(layer, earlier, input, from, before, to, interval)
    } else {
      adds_pooling(layer, earlier, input, from, before, shape, to, interval)
    }
  }
}

proof fn adds_nothing(
  layer: Convolution,
  input: [F16],
  from: Shape,
  to: Shape,
  interval: Interval,
) {
  require input.size == from.size(), expected_shape(:convolution(layer), from) == to

  claim is_finished(
    layer,
    Finish {},
    input,
    from,
    plain_layer(:convolution(layer), input, from, to, interval),
    to,
    interval,
  )
}

proof fn adds_relu(
  layer: Convolution,
  finish: Finish,
  input: [F16],
  from: Shape,
  before: [F16],
  to: Shape,
  interval: Interval,
) {
  with_relu = Finish { ..finish, has_relu: true }

  require arithmetic_holds(), is_finished(layer, finish, input, from, before, to, interval)

  claim is_finished(
    layer,
    with_relu,
    input,
    from,
    plain_layer(:relu, before, to, to, interval),
    to,
    interval,
  )

  prove every at in 0..to.size() {
    (filter, row, column) = to.coordinates_of(at)
    plain_output(:relu, before, to, to.coordinates_of(at), interval)
      == layer.plain_output(with_relu, input, from, filter, row, column, interval)
  } by {
    coordinates = to.coordinates_of(at)
    relu_can_come_first(
      finish,
      layer.plain_totals(
        finish, input, from, coordinates.0, coordinates.1, coordinates.2, interval,
      ),
      layer.biases[coordinates.0].to_f32(),
    )
  }
}

proof fn adds_pooling(
  layer: Convolution,
  finish: Finish,
  input: [F16],
  from: Shape,
  before: [F16],
  shape: Shape,
  to: Shape,
  interval: Interval,
) {
  (pooling, with_pooling) =
    (Layer.pool(:max, Window.square(2, stride: 2)), Finish { ..finish, has_pooling: true })

  require arithmetic_holds(), not finish.has_pooling, expected_shape(pooling, shape) == to
  require is_finished(layer, finish, input, from, before, shape, interval)

  claim is_finished(
    layer,
    with_pooling,
    input,
    from,
    plain_layer(pooling, before, shape, to, interval),
    to,
    interval,
  )

  prove every at in 0..to.size() {
    (filter, row, column) = to.coordinates_of(at)
    0 <= filter < layer.filters
      and plain_output(pooling, before, shape, to.coordinates_of(at), interval)
        == layer.plain_output(with_pooling, input, from, filter, row, column, interval)
  } by {
    to.has_index(at)
    coordinates = to.coordinates_of(at)
    (filter, top, left) = (coordinates.0, 2 * coordinates.1, 2 * coordinates.2)
    halving_takes_the_largest(before, shape, filter, coordinates.1, coordinates.2)
    reads_one_total(layer, finish, input, from, before, shape, filter, top, left, interval)
    reads_one_total(layer, finish, input, from, before, shape, filter, top, left + 1, interval)
    reads_one_total(layer, finish, input, from, before, shape, filter, top + 1, left, interval)
    reads_one_total(layer, finish, input, from, before, shape, filter, top + 1, left + 1, interval)
    pooling_can_come_first(
      with_pooling,
      layer.plain_totals(with_pooling, input, from, filter, coordinates.1, coordinates.2, interval),
      layer.biases[filter].to_f32(),
    )
  }
}

// A total with its bias, after any ReLU.
spec fn floored(finish: Finish, total: F32, bias: F32) -> F32 {
  if finish.has_relu { max(total + bias, 0.0) } else { total + bias }
}

proof fn is_one_total(
  layer: Convolution,
  finish: Finish,
  input: [F16],
  from: Shape,
  filter: Int,
  row: Int,
  column: Int,
  interval: Interval,
) {
  require not finish.has_pooling, from.channels == layer.channels, 0 <= filter < layer.filters

  (total, bias) =
    (layer.plain_total(input, from, filter, row, column, interval), layer.biases[filter].to_f32())

  claim layer.plain_output(finish, input, from, filter, row, column, interval)
    == F16.from_f32(floored(finish, total, bias))
}

proof fn reads_one_total(
  layer: Convolution,
  finish: Finish,
  input: [F16],
  from: Shape,
  output: [F16],
  to: Shape,
  filter: Int,
  row: Int,
  column: Int,
  interval: Interval,
) {
  require not finish.has_pooling, is_finished(layer, finish, input, from, output, to, interval)
  require 0 <= filter < layer.filters, 0 <= row < to.height, 0 <= column < to.width

  total = layer.plain_total(input, from, filter, row, column, interval)

  claim identical(
    padded_value(output, to, filter, row, column),
    rounded(floored(finish, total, layer.biases[filter].to_f32())),
  )

  to.has_coordinates(filter, row, column)
  is_one_total(layer, finish, input, from, filter, row, column, interval)
}

proof fn rounding_can_come_last(x: F32, y: F32) {
  require arithmetic_holds()

  claim identical(max(rounded(x), rounded(y)), rounded(max(x, y)))
  claim F16.from_f32(rounded(x)) == F16.from_f32(x)

  prove rounding_keeps_order(x, y) and rounding_keeps_order(x, x)
}

proof fn relu_can_come_first(finish: Finish, totals: [F32; 4], bias: F32) {
  require arithmetic_holds()

  claim F16.from_f32(max(finish.output(totals, bias).to_f32(), 0.0))
    == Finish { ..finish, has_relu: true }.output(totals, bias)

  largest = max(max(totals[0] + bias, totals[1] + bias), max(totals[2] + bias, totals[3] + bias))
  before = max(largest, if finish.has_relu { 0.0 } else { -F32.infinity() })
  rounding_can_come_last(before, 0.0)
}

proof fn pooling_can_come_first(finish: Finish, totals: [F32; 4], bias: F32) {
  (a, b) = (floored(finish, totals[0], bias), floored(finish, totals[2], bias))
  (c, d) = (floored(finish, totals[1], bias), floored(finish, totals[3], bias))

  require arithmetic_holds()

  claim F16.from_f32(max(max(max(rounded(a), rounded(b)), rounded(c)), rounded(d)))
    == finish.output(totals, bias)

  unfold finish.output(totals, bias)
  rounding_can_come_last(a, b)
  rounding_can_come_last(max(a, b), c)
  rounding_can_come_last(max(max(a, b), c), d)
  rounding_can_come_last(max(max(max(a, b), c), d), 0.0)
  max_takes_any_order(totals[0] + bias, totals[2] + bias, totals[1] + bias, totals[3] + bias)
}

proof fn max_takes_any_order(a: F32, b: F32, c: F32, d: F32) {
  largest = max(max(a, c), max(b, d))

  claim identical(max(max(max(a, b), c), d), max(largest, -F32.infinity()))
  claim identical(
    max(max(max(max(a, 0.0), max(b, 0.0)), max(c, 0.0)), max(d, 0.0)),
    max(largest, 0.0),
  )
}

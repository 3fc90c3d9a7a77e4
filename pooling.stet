import half { F16 }
import ./plain { padded_value }
import ./shapes { Axis, Extent, Shape, Window }

// Max pooling ignores the padding, and average pooling counts it as zeros. Either gives a NaN if
// there's one in its window.
pub type Pooling = max | average

// What an output is. Its window is read row by row, leaving out the padding.
pub spec fn Pooling.plain_output(
  self,
  window: Window,
  input: [F16],
  shape: Shape,
  channel: Int,
  row: Int,
  column: Int,
) -> F16 {
  opaque

  (top, left) = (window.down.corner(row), window.across.corner(column))
  rows = Span {
    start: top.clamp(0, shape.height),
    end: (top + window.down.kernel).clamp(0, shape.height),
  }

  columns = Span {
    start: left.clamp(0, shape.width),
    end: (left + window.across.kernel).clamp(0, shape.width),
  }

  result = @of_rows(input, shape, channel, rows.start, rows.end, columns)
  F16.from_f32(if self is :average { result / F32(window.area()) } else { result })
}

// The largest value, or the sum, in these columns of the rows from `top` up to `end`.
spec fn Pooling.of_rows(
  self,
  input: [F16],
  shape: Shape,
  channel: Int,
  top: Int,
  end: Int,
  columns: Span,
) -> F32 {
  decreases max(0, end - top)

  if end <= top {
    return if self is :max { -F32.infinity() } else { 0.0 }
  }

  above = @of_rows(input, shape, channel, top, end - 1, columns)
  @with_row(above, input, shape, channel, end - 1, columns.start, columns.end)
}

spec fn Pooling.with_row(
  self,
  above: F32,
  input: [F16],
  shape: Shape,
  channel: Int,
  row: Int,
  left: Int,
  end: Int,
) -> F32 {
  decreases max(0, end - left)

  if end <= left { return above }
  so_far = @with_row(above, input, shape, channel, row, left, end - 1)
  value = padded_value(input, shape, channel, row, end - 1)
  if self is :max { max(so_far, value) } else { so_far + value }
}

// The pooling that a convolution's stage can take in.
pub proof fn halving_takes_the_largest(
  input: [F16],
  shape: Shape,
  channel: Int,
  row: Int,
  column: Int,
) {
  (top, left) = (2 * row, 2 * column)

  require row >= 0, column >= 0, top + 2 <= shape.height, left + 2 <= shape.width

  claim Pooling.max.plain_output(Window.square(2, stride: 2), input, shape, channel, row, column)
    == F16.from_f32(
      max(
        max(
          max(
            padded_value(input, shape, channel, top, left),
            padded_value(input, shape, channel, top, left + 1),
          ),
          padded_value(input, shape, channel, top + 1, left),
        ),
        padded_value(input, shape, channel, top + 1, left + 1),
      )
    )

  columns = Span { start: left, end: left + 2 }
  unfold Pooling.max.of_rows(input, shape, channel, top, top + 2, columns) 3
  above = Pooling.max.with_row(-F32.infinity(), input, shape, channel, top, left, left + 2)
  unfold Pooling.max.with_row(-F32.infinity(), input, shape, channel, top, left, left + 2) 3
  unfold Pooling.max.with_row(above, input, shape, channel, top + 1, left, left + 2) 3
}

// Whether the output has its first `count` values.
pub spec fn Pooling.has_outputs(
  self,
  window: Window,
  input: [F16],
  from: Shape,
  output: [F16],
  to: Shape,
  count: Int,
) -> Bool {
  count <= output.size and every at in 0..count {
    (channel, row, column) = to.coordinates_of(at)
    output[at] == @plain_output(window, input, from, channel, row, column)
  }
}

pub simd fn pool(
  pooling: Pooling,
  window: Window,
  input: [F16],
  input_shape: Shape,
  edit output: [F16],
  output_shape: Shape,
) {
  require input.size == input_shape.size(), output.size == output_shape.size()
  require input_shape.channels == output_shape.channels

  claim never panics
  claim pooling.has_outputs(window, input, input_shape, output, output_shape, output.size)

  (pixels, width) = (output_shape.pixels(), output_shape.width)
  for channel in 0..output_shape.channels {
    for y in 0..output_shape.height {
      for x in 0..width {
        invariant pooling.has_outputs(
          window,
          input,
          input_shape,
          output,
          output_shape,
          channel * pixels + y * width + x,
        )

        proof output_shape.has_coordinates(channel, y, x)
        output[channel * pixels + y * width + x] =
          pooled(pooling, window, input, input_shape, channel, u16(y), u16(x))
      }
    }
  }
}

inline fn pooled(
  pooling: Pooling,
  window: Window,
  input: [F16],
  shape: Shape,
  channel: Size,
  y: u16,
  x: u16,
) -> F16 {
  proved require input.size == shape.size(), channel < shape.channels

  claim result == pooling.plain_output(window, input, shape, channel, y, x)

  plane = input[channel * shape.pixels()..][..shape.pixels()]
  (rows, columns) = (covered(window.down, y, shape.height), covered(window.across, x, shape.width))
  var found: F32 = if pooling is :max { -F32.infinity() } else { 0.0 }
  for row in rows.start..rows.end {
    invariant identical(found, pooling.of_rows(input, shape, channel, rows.start, row, columns))

    spec above = found
    for column in columns.start..columns.end {
      invariant identical(
        found,
        pooling.with_row(above, input, shape, channel, row, columns.start, column),
      )

      value = plane[row * shape.width + column].to_f32()
      found = if pooling is :max { max(found, value) } else { found + value }
    }
  }

  F16.from_f32(if pooling is :average { found / F32(window.area()) } else { found })
}

data Span { start: Size, end: Size }

// The part of a line that the window covers in the given place, without the padding.
inline fn covered(axis: Axis, place: u16, extent: Extent) -> Span {
  start = axis.start(place)
  Span { start: start.clamp(0, extent), end: (start + axis.kernel).clamp(0, extent) }
}

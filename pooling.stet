import half { F16 }
import ./shapes { Axis, Extent, Shape, Window }

// Max pooling ignores the padding, and average pooling counts it as zeros. Either gives a NaN if
// there's one in its window.
pub type Pooling = max | average

pub simd fn pool(
  pooling: Pooling,
  window: Window,
  input: [F16],
  input_shape: Shape,
  edit output: [F16],
  output_shape: Shape,
) {
  require input.size == input_shape.size(), output.size == output_shape.size()
  require input_shape.channels == output_shape.channels

  claim never panics

  for channel in 0..output_shape.channels {
    plane = input[channel * input_shape.pixels()..][..input_shape.pixels()]
    edit pooled = output[channel * output_shape.pixels()..][..output_shape.pixels()]
    for y in 0..output_shape.height {
      rows = covered(window.down, u16(y), input_shape.height)
      for x in 0..output_shape.width {
        columns = covered(window.across, u16(x), input_shape.width)
        var result: F32 = if pooling is :max { -F32.infinity() } else { 0.0 }
        for row in rows.start..rows.end {
          for column in columns.start..columns.end {
            value = plane[row * input_shape.width + column].to_f32()
            result = if pooling is :max { max(result, value) } else { result + value }
          }
        }

        if pooling is :average { result /= F32(window.area()) }
        pooled[y * output_shape.width + x] = F16.from_f32(result)
      }
    }
  }
}

data Span { start: Size, end: Size }

// The part of a line that the window covers in the given place, without the padding.
inline fn covered(axis: Axis, place: u16, extent: Extent) -> Span {
  start = axis.start(place)
  Span { start: start.clamp(0, extent), end: (start + axis.kernel).clamp(0, extent) }
}

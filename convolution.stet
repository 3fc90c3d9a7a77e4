import half { F16 }
import ./columns { Corner, patch_size, unroll }
import ./multiply { Interval, lanes, multiply }
import ./shapes { Extent, Shape, Window }

// Each filter makes one channel of the output. The weights are in PyTorch's order: by filter, then
// channel, then row, then column.
pub data Convolution {
  channels: Extent,
  filters: Extent,
  window: Window,
  weights: List<F16>,
  biases: List<F16>,
} where weights.size == filters * channels * window.area() and biases.size == filters

// The number of values that `apply` needs for its columns.
internal fn Convolution.columns_size(self) -> Size { @channels * @window.area() * lanes }

// Each lane is a pixel of the output, since a small network has many more of those than filters.
internal fn Convolution.apply(
  self,
  input: [F16],
  input_shape: Shape,
  edit output: [F16],
  output_shape: Shape,
  edit columns: [F16],
  interval: Interval,
) {
  require input_shape.channels == @channels, input.size == input_shape.size()
  require output_shape.channels == @filters, output.size == output_shape.size()
  require columns.size == @columns_size()

  claim never panics

  pixels = output_shape.pixels()
  filter_size = patch_size(input_shape, @window)
  for first in 0..pixels by lanes {
    count = min(lanes, pixels - first)
    unroll(input, input_shape, @window, corners(@window, output_shape, first, count), edit columns)
    for filter, bias in @biases {
      totals = multiply(@weights[filter * filter_size..][..filter_size], columns, lanes, interval)
      store_totals(totals, bias, edit output[filter * pixels + first..][..count])
    }
  }
}

// The corners of the patches for `count` pixels of the output, from `first` on. Any lanes that are
// left over get a patch too, whose result isn't used.
fn corners(window: Window, output: Shape, first: Size, count: Size) -> [Corner; lanes] {
  require count <= lanes, first + count <= output.pixels()

  claim every lane in 0..count {
    result[lane].top == (first + lane) / output.width * window.down.stride - window.down.padding
      and result[lane].left
        == (first + lane) % output.width * window.across.stride - window.across.padding
  }

  var found = [Corner { top: 0, left: 0 }; lanes]
  for lane in 0..count {
    (y, x) = ((first + lane) / output.width, (first + lane) % output.width)
    found[lane] = Corner { top: window.down.start(u16(y)), left: window.across.start(u16(x)) }
  }

  found
}

simd fn store_totals(totals: [F32; lanes], bias: F16, edit output: [F16]) {
  require output.size <= lanes

  for lane in 0..output.size { output[lane] = F16.from_f32(totals[lane] + bias.to_f32()) }
}

// Unrolls an image's patches into columns (im2col), so that a convolution becomes a matrix product.
// Only `lanes` patches are unrolled at a time, so the matrix doesn't grow with the image.
import half { F16 }
import ./multiply { lanes }
import ./shapes { Shape, Window }

// Where a patch's top left corner is in the image. It's negative in the padding.
pub data Corner { top: Int, left: Int } where top.abs() < 1 << 32 and left.abs() < 1 << 32

// The number of values in a patch, which covers every channel.
pub fn patch_size(shape: Shape, window: Window) -> Size { shape.channels * window.area() }

// Writes the patch at each corner to a column of `columns`, whose rows have `lanes` values. A patch
// is stored channel by channel and row by row, as a filter's weights are.
pub fn unroll(
  image: [F16],
  shape: Shape,
  window: Window,
  corners: [Corner; lanes],
  edit columns: [F16],
) {
  require image.size == shape.size(), columns.size == patch_size(shape, window) * lanes

  claim never panics
  claim every row in 0..patch_size(shape, window) {
    every lane in 0..lanes {
      columns[row * lanes + lane] == padded_value(
        image,
        shape,
        row / window.area(),
        corners[lane].top + row % window.area() / window.across.kernel,
        corners[lane].left + row % window.across.kernel,
      )
    }
  }

  for row in 0..patch_size(shape, window) {
    channel = row / window.area()
    (down, across) = (row % window.area() / window.across.kernel, row % window.across.kernel)
    plane = image[channel * shape.pixels()..][..shape.pixels()]
    for lane, corner in corners {
      (y, x) = (corner.top + down, corner.left + across)
      is_inside = 0 <= y < shape.height and 0 <= x < shape.width
      columns[row * lanes + lane] = if is_inside {
        plane[y * shape.width + x]
      } else {
        F16.from_bits(0)
      }
    }
  }
}

// A value of the image, which is surrounded by zeros.
spec fn padded_value(image: [F16], shape: Shape, channel: Int, y: Int, x: Int) -> F16 {
  require image.size == shape.size(), 0 <= channel < shape.channels

  if y < 0 or y >= shape.height or x < 0 or x >= shape.width { return F16.from_bits(0) }
  image[(channel * shape.height + y) * shape.width + x]
}

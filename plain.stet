// What the layers work out, in the plainest terms. Claims use these, and no run does.
import half { F16 }
import ./shapes { Shape, Window }

// A value of an image that's surrounded by zeros.
pub spec fn padded_value(image: [F16], shape: Shape, channel: Int, y: Int, x: Int) -> F32 {
  if y < 0 or y >= shape.height or x < 0 or x >= shape.width { return 0.0 }
  value = image.get((channel * shape.height + y) * shape.width + x) else return 0.0
  value.to_f32()
}

// Value number `at` of the patch whose corner is at `top` and `left`. `window_order` has their
// order.
pub spec fn window_value(
  image: [F16],
  shape: Shape,
  window: Window,
  top: Int,
  left: Int,
  at: Int,
) -> F32 {
  opaque

  (line, x) = (at / window.across.kernel, at % window.across.kernel)
  padded_value(image, shape, line / window.down.kernel, top + line % window.down.kernel, left + x)
}

// A patch goes channel by channel, and row by row.
pub proof fn window_order(
  image: [F16],
  shape: Shape,
  window: Window,
  top: Int,
  left: Int,
  channel: Int,
  y: Int,
  x: Int,
) {
  at = (channel * window.down.kernel + y) * window.across.kernel + x

  require channel >= 0, 0 <= y < window.down.kernel, 0 <= x < window.across.kernel

  claim identical(
    window_value(image, shape, window, top, left, at),
    padded_value(image, shape, channel, top + y, left + x),
  )

  prove at / window.across.kernel == channel * window.down.kernel + y
    and at % window.across.kernel == x
  unfold window_value(image, shape, window, top, left, at)
}

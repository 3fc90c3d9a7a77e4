// A slow model of the half path, written from SPEC.md. It has no pairs, columns or shape formula,
// and takes only types from the package.
import half { F16 }
import ./convolution { Convolution }
import ./layers { Layer }
import ./shapes { Shape, Window }

pub data Image { shape: Shape, values: List<F16> }

// A dot product as SPEC.md describes it, with no pairs. An F64 holds the product of two halves
// exactly, and only rounds the sum where one term is too small to change the nearest half. It's a
// NaN if any half-precision sum isn't finite.
pub fn model_dot(a: [F16], b: [F16], interval: Int) -> F32 {
  var total = F32(0)
  for start in 0..a.size by interval {
    var partial = F16.from_f32(0.0)
    for i in start..min(start + interval, a.size) {
      partial = F16.from_f64(F64(a[i].to_f32()) * F64(b[i].to_f32()) + F64(partial.to_f32()))
      if not partial.to_f32().is_finite() { return F32.nan() }
    }

    total += partial.to_f32()
  }

  total
}

// Slides a window over one channel. Returns its rows of patches, with none for the padding.
fn patches(image: Image, channel: Int, window: Window) -> List<List<List<F16?>>> {
  (height, width) = (image.shape.height, image.shape.width)
  (down, across) = (window.down, window.across)
  var rows = List<List<List<F16?>>>()
  for top in -down.padding..=height + down.padding - down.kernel by down.stride {
    var row = List<List<F16?>>()
    for left in -across.padding..=width + across.padding - across.kernel by across.stride {
      var patch = List<F16?>()
      for y in top..top + down.kernel {
        for x in left..left + across.kernel {
          is_inside = 0 <= y < height and 0 <= x < width
          patch.push(
            if is_inside { image.values[(channel * height + y) * width + x] } else { none }
          )
        }
      }

      row.push(patch)
    }

    rows.push(row)
  }

  rows
}

pub fn model_convolution(layer: Convolution, image: Image, interval: Int) -> Image {
  by_channel = List.filled_by(layer.channels, channel => patches(image, channel, layer.window))
  (height, width) = (by_channel[0].size, by_channel[0][0].size)
  var values = List<F16>()
  for filter, weights in layer.weights.chunks(layer.weights.size / layer.filters).list() {
    for y in 0..height {
      for x in 0..width {
        patch = by_channel.flat_map(rows => rows[y][x].map(value => value else F16.from_bits(0)))
        total = model_dot(weights, patch, interval) + layer.biases[filter].to_f32()
        values.push(F16.from_f32(total))
      }
    }
  }

  Image { shape: Shape { channels: layer.filters, height, width }, values }
}

pub fn model_dense(weights: [F16], biases: [F16], image: Image, interval: Int) -> Image {
  rows = weights.chunks(image.values.size).list()
  values = List.filled_by(biases.size, output => {
    F16.from_f32(model_dot(rows[output], image.values, interval) + biases[output].to_f32())
  })

  Image { shape: Shape { channels: biases.size, height: 1, width: 1 }, values }
}

pub fn model_pool(is_max: Bool, window: Window, image: Image) -> Image {
  by_channel = List.filled_by(image.shape.channels, channel => patches(image, channel, window))
  var values = List<F16>()
  for patch in by_channel.flat_map(rows => rows.flat_map(row => row)) {
    var largest = -F32.infinity(), sum = F32(0)
    for value in patch.filter_map(value => value) {
      largest = max(largest, value.to_f32())
      sum += value.to_f32()
    }

    values.push(F16.from_f32(if is_max { largest } else { sum / F32(patch.size) }))
  }

  (height, width) = (by_channel[0].size, by_channel[0][0].size)
  Image { shape: Shape { channels: image.shape.channels, height, width }, values }
}

pub fn model_layer(layer: Layer, image: Image, interval: Int) -> Image {
  match layer {
    :convolution(filters) => model_convolution(filters, image, interval)
    :relu => {
      values = image.values.map(value => {
        F16.from_f32(if value.to_f32() <= 0.0 { 0.0 } else { value.to_f32() })
      })

      Image { ..image, values }
    }
    :pool(pooling, window) => model_pool(pooling is :max, window, image)
    :dense(dense) => {
      weights = List.filled_by(dense.outputs * dense.inputs, i => {
        dense.weight(i / dense.inputs, i % dense.inputs)
      })

      model_dense(weights, dense.biases, image, interval)
    }
  }
}

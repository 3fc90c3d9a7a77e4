import half { F16 }
import random
import ./byte_helpers { model_values, narrow_scaling, photo_scaling, random_bytes, random_scaling }
import ./convolution { Convolution }
import ./helpers {
  Values, channel_mix, even_dense, halves, overflowing_weights, random_image, random_network,
  random_shape, rectified_sum, shape_of, singles,
}
import ./layers { Layer }
import ./model { Image, model_layer }
import ./plain_reference { plain_reference }
import ./pooling { Pooling }
import ./run_helpers { scores_of }
import ./shapes { Axis, Extent, Window, max_extent }

// Layer 1 copies the image to its first channel, and adds 1 to it in the second. That's lost from
// 2048 up, where halves are 2 apart. The last layer averages everything.
fn lossy_network() -> Network {
  (weights, biases) = (halves([1.0, 1.0]), halves([0.0, 1.0]))
  add_one = Convolution { channels: 1, filters: 2, window: Window.square(1), weights, biases }
  layers: List<Layer> = [:relu, :convolution(add_one), even_dense(12, 1, 0.0625)]
  Network.new(shape_of(1, 2, 3), layers)
}

fn lossy_report(tolerance: Tolerance) -> Report {
  check(lossy_network(), halves([0.0, 0.0, 0.0, 0.0, 0.0, 2048.0]), tolerance, 1)
}

test "the layer and the position that lose accuracy are reported" {
  expect "{lossy_report(Tolerance { absolute: 0.99 })}" == """
    layer 0 (1x2x3): off by 0.000000 at channel 0, row 0, column 0
    layer 1 (2x2x3): off by 1.000000 at channel 1, row 1, column 2
    layer 2 (1x1x1): off by 0.125000 at channel 0, row 0, column 0
    layer 1 is outside the tolerance: 2048 against 2049 at channel 1, row 1, column 2
    """
}

test "a layer that loses its whole output to underflow isn't shown as exact" {
  layers = [even_dense(1, 1, 0.0001), even_dense(1, 1, 60_000.0)]
  report =
    check(Network.new(shape_of(1, 1, 1), layers), halves([0.0002]), Tolerance { absolute: 0.001 })
  expect "{report}" == """
    layer 0 (1x1x1): off by 2.0006638e-8 at channel 0, row 0, column 0
    layer 1 (1x1x1): off by 0.001200 at channel 0, row 0, column 0
    layer 1 is outside the tolerance: 0 against 0.0012003983 at channel 0, row 0, column 0
    """
}

// So only a layer that's exact is shown as off by 0.
test "a difference of any size is shown to within half of itself" (half_bits: u16, seed: u64) {
  var rng = random.new(seed)
  half = F16.from_bits(half_bits)
  for exponent in 0..255 {
    single = half.to_f32() + F32.from_bits(u32((exponent << 23) + rng.below(1 << 23)))
    layer = compare([half], [single], shape_of(1, 1, 1), Tolerance {})
    text = "{Report { layers: [layer], verdict: :passed([half]) }}"
    number = text.cut_text("off by ").1?.cut(' ').0 else panic("the line has a difference")
    difference = (F64(single) - F64(half.to_f32())).abs()
    if difference.is_finite() {
      expect number.to_float() is some(shown) and (shown - difference).abs() <= difference / 2.0
    } else {
      expect number == "Infinity"
    }
  }
}

test "a difference of exactly the tolerance passes" {
  expect lossy_report(Tolerance { absolute: 1.0 }).verdict == :passed(halves([256.25]))
}

test "the relative tolerance is added to the absolute one" {
  expect lossy_report(Tolerance { absolute: 0.5, relative: 0.00025 }).verdict is :passed(_)
  expect lossy_report(Tolerance { absolute: 0.5, relative: 0.00024 }).verdict is :failed(1, _)
}

test "the first of several failing layers is named" {
  report = lossy_report(Tolerance {})
  expect report.verdict is :failed(1, _) and report.layers[2].first_outside is not none
}

test "a small output can fail where the largest difference passes" {
  report =
    compare(halves([1000.0, 1.0]), [1001.0, 1.5], shape_of(2, 1, 1), Tolerance { relative: 0.01 })
  expect report.largest.position.channel == 0 and report.first_outside?.position.channel == 1
}

test "no tolerance lets an overflow or a NaN pass" {
  network = Network.new(shape_of(1, 1, 2), [even_dense(2, 1)])
  image = halves([60_000.0, each(60_000.0, F32.infinity(), F32.nan())])
  report = check(network, image, Tolerance { absolute: F64.max_value(), relative: 1.0 })
  expect report.verdict is :failed(0, _) and report.layers[0].largest.difference() == F64.infinity()
}

test "a sum that overflowed is reported as a NaN" {
  network = rectified_sum(overflowing_weights)
  report = check(network, halves([200.0; 4]), Tolerance { relative: 0.01 })
  expect "{report}".ends_with(
    "layer 0 is outside the tolerance: NaN against 20000 at channel 0, row 0, column 0"
  )
}

test "the check shows what a long interval costs" {
  network = Network.new(shape_of(1, 50, 60), [even_dense(3000, 1)])
  image = halves(List.filled(3000, F32(1)))
  expect check(network, image, Tolerance {}).verdict is :passed(_)
  expect check(network, image, Tolerance {}, 3000).layers[0].largest.difference() == 952.0
}

test "a check doesn't spend minutes on a pooling window's padding" {
  layer: Layer = :pool(:max, Window.square(65_535, padding: 33_000))
  network =
    Network.new(shape_of(1, 2, 2), [layer, :pool(:max, Window.square(468)), even_dense(1, 1)])
  image = halves(List.filled(4, F32(1)))
  expect check(network, image, Tolerance {}).verdict == :passed(halves([1.0]))
}

// An axis of any size that the format allows, which fits in a few places on a short line.
fn wide_axis(edit rng: random.Rng, extent: Extent) -> Axis {
  kernel = 1 + rng.below(max_extent)
  least = max(0, kernel - extent).ceil_div(2)
  padding = least + rng.below(kernel - least)
  Axis { kernel, padding, stride: 1 + kernel / 2 }
}

test "a check of a small image ends, and passes the pooling, however large the window" (
  pooling: Pooling,
  seed: u64,
) {
  var rng = random.new(seed)
  shape = random_shape(edit rng)
  window = Window {
    down: wide_axis(edit rng, shape.height),
    across: wide_axis(edit rng, shape.width),
  }

  layer: Layer = :pool(pooling, window)
  network = Network.new(shape, [layer, even_dense(layer.output_shape(shape).size(), 1)])
  report =
    check(network, random_image(edit rng, network), Tolerance { absolute: 3e-8, relative: 0.0005 })
  expect report.layers[0].first_outside is none
}

test "a check that passes gives the scores of a plain run" (seed: u64) {
  var rng = random.new(seed)
  network = random_network(edit rng)
  (image, interval) = (random_image(edit rng, network), 1 + rng.below(20))
  scores = scores_of(network, image, interval)
  tolerance = Tolerance { absolute: 0.25, relative: 0.01 }
  expect check(network, image, tolerance, interval).verdict == :passed(scores)
}

test "each layer's report names the first output where the slow models differ" (
  kind: Values,
  seed: u64,
) {
  var rng = random.new(seed)
  network = random_network(edit rng, kind)
  (image, interval) = (random_image(edit rng, network, kind), 1 + rng.below(20))
  report = check(network, image, Tolerance {}, interval)
  var half = Image { shape: network.input_shape(), values: image }, single = singles(image)
  for index, layer in network.layers {
    single = plain_reference(layer, single, half.shape, network.shapes[index + 1])
    half = model_layer(layer, half, interval)
    outside = List.filled_by(single.size, at => at).first_where(at => {
      not single[at].is_finite() or half.values[at].to_f32() != single[at]
    })

    found = report.layers[index].first_outside
    expect found?.position == outside.map(at => half.shape.position(at))
    expect found?.half.bits() == outside.map(at => half.values[at].to_f32().bits())
    expect found?.single.bits() == outside.map(at => single[at].bits())
  }
}

expect check(lossy_network(), [], Tolerance {}) fails :wrong_image_size(6)

test "a check of bytes starts both paths from their halves" {
  network = Network.new(shape_of(2, 1, 2), [channel_mix(2, [1.0, -2.0]), :relu, even_dense(2, 1)])
  scaling = Scaling.new([0.5, 0.0], [0.5, 1.0])
  report = check_bytes(network, [255, 0, 255, 51], scaling, Tolerance {})
  expect report.layers[..2].all(layer => layer.largest.difference() == 0.0)
  expect report.verdict is :failed(2, Output { half, single, .. })
    and (half, single) == (1.599609375, 1.60009765625)
  expect report == check(network, halves([1.0, 1.0, 0.0, 0.199951171875]), Tolerance {})
}

test "bytes get the report that their values get" (seed: u64) {
  var rng = random.new(seed)
  (network, interval) = (random_network(edit rng), 1 + rng.below(20))
  (shape, tolerance) = (network.input_shape(), Tolerance { absolute: rng.float() / 100.0 })
  (bytes, scaling) = (random_bytes(edit rng, shape), random_scaling(edit rng, shape))
  expect check_bytes(network, bytes, scaling, tolerance, interval)
    == check(network, halves(model_values(bytes, scaling, shape)), tolerance, interval)
}

test "a check refuses a scaling of other channels, and then the wrong number of bytes" {
  network = Network.new(shape_of(3, 1, 2), [even_dense(6, 1)])
  bytes = List.filled(each(0..8), u8(1))
  for scaling in [narrow_scaling(), Scaling.new([], [])] {
    expect check_bytes(network, bytes, scaling, Tolerance {}) fails :wrong_channel_count(3)
  }

  if bytes.size != 6 {
    expect check_bytes(network, bytes, photo_scaling(), Tolerance {}) fails :wrong_byte_count(6)
  }
}

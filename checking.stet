// Runs a network in half and in single precision side by side, and compares every layer's outputs.
import half { F16 }
import ./arithmetic { arithmetic_holds }
import ./half_path { HalfPath }
import ./inference { BufferError, default_interval }
import ./multiply { Interval }
import ./network { Network }
import ./plain { halves_of, singles_of }
import ./reference
import ./scaling { ByteImageError, Scaling }
import ./shapes { Position, Shape }

// An output may differ from its reference by `absolute + relative * |reference|`.
pub data Tolerance { absolute: F64 = 0.0, relative: F64 = 0.0 }
  where absolute >= 0.0 and absolute.is_finite() and relative >= 0.0 and relative.is_finite()

// One output of a layer, from both paths.
pub data Output { position: Position, half: F32, single: F32 }

// How far apart the paths are. It's infinite if either has an infinity or a NaN.
pub fn Output.difference(self) -> F64 {
  claim if @half.is_finite() and @single.is_finite() {
    result == (F64(@half) - F64(@single)).abs()
  } else {
    result == F64.infinity()
  }

  distance(@half, @single)
}

Output is Shown {
  fn text(self) -> Text { "{@half} against {@single} at {@position}" }
}

// The output with the largest difference, and the first that's outside the tolerance. With a
// relative tolerance, the largest may pass where a smaller one doesn't.
pub data LayerReport { shape: Shape, largest: Output, first_outside: Output? }

// A check that passes gives the scores. One that fails names the first layer that's outside the
// tolerance, counting from 0, and the first such output in it.
pub type Verdict = passed(List<F16>) | failed(Size, Output)

pub data Report { layers: List<LayerReport>, verdict: Verdict }

Report is Shown {
  fn text(self) -> Text {
    var lines = ""
    for index, layer in @layers {
      difference = difference_text(layer.largest.difference())
      lines.add("layer {index} ({layer.shape}): off by {difference} at {layer.largest.position}\n")
    }

    lines + match @verdict {
      :passed(_) => "every output is within the tolerance"
      :failed(layer, output) => "layer {layer} is outside the tolerance: {output}"
    }
  }
}

// Six places would show what's lost to underflow as 0.
internal fn difference_text(difference: F64) -> Text {
  if 0.0 < difference < 0.000001 { "{F32(difference)}" } else { difference.to_fixed(6) }
}

pub fn check(
  network: Network,
  image: [F16],
  tolerance: Tolerance,
  interval: Interval = default_interval,
) -> Report fails BufferError {
  claim succeeds == (image.size == network.input_shape().size())
  claim if succeeds { result.layers.size == network.layers.size }
  claim if succeeds {
    match result.verdict {
      :passed(_) => every layer in result.layers { layer.first_outside is none }
      :failed(at, output) => at < result.layers.size
        and identical(result.layers[at].first_outside, some(output))
        and every earlier in 0..at { result.layers[earlier].first_outside is none }
    }
  }

  // Each layer's report is of the outputs that `Workspace.run` is proved to give, and the
  // reference's.
  claim if succeeds and arithmetic_holds() {
    are_reports(result.layers, network, image, tolerance, interval)
      and if result.verdict is :passed(scores) {
        scores == network.plain_outputs(image, 0, network.layers.size, interval)
      }
  }

  inputs = network.input_shape().size()
  if image.size != inputs { fail BufferError.wrong_image_size(inputs) }
  var path = HalfPath.new(network, image), singles = image.map(value => value.to_f32())
  var layers = List<LayerReport>()
  for index in 0..network.layers.size {
    // Both paths have run the layers before this one.
    invariant path.is_on(network, interval) and path.layers_done == index
    invariant layers.size == index
      and identical(reference_outputs(network, image, index), some(singles))
    invariant if arithmetic_holds() {
      path.outputs == network.plain_outputs(image, 0, index, interval)
        and are_reports(layers, network, image, tolerance, interval)
    }

    proof network.goes_on_from(image, 0, index, index + 1, interval)
    path.advance(network, interval)
    singles = reference_step(network, index, singles) else panic("a layer always has outputs")
    layers.push(compare(path.outputs, singles, network.shapes[index + 1], tolerance))
  }

  Report { verdict: verdict(layers, path.outputs), layers }
}

pub fn check_bytes(
  network: Network,
  bytes: [u8],
  scaling: Scaling,
  tolerance: Tolerance,
  interval: Interval = default_interval,
) -> Report fails ByteImageError {
  claim succeeds == scaling.suits(bytes, network.input_shape())
  claim if succeeds {
    values = halves_of(scaling.plain_values(bytes, network.input_shape()))
    identical(result, check(network, values, tolerance, interval))
  }

  shape = network.input_shape()
  scaling.admit(bytes, shape)
  var image = List.filled(shape.size(), F16.from_bits(0))
  scaling.write(bytes, shape, edit image, F16.from_f32)
  check(network, image, tolerance, interval) catch _ { panic("the image has the network's size") }
}

// The result is optional so that `reference_outputs` can call this, as a proof can't suppose that
// code which allocates will return.
fn reference_step(network: Network, index: Size, take input: List<F32>) -> List<F32>? {
  require index < network.layers.size, input.size == network.shapes[index].size()

  reference.apply(network.layers[index], input, network.shapes[index], network.shapes[index + 1])
}

fn verdict(layers: [LayerReport], scores: [F16]) -> Verdict {
  for index, layer in layers {
    if layer.first_outside is some(output) { return :failed(index, output) }
  }

  :passed(copy scores)
}

internal fn compare(
  halves: [F16],
  singles: [F32],
  shape: Shape,
  tolerance: Tolerance,
) -> LayerReport {
  require halves.size == shape.size(), singles.size == shape.size()

  claim is_report_of(result, halves, singles, shape, tolerance)

  first_outside = first_outside_at(halves, singles, tolerance)
  LayerReport {
    shape,
    largest: output_at(largest_at(halves, singles), halves, singles, shape),
    first_outside: first_outside.map(index => output_at(index, halves, singles, shape)),
  }
}

simd fn first_outside_at(halves: [F16], singles: [F32], tolerance: Tolerance) -> Size? {
  require singles.size == halves.size

  claim every i in 0..(result else halves.size) {
    i < halves.size and is_within(halves[i].to_f32(), singles[i], tolerance)
  }

  claim if result is some(at) {
    at < halves.size and not is_within(halves[at].to_f32(), singles[at], tolerance)
  }

  for index, value in halves {
    if not tolerance.allows(value.to_f32(), singles[index]) { return index }
  }

  none
}

simd fn largest_at(halves: [F16], singles: [F32]) -> Size {
  require singles.size == halves.size, halves.size > 0

  claim result < halves.size
  claim every i in 0..halves.size {
    distance(halves[i].to_f32(), singles[i]) <= distance(halves[result].to_f32(), singles[result])
  }

  var found: Size = 0, largest = distance(halves[0].to_f32(), singles[0])
  for index, value in halves {
    invariant identical(largest, distance(halves[found].to_f32(), singles[found]))
      and largest >= 0.0
    invariant every i in 0..index { distance(halves[i].to_f32(), singles[i]) <= largest }

    difference = distance(value.to_f32(), singles[index])
    if difference > largest { (found, largest) = (index, difference) }
  }

  found
}

fn output_at(index: Size, halves: [F16], singles: [F32], shape: Shape) -> Output {
  Output { position: shape.position(index), half: halves[index].to_f32(), single: singles[index] }
}

fn distance(half: F32, single: F32) -> F64 {
  claim result >= 0.0
  claim result.is_finite() == (half.is_finite() and single.is_finite())

  if half.is_finite() and single.is_finite() {
    (F64(half) - F64(single)).abs()
  } else {
    F64.infinity()
  }
}

fn Tolerance.allows(self, half: F32, single: F32) -> Bool {
  claim result == is_within(half, single, self)

  if not half.is_finite() or not single.is_finite() { return false }
  distance(half, single) <= @absolute + @relative * F64(single).abs()
}

spec fn is_within(half: F32, single: F32, tolerance: Tolerance) -> Bool {
  half.is_finite()
    and single.is_finite()
    and (F64(half) - F64(single)).abs()
      <= tolerance.absolute + tolerance.relative * F64(single).abs()
}

// Whether the report has the largest difference, and the first output that's outside the tolerance.
internal spec fn is_report_of(
  report: LayerReport,
  halves: [F16],
  singles: [F32],
  shape: Shape,
  tolerance: Tolerance,
) -> Bool {
  opaque

  end = if report.first_outside is some(output) {
    index_of(output.position, shape)
  } else {
    halves.size
  }

  report.shape == shape
    and halves.size == shape.size()
    and singles.size == shape.size()
    and is_output(report.largest, halves, singles, shape)
    and (every i in 0..halves.size {
      distance(halves[i].to_f32(), singles[i]) <= report.largest.difference()
    })
    and (if report.first_outside is some(output) {
      is_output(output, halves, singles, shape)
        and not is_within(output.half, output.single, tolerance)
    })
    and every i in 0..end { is_within(halves[i].to_f32(), singles[i], tolerance) }
}

internal spec fn are_within(halves: [F16], singles: [F32], tolerance: Tolerance) -> Bool {
  opaque

  halves.size == singles.size
    and every i, half in halves { is_within(half.to_f32(), singles[i], tolerance) }
}

internal proof fn report_decides(
  report: LayerReport,
  halves: [F16],
  singles: [F32],
  shape: Shape,
  tolerance: Tolerance,
) {
  require is_report_of(report, halves, singles, shape, tolerance)

  claim (report.first_outside is none) == are_within(halves, singles, tolerance)
}

// Whether these are the reports of the network's first layers.
spec fn are_reports(
  reports: [LayerReport],
  network: Network,
  image: [F16],
  tolerance: Tolerance,
  interval: Interval,
) -> Bool {
  image.size == network.shapes[0].size()
    and reports.size <= network.layers.size
    and every index, report in reports {
      halves = network.plain_outputs(image, 0, index + 1, interval)
      reference_outputs(network, image, index + 1) is some(singles)
        and is_report_of(report, halves, singles, network.shapes[index + 1], tolerance)
    }
}

// The reference's outputs after `count` layers. They're none only if it runs out of memory.
spec fn reference_outputs(network: Network, image: [F16], count: Int) -> List<F32>? {
  require 0 <= count <= network.layers.size

  if count == 0 { return singles_of(image) }
  input = try reference_outputs(network, image, count - 1)
  if input.size != network.shapes[count - 1].size() { return none }
  reference_step(network, count - 1, input)
}

spec fn index_of(at: Position, shape: Shape) -> Int {
  (at.channel * shape.height + at.row) * shape.width + at.column
}

// Whether `output` has what both paths gave at its position.
spec fn is_output(output: Output, halves: [F16], singles: [F32], shape: Shape) -> Bool {
  (at, index) = (output.position, index_of(output.position, shape))
  at.row < shape.height
    and at.column < shape.width
    and index < halves.size
    and index < singles.size
    and identical(output.half, halves[index].to_f32())
    and identical(output.single, singles[index])
}

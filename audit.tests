import random
import ./audit_report { ChangedWinner, ImageOutput }
import ./byte_helpers { model_values, photo_scaling, random_bytes, random_scaling }
import ./checking { Output }
import ./helpers { halves, overflowing_weights, shape_of, singles }
import ./model { Image, model_layer }
import ./plain_reference { plain_trained }
import ./run_helpers { scores_of }
import ./shapes { Position }
import ./trained_helpers {
  dense_of, on_row, normalization_of, random_singles, random_trained, sample_layers,
}

// This rounds to the half 1.
const above_one: F32 = 1.0 + 1.0 / 4096.0

fn lossy_network() -> TrainedNetwork { on_row(2, [dense_of(2, 2, [1.0, 0.0, 0.0, above_one])]) }

fn lossy_report(absolute: F64) -> AuditReport {
  var audit = Audit.new(lossy_network(), Tolerance { absolute })
  images: [[F32; 2]; 4] = [[2.0, 1.0], [1.0, 1.0], [1.0, 4.0], [1.0, 4.0]]
  for image in images { audit.add(image) }
  audit.report
}

fn score(image: Size, channel: Size, half: F32, single: F32) -> ImageOutput {
  ImageOutput {
    image,
    output: Output { position: Position { channel, row: 0, column: 0 }, half, single },
  }
}

test "outputs are compared after each layer that no normalization follows" {
  var audit = Audit.new(on_row(2, sample_layers()), Tolerance {})
  audit.add([1.0, 0.25])
  expect audit.report.verdict == :passed
  expect audit.report.layers.map(layer => layer.layer) == [1, 2, 3]
  expect audit.report.layers.all(layer => layer.largest?.output.difference() == 0.0)
}

test "a changed winner is listed, and doesn't fail the audit" {
  report = lossy_report(0.001)
  expect report.verdict == :passed and report.images == 4 and report.layers[0].images_outside == 0
  expect report.layers[0].largest == score(2, 1, 4.0, 4.0009765625)
  expect report.changed_winners == [ChangedWinner { image: 1, trained: 1, converted: 0 }]
}

test "the first image outside the tolerance is named, and all of them are counted" {
  report = lossy_report(0.0005)
  expect report.layers[0].images_outside == 2
  expect report.verdict == :failed(0, score(2, 1, 4.0, 4.0009765625))
}

test "a report's text has all that its data has" {
  expect "{lossy_report(0.0005)}" == """
    4 images
    layer 0 (2x1x1): off by 0.000977 in image 2 at channel 1, row 0, column 0; 2 images outside the tolerance
    image 1 changed its winner: 1 as trained, 0 as converted
    failed: image 2 is outside the tolerance at layer 0: 4 against 4.0009766 at channel 1, row 0, column 0
    """
  expect "{lossy_report(0.001)}".ends_with("\npassed: every output is within the tolerance")
}

test "the text shows an empty audit, a tiny difference and a missing winner" {
  var audit =
    Audit.new(on_row(1, [dense_of(1, 1, [1.0]), normalization_of()]), Tolerance { absolute: 0.1 })
  expect "{audit.report}"
    == "0 images\nlayer 1 (1x1x1): not measured\nnot passed: there are no images"

  audit.add([1e-9])
  expect "{audit.report}".starts_with("1 image\nlayer 1 (1x1x1): off by 1e-9 in image 0 at ")

  audit.add([F32.nan()])
  expect "{audit.report}".lines()[1..3] == [
    "layer 1 (1x1x1): off by Infinity in image 1 at channel 0, row 0, column 0; 1 image outside the tolerance",
    "image 1 changed its winner: none as trained, none as converted",
  ]
}

test "an audit of no images doesn't pass, and an image of the wrong size changes nothing" {
  var audit = Audit.new(lossy_network(), Tolerance {})
  before = audit.report
  expect before.images == 0 and before.verdict == :no_images and before.layers[0].largest is none
  expect audit.add([1.0, 2.0, 3.0]) fails :wrong_image_size(2)
  expect audit.add([]) fails :wrong_image_size(2)
  expect audit.report == before

  // The reference gets the image as it was given.
  audit.add([above_one, 0.0])
  first_failure = audit.report.verdict
  expect first_failure == :failed(0, score(0, 0, 1.0, 1.000244140625))
  expect audit.report.changed_winners == []

  audit.add([70_000.0, 1.0])
  expect audit.report.layers[0].largest.map(bits_of) == bits_of(score(1, 0, F32.nan(), 70_000.0))
  expect audit.report.layers[0].largest?.output.difference() == F64.infinity()
  expect audit.report.changed_winners == [ChangedWinner { image: 1, trained: 0, converted: none }]
  expect audit.report.verdict == first_failure

  // A good image doesn't undo a failure.
  audit.add([1.0, 0.0])
  expect audit.report.verdict == first_failure and audit.report.layers[0].images_outside == 2
}

test "a sum that overflowed is reported as a NaN, and leaves no winner" {
  trained = on_row(4, [dense_of(4, 1, overflowing_weights), :relu, dense_of(1, 1, [1.0])])
  var audit = Audit.new(trained, Tolerance { relative: 0.01 })
  audit.add([200.0; 4])
  expect "{audit.report}".ends_with("at layer 0: NaN against 20000 at channel 0, row 0, column 0")
  expect audit.report.changed_winners == [ChangedWinner { image: 0, trained: 0, converted: none }]
}

test "having no winner on either side counts as a change" {
  var audit = Audit.new(lossy_network(), Tolerance { absolute: F64.max_value() })
  audit.add([1.0, F32.nan()])
  expect audit.report.changed_winners
    == [ChangedWinner { image: 0, trained: none, converted: none }]
  expect audit.report.verdict is :failed(0, _)
}

expect winner([-0.0, 0.0]) == 0 and winner([1.0, 2.0, 2.0]) == 1
expect winner([1.0, F32.infinity()]) == 1 and winner([-F32.infinity()]) == 0
expect winner([F32.nan(), 1.0]) is none and winner([F32.infinity(), F32.nan()]) is none

test "a network that doesn't convert can't be audited" {
  trained = on_row(1, [dense_of(1, 1, [1.0]), normalization_of(variance: 0.0)])
  expect Audit.new(trained, Tolerance {}) fails ConversionError {
    layer: 1,
    flaw: :variance_too_low,
  }
}

test "the interval is a run's, unless one is given" {
  ones = List.filled(3000, F32(1))
  trained = on_row(3000, [dense_of(3000, 1, ones), normalization_of()])
  var usual = Audit.new(trained, Tolerance {}), long = Audit.new(trained, Tolerance {}, 3000)
  usual.add(ones)
  long.add(ones)
  expect usual.report.verdict == :passed
  expect long.report.verdict == :failed(1, score(0, 0, 2048.0, 3000.0))
}

// Every output of every compared layer, from the slow models, with the trained layer's number.
fn model_outputs(
  trained: TrainedNetwork,
  image: [F32],
  interval: Int,
) -> List<(Size, List<Output>)> {
  var left = convert(trained).network.layers.reversed(), found = List<(Size, List<Output>)>()
  var half = Image { shape: trained.input_shape(), values: halves(image) }, single = copy image
  for index, layer in trained.layers {
    single = plain_trained(layer, single, trained.shapes[index], trained.shapes[index + 1])
    if trained.layers.get(index + 1) is some(:normalization(_)) { continue }
    half = model_layer(left.pop() else panic("too few layers"), half, interval)
    outputs = List.filled_by(single.size, at => {
      Output {
        position: half.shape.position(at),
        half: half.values[at].to_f32(),
        single: single[at],
      }
    })

    found.push((index, outputs))
  }

  found
}

fn is_outside(output: Output, tolerance: Tolerance) -> Bool {
  limit = tolerance.absolute + tolerance.relative * F64(output.single).abs()
  not output.difference().is_finite() or output.difference() > limit
}

fn model_winner(scores: [F32]) -> Size? {
  scores.find_where(score => scores.all(other => score >= other))
}

// A NaN doesn't equal itself, so outputs are compared by their bits.
fn bits_of(found: ImageOutput) -> (Size, Position, u32, u32) {
  (found.image, found.output.position, found.output.half.bits(), found.output.single.bits())
}

// Some images repeat, to make ties, and some overflow a half or underflow it.
fn random_images(edit rng: random.Rng, size: Size) -> List<List<F32>> {
  var images: List<List<F32>> = [random_singles(edit rng, size)]
  scales: [F32; 6] = [1.0, 1.0, 1.0, 30.0, 1e-7, 70_000.0]
  for _ in 0..rng.below(4) {
    scale = scales[rng.below(6)]
    fresh = random_singles(edit rng, size).map(value => value * scale)
    images.push(if rng.below(3) == 0 { images[rng.below(images.size)] } else { fresh })
  }

  images
}

test "the report is what the slow models give, with all the images at once" (seed: u64) {
  var rng = random.new(seed)
  (trained, interval) = (random_trained(edit rng), 1 + rng.below(20))
  tolerance = Tolerance { absolute: rng.float() / 100.0, relative: rng.float() / 100.0 }
  images = random_images(edit rng, trained.input_shape().size())
  var audit = Audit.new(trained, tolerance, interval)
  for image in images { audit.add(image) }

  (report, model) = (audit.report, images.map(image => model_outputs(trained, image, interval)))
  expect report.images == images.size
  expect report.layers.map(layer => layer.layer) == model[0].map(layer => layer.0)
  for at, layer in report.layers {
    all = List
      .filled_by(images.size, image => {
        model[image][at].1.map(output => ImageOutput { image, output })
      })
      .flat_map(outputs => outputs)
    most = all.map(found => found.output.difference()).max()
    expect layer.shape == trained.shapes[layer.layer + 1]
    expect layer.largest.map(bits_of)
      == all.first_where(found => found.output.difference() == most).map(bits_of)
    expect layer.images_outside
      == model.count(layers => layers[at].1.any(output => is_outside(output, tolerance)))
  }

  var failures = List<(Size, ImageOutput)>(), changed = List<ChangedWinner>()
  for image, layers in model {
    for (layer, outputs) in layers {
      for output in outputs {
        if is_outside(output, tolerance) { failures.push((layer, ImageOutput { image, output })) }
      }
    }

    scores = layers[layers.size - 1].1
    (was, now) = (model_winner(scores.map(s => s.single)), model_winner(scores.map(s => s.half)))
    if was is none or now is none or was != now {
      changed.push(ChangedWinner { image, trained: was, converted: now })
    }
  }

  expect report.changed_winners == changed
  if failures.first() is some((layer, first)) {
    expect report.verdict is :failed(named, found)
      and named == layer
      and bits_of(found) == bits_of(first)
  } else {
    expect report.verdict == :passed
  }
}

test "an audit measures the scores of the converted network's run" (seed: u64) {
  var rng = random.new(seed)
  (trained, interval) = (random_trained(edit rng), 1 + rng.below(20))
  (network, image) =
    (convert(trained).network, random_singles(edit rng, trained.input_shape().size()))
  scores = scores_of(network, halves(image), interval)

  found = Audit.new(trained, Tolerance {}, interval).paths.measure(image)
  largest = found.layers[found.layers.size - 1].largest
  expect largest.half.bits() == scores[largest.position.channel].to_f32().bits()
  expect found.converted_winner == model_winner(singles(scores))
}

test "an audit takes bytes beside singles, and its reference gets their values unrounded" {
  var audit = Audit.new(on_row(2, [dense_of(2, 2, [1.0, 0.0, 0.0, 1.0])]), Tolerance {})
  scaling = Scaling.new([0.0], [1.0])
  audit.add([1.0, 0.0])
  audit.add_bytes([255, 0], scaling)
  before = audit.report
  expect before.verdict == :passed and before.images == 2

  expect audit.add_bytes([1, 2, 3], scaling) fails :wrong_byte_count(2)
  expect audit.add_bytes(
    List.filled(each(2, 3), u8(1)),
    photo_scaling(),
  ) fails :wrong_channel_count(1)
  expect audit.report == before

  audit.add_bytes([0, 51], scaling)
  expect audit.report.verdict == :failed(0, score(2, 1, 0.199951171875, 0.2))
  expect audit.report.changed_winners == []
}

test "bytes get the audit that their values get, in any mix with singles" (seed: u64) {
  var rng = random.new(seed)
  (trained, interval) = (random_trained(edit rng), 1 + rng.below(20))
  (shape, tolerance) = (trained.input_shape(), Tolerance { absolute: rng.float() / 100.0 })
  var mixed = Audit.new(trained, tolerance, interval)
  var expected = Audit.new(trained, tolerance, interval)
  for _ in 0..4 {
    (bytes, scaling) = (random_bytes(edit rng, shape), random_scaling(edit rng, shape))
    values = model_values(bytes, scaling, shape)
    if rng.below(3) == 0 { mixed.add(values) } else { mixed.add_bytes(bytes, scaling) }
    expected.add(values)
    expect "{mixed.report}" == "{expected.report}"
    expect mixed.report.layers.map(layer => layer.largest.map(bits_of))
      == expected.report.layers.map(layer => layer.largest.map(bits_of))
  }
}

// Runs a trained network and its conversion side by side on many images, and compares them.
import half { F16 }
import ./arithmetic { arithmetic_holds }
import ./audit_report { AuditReport, AuditedLayer }
import ./checking { LayerReport, Tolerance, are_within, compare, is_report_of, report_decides }
import ./conversion { ConversionError, convert }
import ./folded { can_convert, is_conversion, converted_count }
import ./half_path { HalfPath }
import ./inference { BufferError, default_interval }
import ./multiply { Interval }
import ./network { Network }
import ./plain { halves_of, singles_of }
import ./reference { TrainedReference }
import ./scaling { ByteImageError, Scaling }
import ./trained { TrainedNetwork }

// Give it each image with `add` or `add_bytes`, and read its `report` at any time. Only the claims
// have `images`, which takes no memory.
pub type Audit {
  paths: Paths,
  pub readonly report: AuditReport,
  images: ProofOnly<List<List<F32>>> = proof_only([]),
}
  claim @report.images == @images.size and (@report.verdict is :no_images) == (@images.size == 0)
  claim @report.layers.size == @paths.compared.size
    and every at, layer in @report.layers { layer.layer == @paths.compared[at] }
  claim if arithmetic_holds() {
    (@report.verdict is :passed)
      == (@images.size > 0 and every image in @images { @paths.agree_on(image) })
  }

pub fn Audit.new(
  take trained: TrainedNetwork,
  tolerance: Tolerance,
  interval: Interval = default_interval,
) -> Audit fails ConversionError {
  claim succeeds == every index in 0..(old trained).layers.size { can_convert(old trained, index) }
  claim if succeeds {
    result.images.size == 0
      and identical(result.paths.reference.trained, old trained)
      and identical(result.paths.tolerance, tolerance)
      and result.paths.interval == interval
  }

  network = convert(trained).network
  compared = compared_layers(trained)
  layers = compared.map(layer => AuditedLayer { layer, shape: trained.shapes[layer + 1] })
  Audit {
    paths: Paths {
      network,
      reference: TrainedReference.new(trained),
      compared,
      tolerance,
      interval,
    },
    report: AuditReport { layers },
  }
}

// Runs the converted network on the image rounded to halves, and the trained one on it as it is.
pub fn Audit.add(edit self, image: [F32]) fails BufferError {
  claim succeeds == (image.size == @paths.reference.trained.input_shape().size())
  claim identical(@paths, old @paths)
  claim if succeeds { identical(@images, old @images + [image]) } else { identical(self, old self) }

  inputs = @paths.network.input_shape().size()
  if image.size != inputs { fail BufferError.wrong_image_size(inputs) }
  found = @paths.measure(image)
  @report.record(found.layers, found.trained_winner, found.converted_winner)
  @images = proof_only(@images + [image])
}

// Adds the single-precision image that a camera's bytes stand for.
pub fn Audit.add_bytes(edit self, bytes: [u8], scaling: Scaling) fails ByteImageError {
  spec input = (old @paths).reference.trained.input_shape()

  claim succeeds == scaling.suits(bytes, input)
  claim identical(@paths, old @paths)
  claim if succeeds {
    identical(@images, old @images + [scaling.plain_values(bytes, input)])
  } else {
    identical(self, old self)
  }

  shape = @paths.network.input_shape()
  scaling.admit(bytes, shape)
  var image = List.filled(shape.size(), F32(0))
  scaling.write(bytes, shape, edit image, value => value)
  @add(image) catch _ { panic("the image has the network's size") }
}

// The converted network's layer `i` is compared with the trained one's layer `compared[i]`.
type Paths {
  network: Network,
  reference: TrainedReference,
  compared: List<Size>,
  tolerance: Tolerance,
  interval: Interval,
}
  claim is_conversion(@network, @reference.trained)
  claim are_compared(@compared, @reference.trained, @reference.trained.layers.size)
  claim @compared.size == @network.layers.size
    and @compared.last() == @reference.trained.layers.size - 1

// Whether these are the layers below `end` that no normalization follows, in order, and each is the
// last one that's folded into its converted layer.
spec fn are_compared(compared: [Size], trained: TrainedNetwork, end: Int) -> Bool {
  require 0 <= end <= trained.layers.size

  (every at, index in compared {
    index < end
      and converted_count(trained, index + 1) == at + 1
      and (at == 0 or compared[at - 1] < index)
  })
    and every index in 0..end {
      compared.has(index) == (trained.layers.get(index + 1) is not some(:normalization(_)))
    }
}

fn compared_layers(trained: TrainedNetwork) -> List<Size> {
  claim are_compared(result, trained, trained.layers.size)
  claim result.size == converted_count(trained, trained.layers.size)
    and result.last() == trained.layers.size - 1

  var compared = List<Size>()
  for index in 0..trained.layers.size {
    // This is the claim, for the layers so far.
    invariant are_compared(compared, trained, index)
    invariant if trained.layers.get(index) is some(:normalization(_)) {
      compared.size == converted_count(trained, index) - 1
    } else {
      compared.size == converted_count(trained, index)
        and (index == 0 or compared.last() == index - 1)
    }

    if trained.normalization_after(index) is none { compared.push(index) }
  }

  compared
}

data Measurement { layers: List<LayerReport>, trained_winner: Size?, converted_winner: Size? }

fn Paths.measure(self, image: [F32]) -> Measurement {
  require image.size == @network.input_shape().size()

  claim result.layers.size == @compared.size
  claim if arithmetic_holds() {
    @are_reports(result.layers, image)
      and is_winner(result.converted_winner, singles_of(@half_outputs(image, @network.layers.size)))
  }

  claim @reference_outputs(image, @reference.trained.layers.size) is some(scores)
    and is_winner(result.trained_winner, scores)
  claim if arithmetic_holds() {
    @agree_on(image) == every report in result.layers { report.first_outside is none }
  }

  halves = image.map(value => F16.from_f32(value))
  prove halves == halves_of(image)
  var path = HalfPath.new(@network, halves)
  var singles = copy image, next: Size = 0, layers = List<LayerReport>()
  for at, last in @compared {
    // The half path takes one layer for each comparison, and the reference one or two.
    invariant path.is_on(@network, @interval) and path.layers_done == at and layers.size == at
    invariant next == if at == 0 { 0 } else { @compared[at - 1] + 1 }
    invariant identical(@reference_outputs(image, next), some(singles))
      and singles.size == @reference.trained.shapes[next].size()
    invariant if arithmetic_holds() {
      path.outputs == @half_outputs(image, at) and @are_reports(layers, image)
    }

    proof @network.goes_on_from(halves, 0, at, at + 1, @interval)
    path.advance(@network, @interval)
    for index in next..last + 1 {
      invariant identical(@reference_outputs(image, index), some(singles))
        and singles.size == @reference.trained.shapes[index].size()

      singles = @reference_step(index, singles) else panic("a layer always has outputs")
    }

    next = last + 1
    layers.push(compare(path.outputs, singles, @network.shapes[at + 1], @tolerance))
  }

  proof if arithmetic_holds() { @reports_decide(layers, image) }
  Measurement {
    layers,
    trained_winner: winner(singles),
    converted_winner: winner(path.outputs.map(score => score.to_f32())),
  }
}

// The result is optional so that `reference_outputs` can call this, as a proof can't suppose that
// code which allocates will return.
fn Paths.reference_step(self, index: Size, take input: List<F32>) -> List<F32>? {
  require index < @reference.trained.layers.size,
    input.size == @reference.trained.shapes[index].size()

  @reference.apply(index, input)
}

// The highest score, or the first on a tie. Scores with a NaN have no winner.
fn winner(scores: [F32]) -> Size? {
  require scores.size >= 1

  claim is_winner(result, scores)

  var best: Size = 0
  for at, score in scores {
    if score.is_nan() { return none }
    if score > scores[best] { best = at }
  }

  best
}

spec fn is_winner(found: Size?, scores: [F32]) -> Bool {
  best = found else return any score in scores { score.is_nan() }
  best < scores.size and every at, score in scores {
    if at < best { score < scores[best] } else { score <= scores[best] }
  }
}

// Whether every compared output of an image is within the tolerance.
spec fn Paths.agree_on(self, image: [F32]) -> Bool {
  opaque

  image.size == @network.input_shape().size() and every at, index in @compared {
    @reference_outputs(image, index + 1) is some(singles)
      and are_within(@half_outputs(image, at + 1), singles, @tolerance)
  }
}

// Whether these are the reports of the first layers that are compared.
spec fn Paths.are_reports(self, reports: [LayerReport], image: [F32]) -> Bool {
  require image.size == @network.input_shape().size()

  reports.size <= @compared.size and every at, report in reports {
    @reference_outputs(image, @compared[at] + 1) is some(singles)
      and is_report_of(
        report,
        @half_outputs(image, at + 1),
        singles,
        @network.shapes[at + 1],
        @tolerance,
      )
  }
}

proof fn Paths.reports_decide(self, reports: [LayerReport], image: [F32]) {
  require image.size == @network.input_shape().size(), reports.size == @compared.size
  require @are_reports(reports, image)

  claim @agree_on(image) == every report in reports { report.first_outside is none }

  prove every at, report in reports {
    @reference_outputs(image, @compared[at] + 1) is some(singles)
      and (report.first_outside is none)
        == are_within(@half_outputs(image, at + 1), singles, @tolerance)
  } by {
    if @reference_outputs(image, @compared[at] + 1) is some(singles) {
      report_decides(
        report,
        @half_outputs(image, at + 1),
        singles,
        @network.shapes[at + 1],
        @tolerance,
      )
    }
  }
}

// The converted network's outputs after `count` layers. The last ones are the scores that
// `Workspace.run` is proved to give.
spec fn Paths.half_outputs(self, image: [F32], count: Int) -> [F16] {
  require image.size == @network.input_shape().size(), 0 <= count <= @network.layers.size

  @network.plain_outputs(halves_of(image), 0, count, @interval)
}

// The reference's outputs after `count` trained layers. They're none only if it runs out of memory.
spec fn Paths.reference_outputs(self, image: [F32], count: Int) -> List<F32>? {
  require 0 <= count <= @reference.trained.layers.size

  if count == 0 { return image }
  input = try @reference_outputs(image, count - 1)
  if input.size != @reference.trained.shapes[count - 1].size() { return none }
  @reference_step(count - 1, input)
}

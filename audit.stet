// Runs a trained network and its conversion side by side on many images, and compares them.
import half { F16 }
import ./audit_report { AuditReport, AuditedLayer }
import ./checking { LayerReport, Tolerance, compare }
import ./conversion { ConversionError, convert }
import ./half_path { HalfPath }
import ./inference { BufferError, default_interval }
import ./multiply { Interval }
import ./network { Network }
import ./reference { TrainedReference }
import ./trained { TrainedNetwork }

// Give it each image with `add`, and read its `report` at any time.
pub type Audit { paths: Paths, pub readonly report: AuditReport }

pub fn Audit.new(
  take trained: TrainedNetwork,
  tolerance: Tolerance,
  interval: Interval = default_interval,
) -> Audit fails ConversionError {
  network = convert(trained).network
  compared = compared_layers(trained)
  layers = compared.map(layer => AuditedLayer { layer, shape: trained.shapes[layer + 1] })
  Audit {
    paths: Paths {
      network,
      reference: TrainedReference.new(trained),
      compared,
      tolerance,
      interval,
    },
    report: AuditReport { layers },
  }
}

// Runs the converted network on the image rounded to halves, and the trained one on it as it is.
pub fn Audit.add(edit self, image: [F32]) fails BufferError {
  inputs = @paths.network.input_shape().size()
  if image.size != inputs { fail BufferError.wrong_image_size(inputs) }
  found = @paths.measure(image)
  @report.record(found.layers, found.trained_winner, found.converted_winner)
}

// The converted network's layer `i` is compared with the trained one's layer `compared[i]`.
data Paths {
  network: Network,
  reference: TrainedReference,
  compared: List<Size>,
  tolerance: Tolerance,
  interval: Interval,
}

fn compared_layers(trained: TrainedNetwork) -> List<Size> {
  var compared = List<Size>()
  for index in 0..trained.layers.size {
    if trained.normalization_after(index) is none { compared.push(index) }
  }

  compared
}

data Measurement { layers: List<LayerReport>, trained_winner: Size?, converted_winner: Size? }

fn Paths.measure(self, image: [F32]) -> Measurement {
  var path = HalfPath.new(@network, image.map(value => F16.from_f32(value)))
  var singles = copy image, next: Size = 0, layers = List<LayerReport>()
  for at, last in @compared {
    path.advance(@network, @interval)
    for index in next..last + 1 { singles = @reference.apply(index, singles) }
    next = last + 1
    layers.push(compare(path.outputs, singles, @network.shapes[at + 1], @tolerance))
  }

  Measurement {
    layers,
    trained_winner: winner(singles),
    converted_winner: winner(path.outputs.map(score => score.to_f32())),
  }
}

// The highest score, or the first on a tie. Scores with a NaN have no winner.
fn winner(scores: [F32]) -> Size? {
  require scores.size >= 1

  var best: Size = 0
  for at, score in scores {
    if score.is_nan() { return none }
    if score > scores[best] { best = at }
  }

  best
}

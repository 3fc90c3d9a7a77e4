// What an audit has found so far. Images are counted from 0, and layers as in the trained network.
import ./checking { LayerReport, Output, difference_text }
import ./shapes { Shape }

// An output from both paths, and the image that gave it.
pub data ImageOutput { image: Size, output: Output }

// `largest` has the largest difference, or the earliest on a tie. It's none until there's an image.
pub data AuditedLayer {
  layer: Size,
  shape: Shape,
  largest: ImageOutput? = none,
  images_outside: Size = 0,
}

// A winner is none if the scores have a NaN.
pub data ChangedWinner { image: Size, trained: Size?, converted: Size? }

// An audit that fails names the first layer that's outside the tolerance in the first image that
// has one, and the first such output in that layer.
pub type AuditVerdict = no_images | passed | failed(Size, ImageOutput)

// `layers` has the layers that are compared, which are those that no normalization follows.
pub data AuditReport {
  images: Size = 0,
  layers: List<AuditedLayer>,
  changed_winners: List<ChangedWinner> = [],
  verdict: AuditVerdict = :no_images,
}

AuditReport is Shown {
  fn text(self) -> Text {
    var lines = "{@images.with_noun("image", "images")}\n"
    for layer in @layers {
      lines.add("layer {layer.layer} ({layer.shape}): {summary(layer)}\n")
    }

    for change in @changed_winners {
      (was, now) = (winner_text(change.trained), winner_text(change.converted))
      lines.add("image {change.image} changed its winner: {was} as trained, {now} as converted\n")
    }

    lines + match @verdict {
      :no_images => "not passed: there are no images"
      :passed => "passed: every output is within the tolerance"
      :failed(layer, first) =>
        "failed: image {first.image} is outside the tolerance at layer {layer}: {first.output}"
    }
  }
}

fn summary(layer: AuditedLayer) -> Text {
  ImageOutput { image, output } = layer.largest else return "not measured"
  difference = difference_text(output.difference())
  outside = layer.images_outside.with_noun("image", "images")
  "off by {difference} in image {image} at {output.position}; {outside} outside the tolerance"
}

fn winner_text(winner: Size?) -> Text {
  if winner is some(score) { "{score}" } else { "none" }
}

// Takes in the next image, given the report on each compared layer and both paths' winners.
internal fn AuditReport.record(edit self, found: [LayerReport], trained: Size?, converted: Size?) {
  require found.size == @layers.size

  claim @images == old @images + 1 and @layers.size == old @layers.size
  claim every at, layer in @layers { layer.layer == (old @layers)[at].layer }
  claim @verdict is not :no_images
  claim (@verdict is :passed)
    == (old @verdict is not :failed(_, _)
      and every report in found { report.first_outside is none })

  image = @images
  for at, edit layer in @layers { layer.record(image, found[at]) }
  if @verdict is not :failed(_, _) { @verdict = verdict_on(image, @layers, found) }
  if trained is none or trained != converted {
    @changed_winners.push(ChangedWinner { image, trained, converted })
  }

  @images += 1
}

fn AuditedLayer.record(edit self, image: Size, found: LayerReport) {
  if found.first_outside is not none { @images_outside += 1 }
  if @largest is some(earlier) and earlier.output.difference() >= found.largest.difference() {
    return
  }

  @largest = ImageOutput { image, output: found.largest }
}

fn verdict_on(image: Size, layers: [AuditedLayer], found: [LayerReport]) -> AuditVerdict {
  require found.size == layers.size

  for at, report in found {
    if report.first_outside is some(output) {
      return :failed(layers[at].layer, ImageOutput { image, output })
    }
  }

  :passed
}

// Runs a network in half precision, in buffers that are allocated beforehand.
import half { F16 }
import ./arithmetic { arithmetic_holds }
import ./multiply { Interval }
import ./network { Network }
import ./plain { halves_of }
import ./scaling { ByteImageError, Scaling }
import ./scratch { Scratch, ScratchSize }
import ./stages { scratch_size, stage_at }

pub const default_interval = 16

// Work buffers for one image at a time. A stage reads its input from one end of `values`, and
// writes its output to the other. The first one reads the caller's image, if that's in halves.
pub type Workspace { values: List<F16>, scratch: Scratch }

// How images are given. Bytes need room for their values, so a workspace for them serves both.
pub type ImageKind = halves | bytes

// A buffer doesn't suit the network. The number is the size that it should have.
pub type BufferError = wrong_image_size(Size) | wrong_scores_size(Size) | workspace_too_small

BufferError is Shown {
  fn text(self) -> Text {
    match self {
      :wrong_image_size(size) => "the network takes an image of {size} values"
      :wrong_scores_size(size) => "the network gives {size} scores"
      :workspace_too_small => "the workspace was made for a smaller network"
    }
  }
}

pub fn Workspace.new(network: Network, kind: ImageKind = :halves) -> Workspace {
  claim result.fits(network) and result.fits(network, kind)

  sizes = sizes_for(network, kind)
  Workspace {
    values: List.filled(sizes.values, F16.from_bits(0)),
    scratch: Scratch.new(sizes.scratch),
  }
}

pub fn workspace_bytes(network: Network, kind: ImageKind) -> Int {
  sizes = sizes_for(network, kind)
  2 * sizes.values + sizes.scratch.bytes()
}

// Whether the buffers are large enough for the network, which needn't be the one they were made
// for.
pub fn Workspace.fits(self, network: Network, kind: ImageKind = :halves) -> Bool {
  sizes = sizes_for(network, kind)
  @values.size >= sizes.values and @scratch.fits(sizes.scratch)
}

// Runs the network on an image, and writes the last layer's outputs to `scores`.
pub fn Workspace.run(
  edit self,
  network: Network,
  image: [F16],
  edit scores: [F16],
  interval: Interval = default_interval,
) fails BufferError {
  claim never allocates
  claim never frees
  claim never panics
  claim terminates
  claim succeeds
    == ((old self).fits(network)
      and image.size == network.input_shape().size()
      and scores.size == network.output_shape().size())
  claim every kind: ImageKind {
    if (old self).fits(network, kind) { @fits(network, kind) }
  }

  // The scores are those of the plain layers, so they don't depend on what was in the buffers.
  claim if succeeds and arithmetic_holds() {
    scores == network.plain_outputs(image, 0, network.layers.size, interval)
  }

  (inputs, outputs) = (network.input_shape().size(), network.output_shape().size())
  if scores.size != outputs { fail :wrong_scores_size(outputs) }
  if image.size != inputs { fail :wrong_image_size(inputs) }
  if not @fits(network) { fail :workspace_too_small }

  stage = stage_at(network, 0)
  size = network.shapes[stage.end].size()
  stage.apply(network, image, edit @values[..size], edit @scratch, interval)
  @run_from(network, stage.end, edit scores, interval)
  proof network.goes_on_from(image, 0, stage.end, network.layers.size, interval)
}

// The same for an image that's given as a camera's bytes. Make the workspace with `:bytes`.
pub fn Workspace.run_bytes(
  edit self,
  network: Network,
  bytes: [u8],
  scaling: Scaling,
  edit scores: [F16],
  interval: Interval = default_interval,
) fails ByteImageError | BufferError {
  claim never allocates
  claim never frees
  claim never panics
  claim terminates
  claim succeeds
    == ((old self).fits(network, :bytes)
      and scaling.suits(bytes, network.input_shape())
      and scores.size == network.output_shape().size())
  claim every kind: ImageKind {
    if (old self).fits(network, kind) { @fits(network, kind) }
  }

  claim if fails { scores == old scores }

  // These are the scores that `run` gives for the bytes' values, as halves.
  claim if succeeds and arithmetic_holds() {
    image = halves_of(scaling.plain_values(bytes, network.input_shape()))
    scores == network.plain_outputs(image, 0, network.layers.size, interval)
  }

  (shape, outputs) = (network.input_shape(), network.output_shape().size())
  scaling.admit(bytes, shape)
  if scores.size != outputs { fail BufferError.wrong_scores_size(outputs) }
  if not @fits(network, :bytes) {
    if @fits(network) { fail ByteImageError.no_room_for_values }
    fail BufferError.workspace_too_small
  }

  scaling.write(bytes, shape, edit @values[..shape.size()], F16.from_f32)
  prove @values[..shape.size()] == halves_of(scaling.plain_values(bytes, shape))
  @run_from(network, 0, edit scores, interval)
}

// Runs the layers from `first` on. Their input is at the start of `values`.
fn Workspace.run_from(
  edit self,
  network: Network,
  first: Size,
  edit scores: [F16],
  interval: Interval,
) {
  proved require first <= network.layers.size, network.shapes[first].size() <= @values.size
  proved require @fits(network), first > 0 or @fits(network, :bytes)
  proved require has_room(network, first, buffer_sizes(network))
  proved require scores.size == network.output_shape().size()

  spec input = old @values[..network.shapes[first].size()]

  claim never panics
  claim terminates
  claim @values.size == old @values.size and @scratch.has_sizes_of(old @scratch)
  claim if arithmetic_holds() {
    scores == network.plain_outputs(input, first, network.layers.size, interval)
  }

  // `is_low` says whether the latest output is at the start of `values`.
  var start = first, is_low = true
  while start < network.layers.size {
    invariant has_room(network, start, buffer_sizes(network))
    invariant first <= start and network.shapes[start].size() <= @values.size

    // That output is the one that the plain layers give.
    invariant if arithmetic_holds() {
      size = network.shapes[start].size()
      network.plain_outputs(input, first, start, interval)
        == if is_low { @values[..size] } else { @values[@values.size - size..] }
    }

    stage = stage_at(network, start)
    (from, to) = (network.shapes[start].size(), network.shapes[stage.end].size())
    if is_low {
      split = @values.size - to
      stage.apply(network, @values[..split][..from], edit @values[split..], edit @scratch, interval)
    } else {
      split = @values.size - from
      stage.apply(network, @values[split..], edit @values[..split][..to], edit @scratch, interval)
    }

    proof network.goes_on_from(input, first, start, stage.end, interval)
    (start, is_low) = (stage.end, not is_low)
  }

  outputs = network.output_shape().size()
  scores.copy_from(if is_low { @values[..outputs] } else { @values[@values.size - outputs..] })
}

data BufferSizes { values: Size = 0, scratch: ScratchSize = ScratchSize {} }

fn sizes_for(network: Network, kind: ImageKind) -> BufferSizes {
  var sizes = buffer_sizes(network)
  if kind is :bytes {
    sizes.values = max(sizes.values, first_stage_values(network))
  }

  sizes
}

// The room that the first stage needs, if its input is in the workspace too.
fn first_stage_values(network: Network) -> Size {
  network.input_shape().size() + network.shapes[stage_at(network, 0).end].size()
}

fn buffer_sizes(network: Network) -> BufferSizes {
  claim never panics
  claim terminates
  claim has_room(network, 0, result)

  var sizes = BufferSizes {}, start: Size = 0
  while start < network.layers.size {
    invariant every larger: BufferSizes {
      if larger.covers(sizes) and has_room(network, start, larger) { has_room(network, 0, larger) }
    }

    (end, scratch) = (stage_at(network, start).end, scratch_size(network.layers[start]))
    input = if start == 0 { 0 } else { network.shapes[start].size() }
    sizes.values = max(sizes.values, input + network.shapes[end].size())
    sizes.scratch.columns = max(sizes.scratch.columns, scratch.columns)
    sizes.scratch.blocks = max(sizes.scratch.blocks, scratch.blocks)
    start = end
  }

  sizes
}

spec fn BufferSizes.covers(self, other: BufferSizes) -> Bool {
  @values >= other.values
    and @scratch.columns >= other.scratch.columns
    and @scratch.blocks >= other.scratch.blocks
}

// Whether buffers of these sizes are enough for each stage from layer `start` on.
spec fn has_room(network: Network, start: Size, sizes: BufferSizes) -> Bool {
  decreases max(0, network.layers.size - start)

  if start >= network.layers.size { return true }
  (end, scratch) = (stage_at(network, start).end, scratch_size(network.layers[start]))
  input = if start == 0 { 0 } else { network.shapes[start].size() }
  sizes.covers(BufferSizes { values: input + network.shapes[end].size(), scratch })
    and has_room(network, end, sizes)
}

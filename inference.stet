// Runs a network in half precision, in buffers that are allocated beforehand.
import half { F16 }
import ./convolution { Scratch, ScratchSize }
import ./layers { Layer, expected_shape }
import ./multiply { Interval }
import ./network { Network }
import ./pooling { pool }
import ./shapes { Shape }

pub const default_interval = 16

// Work buffers for one image at a time. A layer reads its input from the start of `values`, and
// writes its output just after that. The output is then moved to the start.
pub type Workspace { values: List<F16>, scratch: Scratch }

// A buffer doesn't suit the network. The number is the size that it should have.
pub type BufferError = wrong_image_size(Size) | wrong_scores_size(Size) | workspace_too_small

BufferError is Shown {
  fn text(self) -> Text {
    match self {
      :wrong_image_size(size) => "the network takes an image of {size} values"
      :wrong_scores_size(size) => "the network gives {size} scores"
      :workspace_too_small => "the workspace was made for a smaller network"
    }
  }
}

pub fn Workspace.new(network: Network) -> Workspace {
  claim result.fits(network)

  sizes = buffer_sizes(network)
  Workspace {
    values: List.filled(sizes.values, F16.from_bits(0)),
    scratch: Scratch.new(sizes.scratch),
  }
}

pub fn workspace_bytes(network: Network) -> Int {
  sizes = buffer_sizes(network)
  2 * sizes.values + sizes.scratch.bytes()
}

// Whether the buffers are large enough for the network, which needn't be the one they were made
// for.
pub fn Workspace.fits(self, network: Network) -> Bool {
  sizes = buffer_sizes(network)
  @values.size >= sizes.values and @scratch.fits(sizes.scratch)
}

// Runs the network on an image, and writes the last layer's outputs to `scores`.
pub fn Workspace.run(
  edit self,
  network: Network,
  image: [F16],
  edit scores: [F16],
  interval: Interval = default_interval,
) fails BufferError {
  claim never allocates
  claim never frees
  tested claim never panics
  claim terminates
  claim succeeds
    == ((old self).fits(network)
      and image.size == network.input_shape().size()
      and scores.size == network.output_shape().size())
  claim if (old self).fits(network) { @fits(network) }

  outputs = network.output_shape().size()
  if scores.size != outputs { fail :wrong_scores_size(outputs) }
  @start(network, image)
  for index in 0..network.layers.size { @advance(network, index, interval) }
  scores.copy_from(@activations(network.output_shape()))
}

// Makes the image the input of the first layer.
internal fn Workspace.start(edit self, network: Network, image: [F16]) fails BufferError {
  inputs = network.input_shape().size()
  if image.size != inputs { fail :wrong_image_size(inputs) }
  if not @fits(network) { fail :workspace_too_small }
  @values[..inputs].copy_from(image)
}

// The output of the latest layer, which has the given shape.
internal fn Workspace.activations(self, shape: Shape) -> [F16] { @values[..shape.size()] }

// Replaces the activations with what one layer makes of them.
internal fn Workspace.advance(edit self, network: Network, index: Size, interval: Interval) {
  proved require index < network.layers.size and @fits(network)

  tested claim never panics
  tested claim @fits(network)

  (from, to) = (network.shapes[index], network.shapes[index + 1])
  (split, end) = (from.size(), from.size() + to.size())
  match network.layers[index] {
    :relu => return relu(edit @values[..split])
    :convolution(layer) => {
      layer.apply(@values[..split], from, edit @values[split..end], to, edit @scratch, interval)
    }
    :pool(kind, window) => pool(kind, window, @values[..split], from, edit @values[split..end], to)
    :dense(layer) => layer.apply(@values[..split], edit @values[split..end], interval)
  }

  @values.copy_items(split, 0, to.size())
}

// A NaN stays a NaN, so that an overflow isn't hidden.
simd fn relu(edit values: [F16]) {
  for edit value in values { value = F16.from_f32(max(value.to_f32(), 0.0)) }
}

data BufferSizes { values: Size, scratch: ScratchSize = ScratchSize {} }

fn buffer_sizes(network: Network) -> BufferSizes {
  claim result.values >= network.input_shape().size()
  claim every index in 0..network.layers.size {
    needed = layer_sizes(network, index)
    result.values >= needed.values
      and result.scratch.columns >= needed.scratch.columns
      and result.scratch.blocks >= needed.scratch.blocks
  }

  var sizes = BufferSizes { values: network.input_shape().size() }
  for index in 0..network.layers.size {
    needed = layer_sizes(network, index)
    sizes.values = max(sizes.values, needed.values)
    sizes.scratch.columns = max(sizes.scratch.columns, needed.scratch.columns)
    sizes.scratch.blocks = max(sizes.scratch.blocks, needed.scratch.blocks)
  }

  sizes
}

fn layer_sizes(network: Network, index: Size) -> BufferSizes {
  require index < network.layers.size

  (input, output) = (network.shapes[index].size(), network.shapes[index + 1].size())
  match network.layers[index] {
    :relu => BufferSizes { values: input }
    :convolution(layer) => BufferSizes { values: input + output, scratch: layer.scratch_size() }
    :pool(_, _) | :dense(_) => BufferSizes { values: input + output }
  }
}

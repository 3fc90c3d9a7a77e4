// A stage is a layer, or a convolution together with the layers that its Finish stands for.
import half { F16 }
import ./convolution { Scratch, ScratchSize }
import ./finish { Finish }
import ./layers { Layer }
import ./multiply { Interval }
import ./network { Network }
import ./pooling { pool }
import ./shapes { Window }

// The layers from `start` up to `end`.
pub data Stage { start: Size, end: Size, finish: Finish = Finish {} } where start < end

// The longest stage that begins with layer `start`.
pub fn stage_at(network: Network, start: Size) -> Stage {
  require start < network.layers.size

  claim result.start == start and result.end <= network.layers.size

  var end = start + 1, finish = Finish {}
  while network.layers[start] is :convolution(_) and end < network.layers.size {
    match network.layers[end] {
      :relu => finish.has_relu = true
      :pool(:max, window) if window == Window.square(2, stride: 2) and not finish.has_pooling => {
        finish.has_pooling = true
      }
      else => break
    }

    end += 1
  }

  Stage { start, end, finish }
}

pub fn scratch_size(layer: Layer) -> ScratchSize {
  if layer is :convolution(filters) { filters.scratch_size() } else { ScratchSize {} }
}

pub fn Stage.apply(
  self,
  network: Network,
  input: [F16],
  edit output: [F16],
  edit scratch: Scratch,
  interval: Interval,
) {
  require @end <= network.layers.size, scratch.fits(scratch_size(network.layers[@start]))
  require input.size == network.shapes[@start].size(), output.size == network.shapes[@end].size()

  (from, to) = (network.shapes[@start], network.shapes[@end])
  match network.layers[@start] {
    :convolution(layer) =>
      layer.apply(@finish, input, from, edit output, to, edit scratch, interval)
    :relu => {
      output.copy_from(input)
      relu(edit output)
    }
    :pool(kind, window) => pool(kind, window, input, from, edit output, to)
    :dense(layer) => layer.apply(input, edit output, interval)
  }
}

// A NaN stays a NaN, so that an overflow isn't hidden.
pub simd fn relu(edit values: [F16]) {
  for edit value in values { value = F16.from_f32(max(value.to_f32(), 0.0)) }
}

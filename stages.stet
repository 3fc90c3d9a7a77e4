// A stage is a layer, or a convolution together with the layers that its Finish stands for.
part proofs/stages

import half { F16 }
import ./arithmetic { arithmetic_holds, rounded, rounding_keeps_order }
import ./convolution { Convolution }
import ./finish { Finish }
import ./layers { Layer, expected_shape, plain_layer, plain_output }
import ./multiply { Interval }
import ./network { Network }
import ./plain { padded_value }
import ./pooling { halving_takes_the_largest, pool }
import ./scratch { Scratch, ScratchSize }
import ./shapes { Shape, Window }

// The layers from `start` up to `end`.
pub data Stage { start: Size, end: Size, finish: Finish = Finish {} } where start < end

// The Finish that stands for the layers after `start` and before `end`, if there is one.
spec fn finish_of(network: Network, start: Int, end: Int) -> Finish? {
  require 0 <= start < end <= network.layers.size
  decreases end - start

  if end == start + 1 { return Finish {} }
  finish = try finish_of(network, start, end - 1)
  match network.layers[end - 1] {
    :relu => Finish { ..finish, has_relu: true }
    :pool(:max, window)
      if window == Window.square(2, stride: 2) and not finish.has_pooling => Finish {
        ..finish,
        has_pooling: true,
      }
    else => none
  }
}

pub spec fn Stage.is_in(self, network: Network) -> Bool {
  @end <= network.layers.size
    and finish_of(network, @start, @end) == @finish
    and (@end == @start + 1 or network.layers[@start] is :convolution(_))
}

// The longest stage that begins with layer `start`.
pub fn stage_at(network: Network, start: Size) -> Stage {
  require start < network.layers.size

  claim never panics
  claim terminates
  claim result.start == start and result.end <= network.layers.size and result.is_in(network)

  var end = start + 1, finish = Finish {}
  while network.layers[start] is :convolution(_) and end < network.layers.size {
    match network.layers[end] {
      :relu => finish.has_relu = true
      :pool(:max, window) if window == Window.square(2, stride: 2) and not finish.has_pooling => {
        finish.has_pooling = true
      }
      else => break
    }

    end += 1
  }

  Stage { start, end, finish }
}

pub fn scratch_size(layer: Layer) -> ScratchSize {
  if layer is :convolution(filters) { filters.scratch_size() } else { ScratchSize {} }
}

pub fn Stage.apply(
  self,
  network: Network,
  input: [F16],
  edit output: [F16],
  edit scratch: Scratch,
  interval: Interval,
) {
  require @end <= network.layers.size, scratch.fits(scratch_size(network.layers[@start]))
  require input.size == network.shapes[@start].size(), output.size == network.shapes[@end].size()
  proved require @is_in(network)

  claim never panics
  claim scratch.has_sizes_of(old scratch)
  claim if arithmetic_holds() {
    output == network.plain_outputs(input, @start, @end, interval)
  }

  (from, to) = (network.shapes[@start], network.shapes[@end])
  match network.layers[@start] {
    :convolution(layer) => {
      proof shrinks_by_pooling(network, @start, @end, @finish)
      layer.apply(@finish, input, from, edit output, to, edit scratch, interval)
      proof if arithmetic_holds() { is_its_layers(network, self, layer, input, output, interval) }
    }
    :relu => {
      output.copy_from(input)
      relu(edit output)
      proof is_its_layer(network, @start, input, output, interval)
    }
    :pool(kind, window) => {
      pool(kind, window, input, from, edit output, to)
      proof is_its_layer(network, @start, input, output, interval)
    }
    :dense(layer) => {
      layer.apply(input, edit output, interval)
      proof if arithmetic_holds() { is_its_layer(network, @start, input, output, interval) }
    }
  }
}

// A NaN stays a NaN, so that an overflow isn't hidden.
pub simd fn relu(edit values: [F16]) {
  claim every at, value in old values { values[at] == F16.from_f32(max(value.to_f32(), 0.0)) }

  for edit value in values { value = F16.from_f32(max(value.to_f32(), 0.0)) }
}

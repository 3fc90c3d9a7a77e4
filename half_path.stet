// Runs a network in half precision a layer at a time, so that each one's outputs can be compared.
import half { F16 }
import ./arithmetic { arithmetic_holds }
import ./multiply { Interval }
import ./network { Network }
import ./scratch { Scratch }
import ./stages { Stage, scratch_size, stage_at }

// `stage` is the one that has the next layer.
pub type HalfPath {
  pub readonly layers_done: Size,
  pub readonly outputs: List<F16>,
  stage: Stage,
  stage_input: List<F16>,
}

pub fn HalfPath.new(network: Network, image: [F16]) -> HalfPath {
  require image.size == network.input_shape().size()

  claim result.layers_done == 0 and result.outputs == image
  claim every interval: Interval { result.is_on(network, interval) }

  HalfPath { layers_done: 0, outputs: image, stage: stage_at(network, 0), stage_input: image }
}

// Whether it has come this far by running the network with this interval.
pub spec fn HalfPath.is_on(self, network: Network, interval: Interval) -> Bool {
  @stage.is_in(network)
    and @stage.start <= @layers_done
    and (@layers_done < @stage.end or @layers_done == network.layers.size)
    and @stage_input.size == network.shapes[@stage.start].size()
    and @outputs.size == network.shapes[@layers_done].size()
    and if arithmetic_holds() {
      @outputs == network.plain_outputs(@stage_input, @stage.start, @layers_done, interval)
    }
}

// Runs the next layer.
pub fn HalfPath.advance(edit self, network: Network, interval: Interval) {
  proved require @is_on(network, interval), @layers_done < network.layers.size

  claim @layers_done == old @layers_done + 1 and @is_on(network, interval)
  claim if arithmetic_holds() {
    @outputs == network.plain_outputs(old @outputs, old @layers_done, @layers_done, interval)
  }

  // A run skips the outputs inside a stage, so those layers are run alone. The last one's outputs
  // come from the whole stage, so that they're the ones that a run goes on with.
  end = @layers_done + 1
  if end < @stage.end {
    @outputs = half_outputs(network, Stage { start: @layers_done, end }, @outputs, interval)
  } else {
    @outputs = half_outputs(network, @stage, @stage_input, interval)
    if end < network.layers.size { (@stage, @stage_input) = (stage_at(network, end), @outputs) }
  }

  @layers_done = end
}

fn half_outputs(network: Network, stage: Stage, input: [F16], interval: Interval) -> List<F16> {
  require stage.end <= network.layers.size, input.size == network.shapes[stage.start].size()
  proved require stage.is_in(network)

  claim result.size == network.shapes[stage.end].size()
  claim if arithmetic_holds() {
    result == network.plain_outputs(input, stage.start, stage.end, interval)
  }

  var output = List.filled(network.shapes[stage.end].size(), F16.from_bits(0))
  var scratch = Scratch.new(scratch_size(network.layers[stage.start]))
  stage.apply(network, input, edit output, edit scratch, interval)
  output
}

// A network whose shapes are known to chain.
import half { F16 }
import ./layers { Layer, MisfitReason, expected_shape, plain_layer }
import ./multiply { Interval }
import ./shapes { Shape }

// Layer `i` turns `shapes[i]` into `shapes[i + 1]`.
pub type Network { pub readonly layers: List<Layer>, pub readonly shapes: List<Shape> }
  where layers.size >= 1 and shapes.size == layers.size + 1
  claim every i, layer in @layers { expected_shape(layer, @shapes[i]) == @shapes[i + 1] }
  claim @layers.last() is some(:dense(_))

// A layer can't take the output of the one before it. Layers are counted from 0.
pub data Misfit { layer: Size, input: Shape, reason: MisfitReason }

Misfit is Shown {
  fn text(self) -> Text {
    "layer {@layer} can't take a {@input} input: {@reason.description}"
  }
}

pub data NoFinalDense {}

NoFinalDense is Shown {
  fn text(self) -> Text { "a network has to end with a dense layer" }
}

pub fn Network.new(input: Shape, take layers: List<Layer>) -> Network fails Misfit | NoFinalDense {
  claim succeeds
    == (shape_after(input, old layers, (old layers).size) is not none
      and (old layers).last() is some(:dense(_)))

  // A network's own input shape and layers make the same network.
  claim every network: Network {
    if network.input_shape() == input and network.layers == old layers {
      succeeds and result == network
    }
  }

  claim if succeeds {
    result.input_shape() == input and identical(result.layers, old layers)
  }

  var shapes: List<Shape> = [input]
  for i, layer in layers {
    invariant shapes.size == i + 1
      and shapes[0] == input
      and shape_after(input, layers, i) == shapes[i]
    invariant every network: Network {
      if network.input_shape() == input and network.layers == layers {
        shapes == network.shapes[..i + 1]
      }
    }

    output = layer.output_shape(shapes[i]) catch reason {
      prove every count in i + 1..layers.size + 1 { shape_after(input, layers, count) is none }
      fail Misfit { layer: i, input: shapes[i], reason }
    }

    shapes.push(output)
  }

  if layers.last() is not some(:dense(_)) { fail NoFinalDense {} }
  Network { layers, shapes }
}

// For layers that are already known to chain, with these shapes.
internal fn Network.of_chain(take layers: List<Layer>, take shapes: List<Shape>) -> Network {
  proved require shapes.size == layers.size + 1, layers.last() is some(:dense(_))
  proved require every i, layer in layers { expected_shape(layer, shapes[i]) == shapes[i + 1] }

  Network { layers, shapes }
}

pub fn Network.input_shape(self) -> Shape { @shapes[0] }

pub fn Network.output_shape(self) -> Shape { @shapes[@layers.size] }

// What the layers from `start` up to `end` give, one after another, with the plain loop.
pub spec fn Network.plain_outputs(
  self,
  input: [F16],
  start: Int,
  end: Int,
  interval: Interval,
) -> [F16] {
  require 0 <= start <= end <= @layers.size, input.size == @shapes[start].size()
  decreases end - start

  claim result.size == @shapes[end].size()

  if end == start { return input }
  before = @plain_outputs(input, start, end - 1, interval)
  plain_layer(@layers[end - 1], before, @shapes[end - 1], @shapes[end], interval)
}

// `input` is that of layer `first`.
pub proof fn Network.goes_on_from(
  self,
  input: [F16],
  first: Int,
  start: Int,
  end: Int,
  interval: Interval,
) {
  require 0 <= first <= start <= end <= @layers.size, input.size == @shapes[first].size()
  decreases end - start

  claim @plain_outputs(@plain_outputs(input, first, start, interval), start, end, interval)
    == @plain_outputs(input, first, end, interval)

  if end > start { @goes_on_from(input, first, start, end - 1, interval) }
}

// The shape that comes out of the first `count` layers, or none if they don't chain.
spec fn shape_after(input: Shape, layers: [Layer], count: Int) -> Shape? {
  require 0 <= count <= layers.size

  if count == 0 { return input }
  expected_shape(layers[count - 1], try shape_after(input, layers, count - 1))
}

// Turns a trained network into an ordinary one, by folding its normalizations and rounding.
import half { F16 }
import ./convolution { Convolution }
import ./dense { Dense }
import ./layers { Layer }
import ./network { Network }
import ./shapes { Shape }
import ./trained { Normalization, TrainedNetwork }

// For each layer of the trained network, `lost_weights` has the number of its nonzero weights that
// rounding made zero.
pub data Conversion { network: Network, lost_weights: List<Size> }

// Why a layer can't be converted. A weight or a bias is numbered by its place in the layer's list.
pub type Flaw = not_finite | variance_too_low | weight_too_large(Size) | bias_too_large(Size)

// Layers are counted as in the trained network.
pub data ConversionError { layer: Size, flaw: Flaw }

ConversionError is Shown {
  fn text(self) -> Text {
    "layer {@layer} can't be converted: " + match @flaw {
      :not_finite => "it has a number that isn't finite"
      :variance_too_low => "a variance plus epsilon isn't above zero"
      :weight_too_large(at) => "weight {at} would round to infinity"
      :bias_too_large(at) => "bias {at} would round to infinity"
    }
  }
}

pub fn convert(trained: TrainedNetwork) -> Conversion fails ConversionError {
  for index in 0..trained.layers.size {
    if flaw_in(trained, index) is some(flaw) { fail ConversionError { layer: index, flaw } }
  }

  var layers = List<Layer>(), shapes: List<Shape> = [trained.input_shape()]
  for index in 0..trained.layers.size {
    layers.push(converted(trained, index) else continue)
    shapes.push(trained.shapes[index + 1])
  }

  Conversion {
    network: Network.of_chain(layers, shapes),
    lost_weights: List.filled_by(trained.layers.size, index => lost_in(trained, index)),
  }
}

fn flaw_in(trained: TrainedNetwork, index: Size) -> Flaw? {
  match trained.layers[index] {
    :convolution(layer) => folding(trained, index, layer.weights, layer.biases).flaw()
    :dense(layer) => folding(trained, index, layer.weights, layer.biases).flaw()
    :normalization(layer) => normalization_flaw(layer)
    :relu | :pool(_, _) => none
  }
}

// A normalization has no layer of its own in the converted network.
fn converted(trained: TrainedNetwork, index: Size) -> Layer? {
  match trained.layers[index] {
    :convolution(layer) => {
      (weights, biases) = folding(trained, index, layer.weights, layer.biases).halves()
      (channels, filters, window) = (layer.channels, layer.filters, layer.window)
      :convolution(Convolution { channels, filters, window, weights, biases })
    }
    :dense(layer) => {
      (weights, biases) = folding(trained, index, layer.weights, layer.biases).halves()
      :dense(Dense.new(layer.inputs, layer.outputs, weights, biases))
    }
    :normalization(_) => none
    :relu => :relu
    :pool(pooling, window) => :pool(pooling, window)
  }
}

fn lost_in(trained: TrainedNetwork, index: Size) -> Size {
  match trained.layers[index] {
    :convolution(layer) => folding(trained, index, layer.weights, layer.biases).lost()
    :dense(layer) => folding(trained, index, layer.weights, layer.biases).lost()
    :normalization(_) | :relu | :pool(_, _) => 0
  }
}

fn normalization_flaw(layer: Normalization) -> Flaw? {
  is_finite = layer.epsilon.is_finite()
    and are_finite(layer.scales)
    and are_finite(layer.shifts)
    and are_finite(layer.means)
    and are_finite(layer.variances)
  if not is_finite { return :not_finite }
  if layer.variances.all(variance => F64(variance) + F64(layer.epsilon) > 0.0) { return none }
  :variance_too_low
}

fn are_finite(numbers: [F32]) -> Bool { numbers.all(number => number.is_finite()) }

// A layer's weights and biases, and any normalization that follows it. Each channel has one bias,
// and an equal share of the weights.
data Folding { weights: [F32], biases: [F32], normalization: read Normalization? }

fn folding(trained: TrainedNetwork, index: Size, weights: [F32], biases: [F32]) -> Folding {
  Folding { weights, biases, normalization: trained.normalization_after(index) }
}

fn Folding.channel_of(self, at: Size) -> Size { at / (@weights.size / @biases.size) }

fn Folding.weight(self, at: Size) -> F64 {
  normalization = @normalization else return F64(@weights[at])
  F64(@weights[at]) * factor(normalization, @channel_of(at))
}

fn Folding.bias(self, channel: Size) -> F64 {
  normalization = @normalization else return F64(@biases[channel])
  (mean, shift) = (F64(normalization.means[channel]), F64(normalization.shifts[channel]))
  (F64(@biases[channel]) - mean) * factor(normalization, channel) + shift
}

fn factor(layer: Normalization, channel: Size) -> F64 {
  F64(layer.scales[channel]) / (F64(layer.variances[channel]) + F64(layer.epsilon)).sqrt()
}

// Going by way of a single would round twice.
fn Folding.halves(self) -> (List<F16>, List<F16>) {
  weights = List.filled_by(@weights.size, at => F16.from_f64(@weight(at)))
  (weights, List.filled_by(@biases.size, channel => F16.from_f64(@bias(channel))))
}

fn Folding.lost(self) -> Size {
  var count: Size = 0
  for at in 0..@weights.size {
    weight = @weight(at)
    if weight != 0.0 and F16.from_f64(weight).to_f32() == 0.0 { count += 1 }
  }

  count
}

// A value that's folded with a bad number isn't judged here, as the normalization is refused for
// it.
fn Folding.flaw(self) -> Flaw? {
  if not are_finite(@weights) or not are_finite(@biases) { return :not_finite }
  for at in 0..@weights.size {
    if overflows(@weight(at)) and @can_scale(@channel_of(at)) { return :weight_too_large(at) }
  }

  for channel in 0..@biases.size {
    if overflows(@bias(channel)) and @can_shift(channel) { return :bias_too_large(channel) }
  }

  none
}

fn overflows(value: F64) -> Bool { not F16.from_f64(value).to_f32().is_finite() }

// Whether the numbers that a channel's weights are folded with are good.
fn Folding.can_scale(self, channel: Size) -> Bool {
  layer = @normalization else return true
  (scale, variance) = (layer.scales[channel], layer.variances[channel])
  scale.is_finite()
    and variance.is_finite()
    and layer.epsilon.is_finite()
    and F64(variance) + F64(layer.epsilon) > 0.0
}

// The same for its bias.
fn Folding.can_shift(self, channel: Size) -> Bool {
  layer = @normalization else return true
  @can_scale(channel) and layer.means[channel].is_finite() and layer.shifts[channel].is_finite()
}

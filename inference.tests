import random
import ./byte_helpers { model_values, narrow_scaling, photo_scaling, random_bytes, random_scaling }
import ./dense { Dense }
import ./helpers {
  Values, blank_convolution, channel_mix, even_dense, halves, random_image, random_network,
  overflowing_weights, rectified_sum, shape_of, singles, weighted_sum, whole_numbers,
}
import ./layers { Layer }
import ./model { Image, model_layer }
import ./run_helpers { only_score, scores_in, stale_scores }
import ./shapes { Shape, Window }
import ./stages { relu }

test "a network has the model's bits, whatever was in the workspace" (kind: Values, seed: u64) {
  var rng = random.new(seed)
  network = random_network(edit rng, kind)
  var workspace = Workspace.new(network)
  workspace.values.fill(F16.from_f32(F32.nan()))
  workspace.scratch.columns.fill([F32.nan(); 16])
  workspace.scratch.blocks.fill(F16.from_f32(F32.nan()))
  for _ in 0..2 {
    (image, interval) = (random_image(edit rng, network, kind), 1 + rng.below(20))
    var expected = Image { shape: network.input_shape(), values: image }
    for layer in network.layers { expected = model_layer(layer, expected, interval) }
    expect scores_in(edit workspace, network, image, interval) == expected.values
  }
}

test "ReLU zeroes what's negative, and keeps a NaN" {
  var values = halves([-2.0, 0.0, 3.0, -F32.infinity(), F32.infinity(), F32.nan()])
  relu(edit values)
  expect singles(values[..5]) == [0.0, 0.0, 3.0, 0.0, F32.infinity()]
  expect values[5].to_f32().is_nan()
}

test "an image or scores of the wrong size are refused" {
  network = Network.new(shape_of(1, 1, 2), [even_dense(2, 1)])
  var workspace = Workspace.new(network)
  var one = halves([0.0]), three = halves([0.0, 0.0, 0.0])
  expect workspace.run(network, halves([1.0]), edit one) fails :wrong_image_size(2)
  expect workspace.run(network, three, edit one) fails :wrong_image_size(2)
  expect workspace.run(network, halves([1.0, 2.0]), edit three) fails :wrong_scores_size(1)

  wider = Network.new(shape_of(1, 1, 2), [even_dense(2, 4)])
  workspace = Workspace.new(wider)
  expect workspace.run(wider, halves([1.0, 2.0]), edit three) fails :wrong_scores_size(4)
}

test "a workspace serves a smaller network, but not a larger one" {
  small = Network.new(shape_of(1, 1, 2), [even_dense(2, 1)])
  large = Network.new(shape_of(1, 1, 2), [even_dense(2, 3)])
  image = halves([1.0, 2.0])
  var roomy = Workspace.new(large), tight = Workspace.new(small)
  expect singles(scores_in(edit roomy, small, image)) == [3.0]
  expect scores_in(edit tight, large, image) fails :workspace_too_small
}

test "a workspace holds one stage's input and output, and a few tiles of columns" {
  layers: List<Layer> = [
    blank_convolution(1, 8, Window.square(3, padding: 1)),
    :relu,
    :pool(:max, Window.square(2, stride: 2)),
    even_dense(8 * 14 * 14, 1),
  ]

  network = Network.new(shape_of(1, 28, 28), layers)
  workspace = Workspace.new(network)
  expect workspace.values.size == 8 * 14 * 14 + 1 and workspace.scratch.columns.size == 9 * 8
  expect workspace_bytes(network, :halves) == 2 * workspace.values.size + 9 * (8 * 64 + 32 + 1)
}

// Its scores are its inputs, in order.
fn echo(shape: Shape) -> Network {
  size = shape.size()
  weights = List.filled_by(size * size, at => if at / size == at % size { F32(1) } else { F32(0) })
  biases = halves(List.filled(size, F32(0)))
  Network.new(shape, [:dense(Dense.new(size, size, halves(weights), biases))])
}

fn byte_scores(network: Network, bytes: [u8], scaling: Scaling) -> List<F32> {
  var workspace = Workspace.new(network, :bytes)
  var scores = stale_scores(network)
  workspace.run_bytes(network, bytes, scaling, edit scores)
  singles(scores)
}

test "a camera's bytes are dealt out to their channels" {
  scaling = Scaling.new([0.0, 0.0], [1.0 / 255.0, 1.0 / 255.0])
  expect byte_scores(echo(shape_of(2, 2, 3)), [1, 2, 3, 4, 5, 6, 7, 8, 9, 10, 11, 12], scaling)
    == [1.0, 3.0, 5.0, 7.0, 9.0, 11.0, 2.0, 4.0, 6.0, 8.0, 10.0, 12.0]
}

const photo_scores: [F32; 3] = [2.248046875, -2.03515625, 0.0081939697265625]

test "each channel has its own mean and deviation" {
  expect byte_scores(echo(shape_of(3, 1, 1)), [255, 0, 104], photo_scaling()) == photo_scores
}

test "each step of scaling is in single precision" {
  expect byte_scores(echo(shape_of(1, 1, 2)), [51, 52], narrow_scaling()) == [0.0, 0.39208984375]
}

test "a value that's halfway between two halves goes to the even one" {
  scaling = Scaling.new([-2048.0, -2050.0], [1.0, 1.0])
  expect byte_scores(echo(shape_of(2, 1, 1)), [255, 255], scaling) == [2048.0, 2052.0]
}

test "a convolution runs on bytes" {
  network = Network.new(shape_of(2, 1, 2), [channel_mix(2, [1.0, -2.0]), :relu, even_dense(2, 1)])
  scaling = Scaling.new([0.5, 0.0], [0.5, 1.0])
  expect byte_scores(network, [255, 0, 255, 51], scaling) == [1.599609375]
}

test "bytes that are refused change no score, and don't spoil the next image" {
  (network, photo, narrow) = (echo(shape_of(3, 1, 1)), photo_scaling(), narrow_scaling())
  var workspace = Workspace.new(network, :bytes), scores = halves([7.0, 8.0, 9.0])
  expect workspace.run_bytes(network, [1, 2], photo, edit scores) fails :wrong_byte_count(3)
  expect workspace.run_bytes(network, [1, 2, 3, 4], photo, edit scores) fails :wrong_byte_count(3)
  expect workspace.run_bytes(network, [1], narrow, edit scores) fails :wrong_channel_count(3)
  expect workspace.run_bytes(network, [1, 2, 3], narrow, edit scores) fails :wrong_channel_count(3)
  expect workspace.run_bytes(network, [1, 2, 3], photo, edit scores[..2]) fails :wrong_scores_size(
    3
  )
  expect workspace.run_bytes(network, [1], photo, edit scores[..2]) fails :wrong_byte_count(3)
  expect singles(scores) == [7.0, 8.0, 9.0]

  workspace.run_bytes(network, [255, 0, 104], photo, edit scores)
  expect singles(scores) == photo_scores
}

test "bytes get their values' scores, whatever was in the workspace" (kind: Values, seed: u64) {
  var rng = random.new(seed)
  network = random_network(edit rng, kind)
  var workspace = Workspace.new(network, :bytes)
  workspace.values.fill(F16.from_f32(F32.nan()))
  var scores = stale_scores(network)
  for _ in 0..2 {
    (shape, interval) = (network.input_shape(), 1 + rng.below(20))
    (bytes, scaling) = (random_bytes(edit rng, shape), random_scaling(edit rng, shape))
    workspace.run_bytes(network, bytes, scaling, edit scores, interval)
    image = halves(model_values(bytes, scaling, shape))
    expect scores == scores_in(edit workspace, network, image, interval)
  }
}

test "only a workspace for bytes makes room for the image" {
  network = Network.new(shape_of(3, 1, 2), [even_dense(6, 1)])
  expect workspace_bytes(network, :halves) == 2 and workspace_bytes(network, :bytes) == 14
  expect Workspace.new(network, :bytes).values.size == 7

  var workspace = Workspace.new(network), scores = halves([9.0, 9.0, 9.0])
  expect workspace.fits(network) and not workspace.fits(network, :bytes)
  expect workspace.run_bytes(
    network,
    [0; 6],
    photo_scaling(),
    edit scores[..1],
  ) fails :no_room_for_values
  expect workspace.run_bytes(
    echo(shape_of(3, 1, 1)),
    [0; 3],
    photo_scaling(),
    edit scores,
  ) fails :workspace_too_small
  expect singles(scores) == [9.0, 9.0, 9.0]
}

test "an image's values share the room of the later stages" {
  network = Network.new(shape_of(1, 1, 2), [even_dense(2, 8), even_dense(8, 3)])
  expect workspace_bytes(network, :bytes) == workspace_bytes(network, :halves)

  var workspace = Workspace.new(network), scores = halves([9.0, 9.0, 9.0])
  workspace.run_bytes(network, [255, 255], Scaling.new([0.0], [1.0]), edit scores)
  expect singles(scores) == [16.0, 16.0, 16.0]
}

test "ReLU doesn't hide a sum that overflowed, of either sign" {
  network = rectified_sum(overflowing_weights)
  negated = rectified_sum(overflowing_weights.map(weight => -weight))
  expect only_score(network, [200.0; 4]).is_nan() and only_score(negated, [200.0; 4]).is_nan()
  expect only_score(network, [200.0; 4], 1) == 19_968.0
}

test "max pooling doesn't hide a sum that overflowed, on halves or on bytes" {
  mix = channel_mix(4, overflowing_weights)
  var layers: List<Layer> = [mix, :pool(:max, Window.square(2, stride: 2))]
  if each(false, true) { layers.insert(1, :relu) }
  network = Network.new(shape_of(4, 2, 2), layers + [even_dense(1, 1)])
  image = List.filled_by(16, at => if at % 4 == 0 { F32(200) } else { F32(1) })
  expect only_score(network, image).is_nan() and only_score(network, image, 1) == 19_968.0

  bytes = List.filled(4, u8(200)) + List.filled(12, u8(1))
  expect byte_scores(network, bytes, Scaling.new([0.0; 4], [1.0 / 255.0; 4]))[0].is_nan()
}

test "an overflow spoils no other score, and no later image" {
  layer = Dense.new(2, 2, halves([200.0, 200.0, 1.0, 1.0]), halves([0.0, 0.0]))
  (network, bright) = (Network.new(shape_of(1, 1, 2), [:dense(layer)]), halves([200.0, 200.0]))
  var workspace = Workspace.new(network)
  expect singles(scores_in(edit workspace, network, bright, 1)) == [F32.infinity(), 400.0]

  scores = singles(scores_in(edit workspace, network, bright))
  expect scores[0].is_nan() and scores[1] == 400.0
  expect singles(scores_in(edit workspace, network, halves([1.0, 1.0]))) == [400.0, 2.0]
}

test "a total that rounds to an infinity only makes a NaN in a later layer's sum" {
  expect only_score(rectified_sum([-200.0, -200.0]), [200.0, 200.0], 1) == 0.0

  layers: List<Layer> = [
    weighted_sum([200.0, 200.0]),
    weighted_sum([-1.0 / 1024.0], bias: 100.0),
    :relu,
    even_dense(1, 1),
  ]

  expect only_score(Network.new(shape_of(1, 1, 2), layers), [200.0, 200.0], 1).is_nan()
}

// Has whole weights and no biases. It has one filter or output, since among many there would nearly
// always be an infinity that nothing drops, and no score would be finite.
fn narrow_network(edit rng: random.Rng) -> Network {
  (input, halving) = (shape_of(1 + rng.below(20), 2, 2), Window.square(2, stride: 2))
  mix = channel_mix(input.channels, whole_numbers(edit rng, input.channels, 7))
  layers: List<Layer> = match rng.below(5) {
    0 => [weighted_sum(whole_numbers(edit rng, input.size(), 7)), :relu]
    1 => [mix, :relu, :pool(:average, halving)]
    2 => [mix, :relu, :pool(:max, halving)]
    3 => [mix, :pool(:max, halving)]
    else => [mix, :pool(:max, Window.square(2))]
  }

  Network.new(input, layers + [even_dense(1, 1)])
}

// Multiplying whole numbers by a power of two changes no rounding, so only an overflow can tell.
test "a brighter image's score is higher in proportion, or else isn't finite" (seed: u64) {
  var rng = random.new(seed)
  (network, interval) = (narrow_network(edit rng), 1 + rng.below(20))
  image = whole_numbers(edit rng, network.input_shape().size(), 7)
  for doublings in 1..=13 {
    gain = F32(1 << doublings)
    score = only_score(network, image.map(value => value * gain), interval)
    expect not score.is_finite() or score == only_score(network, image, interval) * gain
  }
}

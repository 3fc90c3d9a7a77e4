import random
import ./helpers {
  Values, blank_convolution, even_dense, halves, random_image, random_network, shape_of, singles,
}
import ./layers { Layer }
import ./model { Image, model_layer }
import ./shapes { Window }
import ./stages { relu }

fn scores_of(
  edit workspace: Workspace,
  network: Network,
  image: [F16],
  interval: Interval = 16,
) -> List<F16> {
  var scores = halves(List.filled(network.output_shape().size(), F32(9)))
  workspace.run(network, image, edit scores, interval)
  scores
}

test "a network has the model's bits, whatever was in the workspace" (kind: Values, seed: u64) {
  var rng = random.new(seed)
  network = random_network(edit rng, kind)
  var workspace = Workspace.new(network)
  workspace.values.fill(F16.from_f32(F32.nan()))
  workspace.scratch.columns.fill([F32.nan(); 16])
  workspace.scratch.blocks.fill(F16.from_f32(F32.nan()))
  for _ in 0..2 {
    (image, interval) = (random_image(edit rng, network, kind), 1 + rng.below(20))
    var expected = Image { shape: network.input_shape(), values: image }
    for layer in network.layers { expected = model_layer(layer, expected, interval) }
    expect scores_of(edit workspace, network, image, interval) == expected.values
  }
}

test "ReLU zeroes what's negative, and keeps a NaN" {
  var values = halves([-2.0, 0.0, 3.0, -F32.infinity(), F32.infinity(), F32.nan()])
  relu(edit values)
  expect singles(values[..5]) == [0.0, 0.0, 3.0, 0.0, F32.infinity()]
  expect values[5].to_f32().is_nan()
}

test "an image or scores of the wrong size are refused" {
  network = Network.new(shape_of(1, 1, 2), [even_dense(2, 1)])
  var workspace = Workspace.new(network)
  var one = halves([0.0]), three = halves([0.0, 0.0, 0.0])
  expect workspace.run(network, halves([1.0]), edit one) fails :wrong_image_size(2)
  expect workspace.run(network, three, edit one) fails :wrong_image_size(2)
  expect workspace.run(network, halves([1.0, 2.0]), edit three) fails :wrong_scores_size(1)

  wider = Network.new(shape_of(1, 1, 2), [even_dense(2, 4)])
  workspace = Workspace.new(wider)
  expect workspace.run(wider, halves([1.0, 2.0]), edit three) fails :wrong_scores_size(4)
}

test "a workspace serves a smaller network, but not a larger one" {
  small = Network.new(shape_of(1, 1, 2), [even_dense(2, 1)])
  large = Network.new(shape_of(1, 1, 2), [even_dense(2, 3)])
  image = halves([1.0, 2.0])
  var roomy = Workspace.new(large), tight = Workspace.new(small)
  expect singles(scores_of(edit roomy, small, image)) == [3.0]
  expect scores_of(edit tight, large, image) fails :workspace_too_small
}

test "a workspace holds one stage's input and output, and a few tiles of columns" {
  layers: List<Layer> = [
    blank_convolution(1, 8, Window.square(3, padding: 1)),
    :relu,
    :pool(:max, Window.square(2, stride: 2)),
    even_dense(8 * 14 * 14, 1),
  ]

  network = Network.new(shape_of(1, 28, 28), layers)
  workspace = Workspace.new(network)
  expect workspace.values.size == 8 * 14 * 14 + 1 and workspace.scratch.columns.size == 9 * 8
  expect workspace_bytes(network) == 2 * workspace.values.size + 9 * (8 * 64 + 32 + 1)
}

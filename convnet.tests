import ./helpers { channel_mix, even_dense, halves, shape_of, singles, weighted_sum }
import ./run_helpers { only_score }

test "a workspace's size is the one for halves, unless bytes are asked for" {
  network = Network.new(shape_of(3, 1, 2), [even_dense(6, 1)])
  expect workspace_bytes(network) == 2 and workspace_bytes(network, :bytes) == 14
}

// The last line of a check's report.
fn verdict_on(network: Network, image: [F32], interval: Interval = 16) -> Text {
  report = check(network, halves(image), Tolerance { relative: 0.01 }, interval)
  "{report}".lines()[network.layers.size]
}

// A convolution prepares 64 filters at a time, so only one of its two banks is over the limit.
test "a run and a check show one filter's overflow, whether it's the first of 65 or the last" {
  odd = each(0, 64)
  weights = List.filled_by(65 * 3, at => if at / 3 == odd { F32(-200) } else { F32(1) })
  network = Network.new(shape_of(3, 1, 1), [channel_mix(3, weights), :relu, even_dense(65, 1)])
  image: [F32; 3] = [0.0, 200.0, 200.0]
  expect only_score(network, image).is_nan()
  expect verdict_on(network, image)
    == "layer 0 is outside the tolerance: NaN against -80000 at channel {odd}, row 0, column 0"
  expect only_score(network, image, 1) == 25_600.0
}

test "average pooling and ReLU hide an output that rounds to minus infinity, but a check doesn't" {
  layers: List<Layer> = [
    channel_mix(2, [200.0, 200.0]),
    :pool(:average, Window.square(2)),
    :relu,
    even_dense(1, 1),
  ]

  network = Network.new(shape_of(2, 2, 2), layers)
  image: [F32; 8] = [-200.0, 100.0, 100.0, 100.0, -200.0, 100.0, 100.0, 100.0]
  expect only_score(network, image).is_nan() and only_score(network, image, 1) == 0.0
  expect check(network, halves(image), Tolerance {}, 1).layers[3].largest.single == 10_000.0
  expect verdict_on(network, image, 1)
    == "layer 0 is outside the tolerance: -Infinity against -80000 at channel 0, row 0, column 0"
}

test "an infinite bias makes an infinite output and not a NaN, and fails a check" {
  (pixel, infinity) = (shape_of(1, 1, 1), F32.infinity())
  high = Network.new(pixel, [weighted_sum([1.0], bias: infinity)])
  low = Network.new(pixel, [weighted_sum([1.0], bias: -infinity), :relu, even_dense(1, 1)])
  expect only_score(high, [1.0]) == infinity and only_score(low, [1.0]) == 0.0
  for network in [high, low] {
    expect verdict_on(network, [1.0]).starts_with("layer 0 is outside the tolerance")
  }
}

test "a run is refused for its scores, then its image, and then a large workspace that doesn't fit" {
  wide = Network.new(shape_of(1, 1, 1), [even_dense(1, 1000)])
  network = Network.new(shape_of(1, 1, 2), [channel_mix(1, [1.0]), even_dense(2, 3)])
  var workspace = Workspace.new(wide)
  expect workspace_bytes(wide) == 2000 and workspace_bytes(network) == 555
  expect not workspace.fits(network)

  for (values, room, expected) in [
    (1, 2, "the network gives 3 scores"),
    (1, 3, "the network takes an image of 2 values"),
    (2, 3, "the workspace was made for a smaller network"),
  ] {
    var scores = halves(List.filled(room, F32(9))), refusal = ""
    workspace.run(network, halves(List.filled(values, F32(1))), edit scores) catch error {
      refusal = "{error}"
    }

    expect refusal == expected and singles(scores) == List.filled(room, F32(9))
  }
}

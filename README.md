# convnet
convnet is a Stet package for running a small image classifier, such as a digit reader or a defect
detector, on a CPU where memory is tight. It keeps weights and activations as half floats, which take
half the room of single precision. A network can have convolutions with padding and stride, ReLU, max
and average pooling, and dense layers.

It doesn't train networks. You bring one that was trained in single precision, and the package
converts it to half precision. That loses some accuracy, so the package also measures how much, layer
by layer, on your own images. Read [the limits](#limits) before you rely on a score or pick a device.

## Convert a network, audit it and run it
Add the package with `stet add DIR local/convnet`, where DIR is this folder. Your program's first
`stet prove` or `stet release` takes a minute or two, since it proves much of the package again.

This program's network says which of an image's two pixels is brighter.

```stet
import half { F16 }
import local/convnet {
  Audit, Normalization, Shape, Tolerance, TrainedConvolution, TrainedDense, TrainedNetwork, Window,
  Workspace,
}

// You'd normally read this from a file, with `convnet.load_trained`.
fn trained_network() -> TrainedNetwork {
  window = Window.square(1)
  gain = TrainedConvolution { channels: 1, filters: 1, window, weights: [2.0], biases: [1.0] }
  normalization = Normalization {
    channels: 1,
    epsilon: 0.25,
    scales: [3.0],
    shifts: [0.5],
    means: [2.0],
    variances: [3.75],
  }

  weights: List<F32> = [1.0, 1e-9, 0.0, 1.0002]
  votes = TrainedDense { inputs: 2, outputs: 2, weights, biases: [0.0, 0.0] }
  TrainedNetwork.new(
    Shape { channels: 1, height: 1, width: 2 },
    [:convolution(gain), :normalization(normalization), :relu, :dense(votes)],
  )
}

fn main() -> u8 {
  // Convert it. `convnet.encode` gives the bytes of the file to ship.
  trained = trained_network()
  conversion = convnet.convert(trained)
  file = convnet.encode(conversion.network)
  Console.print("weights lost, by layer: {conversion.lost_weights}")

  // Audit it, on images like those that it will see.
  images: List<List<F32>> = [[1.0, 0.25], [1.0, 1.0], [0.5, 0.75]]
  var audit = Audit.new(trained, Tolerance { absolute: 0.001 })
  for image in images { audit.add(image) }
  Console.print("{audit.report}")
  if audit.report.verdict is not :passed { return 1 }

  // Run it. Make the buffers once, and reuse them for every image.
  network = convnet.load(file)
  var workspace = Workspace.new(network)
  var scores = List.filled(network.output_shape().size(), F16.from_f32(0.0))
  for image in images {
    workspace.run(network, image.map(F16.from_f32), edit scores)
    is_finite = scores.all(score => score.to_f32().is_finite())
    Console.print(if is_finite { "{image} scores {scores}" } else { "{image} overflowed" })
  }

  0
}
```

It prints this. Rounding lost the weight 1e-9, and turned one narrow win into a tie.

```text
weights lost, by layer: [0, 0, 0, 1]
3 images
layer 1 (1x1x2): off by 0.000000 in image 0 at channel 0, row 0, column 0; 0 images outside the tolerance
layer 2 (1x1x2): off by 0.000000 in image 0 at channel 0, row 0, column 0; 0 images outside the tolerance
layer 3 (2x1x1): off by 0.000400 in image 1 at channel 1, row 0, column 0; 0 images outside the tolerance
image 1 changed its winner: 1 as trained, 0 as converted
passed: every output is within the tolerance
[1, 0.25] scores [2, 0]
[1, 1] scores [2, 2]
[0.5, 0.75] scores [0.5, 1.25]
```

For a larger example, demo/main.stet is a scratch detector that uses every kind of half-precision
layer. Build it with `stet build demo/main.stet -o tmp/demo`.

## What you can rely on
No proof says that a score is accurate. Only an audit, or a [check](#checking-one-image) of one image,
measures that, and only for the images that you give it.

### What's proved
These hold for networks and files:
- A network is accepted exactly when its shapes chain, within the limits on sizes, and it ends with a
  dense layer. Each layer's output has the shape that the formula gives.
- So is a trained network, except that it may end with that dense layer's normalization. Each
  normalization has to be in its place and have the right channels.
- `load` and `load_trained` end without a panic on any bytes.
- `encode` and `encode_trained` write the formats below, and their files load as the same network.

These hold for runs and checks:
- `run` and `run_bytes` end, and never panic, allocate or free.
- `run` fails only if the image or the scores have the wrong size, or the workspace doesn't fit. A
  workspace always fits the network that it was made for. One for bytes fits both kinds of image.
- A convolution's unrolled patches start where the stride and padding put them, and have zeros in
  the padding. Nothing is read from outside the image.
- `check` fails only if the image has the wrong size.

These hold for conversions and audits:
- `convert` ends without a panic, and refuses a network exactly when it has one of the faults under
  "Converting refuses".
- Otherwise it keeps every layer but the normalizations, in order. Each weight and bias is finite,
  and is its folded value rounded once. The counts of lost weights are right.
- An audit refuses an image exactly when it has the wrong size, and that changes nothing. It counts
  the other images, and doesn't pass with none.
- An audit reports on exactly the layers that no normalization follows.

These hold for images that are given as bytes:
- `Scaling.new` ends without a panic on any two lists.
- A scaling is refused exactly when it has one of the faults under "A scaling is refused". Otherwise
  every byte's value is the formula's, and is finite both as a single and as a half.
- Bytes are refused exactly when their number or the scaling's channels are wrong, or a run's scores
  or workspace don't fit. That changes no score and no audit.
- `check_bytes` gives the report that `check` gives for the bytes' values as halves.

### What's proved only given three facts about half floats
- `run` gives the same bits as running the layers one at a time, with a plain loop that does one
  multiply-add for each element (`plain_output` in layers.stet). So pairing, and the shortcuts under
  "Speed", change no score. Nor do earlier images, or anything else in the workspace.
- In those layers, an output of a convolution or a dense layer is NaN if any of its intervals ends
  with a sum that isn't finite. Otherwise it's its total and its bias, rounded once.
- `run_bytes` gives the scores that `run` gives for the bytes' values as halves.
- A check compares each of those layers' outputs with the single-precision reference's. For each
  layer, it finds the largest difference, and the first output that's outside the tolerance.
- A check passes exactly when no output is outside, and then has the scores that `run` gives.
  Otherwise it names the first layer that has such an output.
- An audit compares the converted network's outputs, which end with the scores that `run` gives,
  with the trained reference's. Bytes count as the image of their unrounded values.
- An audit passes exactly when it has an image, and every compared output of every image is within
  the tolerance.

Those claims begin with `if arithmetic_holds()` (arithmetic.stet). It stands for these facts, which
aren't proved because the prover can't follow a rounding that has to be exact:
- The fast single-precision roundings in pairs.stet give the same sums as `F16Pair.mul_add`.
- A multiply-add moves a sum by at most twice its product's size, and is off by at most half a step.
- Converting a half to a single is exact, and rounding keeps numbers in order.

They're tried case by case instead. test/arithmetic.sh converts every half, compares every two halves,
rounds every single, and tries one product in a thousand on every sum. slow/every_product.stet, which
is run by hand, tries every product on every sum. In both, one pair of factors stands for all that
have the same product. A sum of 0 can hold a tiny residue, of which only the largest and the smallest
are tried.

### What's only tested
- The plain loops that the proofs compare a run with mean what SPEC.md does, and a multiply-add is
  rounded once. Layers and whole networks are compared bit for bit with a separate slow model.
- An overflow lasts to the end of its interval, and its NaN reaches every score that depends on it.
- The single-precision references are right. Every check's and audit's verdict relies on them.
- A check, an audit and the two encoders don't panic.
- Rounding a weight, a bias or an image's value gives the nearest half. The proofs stop at
  `F16.from_f64` and `F16.from_f32`. The first is tried on and beside every tie between two halves.
- An audit reports the right largest differences, counts outside, first failure and changed winners,
  and the same ones for bytes as for their values.
- A damaged file is refused, for the right reason and at the right offset.
- Every other refusal names the right reason, and the right layer, weight, channel, buffer or number.
- A report has the right text, and `workspace_bytes` gives the right size.
- A convolution leaves the fast methods just where "Speed" says.
- The benchmark's networks get the scores that they got before the package was tuned.
- A program that imports the package can be released, with the exception under "Panics".
  slow/importers.sh, which is run by hand, tries six, including each example here.

## The calls in detail
### Converting
A trained network has the same layers as a converted one, in single precision, and can also have batch
normalizations. A normalization has to directly follow a convolution or a dense layer, and have its
channels. A dense layer's outputs are its channels, and the final one may have a normalization too.

`convert` folds each normalization into the layer before it. With
`k = scale / sqrt(variance + epsilon)`, a weight becomes `weight * k`, and a bias becomes
`(bias - mean) * k + shift`. That's done in double precision, and each is then rounded once to the
nearest half, with ties to even. `lost_weights` counts the nonzero weights that rounding made zero.

**Converting refuses** a number that isn't finite, a variance plus epsilon that isn't above zero, and
a weight or a bias that would round to infinity. It names the earliest such layer. Conversions and
audits count layers as the trained network does. A check counts the converted network's own, which
have no normalizations.

### Auditing
An audit runs the converted network on each image rounded to halves, and the trained one on the image
as you gave it, in single precision. It compares their outputs after every layer that no normalization
follows. An output is within the tolerance if it's off by at most `absolute + relative * |reference|`.
An infinity or a NaN never is.

You can read `audit.report` after any image. If the audit hasn't passed, its verdict is `:no_images`,
or the first image, layer and position that failed. A changed winner doesn't fail an audit, so look at
`changed_winners` too. The winner is the highest score, or the first on a tie. Scores with a NaN have
none, which always counts as changed.

### Running
An image in halves or singles is stored by channel, then row, then column.

A run adds up 16 products in half precision before it moves their sum to a single-precision total.
That number is the **interval**, and you can pass another as the last argument of a run, a check or
`Audit.new`. A shorter one drifts less, and is less likely to overflow.

### Checking one image
A check runs a half-precision network in single precision too, so it needs no trained network. It
takes a tolerance as an audit does, and reports on every layer. Its reference starts from the same
half-float weights and image, so only an audit shows what you lost in rounding those.

```stet
import half { F16 }
import local/convnet { Convolution, Dense, Layer, Network, Shape, Tolerance, Window }

fn halves(numbers: [F32]) -> List<F16> { numbers.map(F16.from_f32) }

fn main() {
  // This network is written directly in halves.
  (weights, biases) = (halves([-1.0, 1.0, -1.0, 1.0]), halves([0.0]))
  edges = Convolution { channels: 1, filters: 1, window: Window.square(2), weights, biases }
  votes = Dense.new(2, 2, halves([1.0, 0.0, 0.0, 1.0]), halves([0.0, 0.0]))
  layers: List<Layer> = [:convolution(edges), :relu, :dense(votes)]
  network = Network.new(Shape { channels: 1, height: 2, width: 3 }, layers)

  image = halves([0.0, 1.0, 0.5, 0.0, 1.0, 0.5])
  report = convnet.check(network, image, Tolerance { absolute: 0.001, relative: 0.01 })
  Console.print("{report}")
  if report.verdict is :failed(layer, output) { Log.line("look at layer {layer}: {output}") }
}
```

### Taking a camera's bytes
Cameras and image decoders give bytes row by row from the top, each row from the left, with a pixel's
channels together. Hand them over as they are, with the means and deviations that you trained with.

```stet
import half { F16 }
import local/convnet { Dense, Network, Scaling, Shape, Tolerance, Workspace }

fn halves(numbers: [F32]) -> List<F16> { numbers.map(F16.from_f32) }

fn main() {
  // This network's score is how much redder the left pixel is than the right one.
  redder = Dense.new(6, 1, halves([1.0, -1.0, 0.0, 0.0, 0.0, 0.0]), halves([0.0]))
  network = Network.new(Shape { channels: 3, height: 1, width: 2 }, [:dense(redder)])

  // Make the scaling and the buffers once. With `:bytes`, a workspace has room for an image's values.
  scaling = Scaling.new(means: [0.485, 0.456, 0.406], deviations: [0.229, 0.224, 0.225])
  Console.print("the workspace takes {convnet.workspace_bytes(network, :bytes)} bytes")  // 14
  var workspace = Workspace.new(network, :bytes)
  var scores = List.filled(network.output_shape().size(), F16.from_f32(0.0))

  // A red pixel, and then a blue one.
  frame: List<u8> = [255, 0, 0, 0, 0, 255]
  workspace.run_bytes(network, frame, scaling, edit scores)
  Console.print("{scores}")  // [4.3671875]

  report = convnet.check_bytes(network, frame, scaling, Tolerance { relative: 0.01 })
  Console.print("{report}")
}
```

A byte's value is `(byte / 255 - mean) / deviation`, with each step in single precision, and
`scaling.value(channel, byte)` gives it. A run and a check round it to the nearest half, with ties to
even. `audit.add_bytes(frame, scaling)` takes the unrounded values as an image, and one audit can have
both kinds. Files don't hold a scaling, so keep its numbers with your network.

**A scaling is refused** if a channel doesn't have both a mean and a deviation, if either isn't
finite, if a deviation isn't above zero, or if any byte's value would round to an infinite half. The
error names the first such channel.

An image is refused if the scaling doesn't have the network's channels, or else if it has the wrong
number of bytes. The error gives the right number. A workspace that was made for halves runs bytes
only if it has the room, which `fits(network, :bytes)` tells you.

## The file formats
Numbers are little-endian, and are unsigned 16-bit integers unless they're marked. Weights and biases
are IEEE half floats, in PyTorch's order. A file has the letters `HFCN`, the version (1), the input's
channels, height and width, the number of layers (32 bits), and then the layers.

| Layer | Its code | What follows the code |
|-|-|-|
| Convolution | 1 | channels, filters, window, weights `[filter][channel][row][column]`, biases |
| ReLU | 2 | nothing |
| Max pooling | 3 | window |
| Average pooling | 4 | window |
| Dense | 5 | inputs (32 bits), outputs, weights `[output][input]`, biases |

A window is its kernel size, padding and stride going down, and then the same three going across.

A trained network's file has the letters `HFCT`, and its weights and biases are IEEE single-precision
floats. It can also have layers with code 6, which is a normalization. What follows that code is the
channels, and then as singles the epsilon, all the scales, all the shifts, all the means and all the
variances. `load` and `load_trained` refuse each other's files.

## Limits
### Sizes
Every size has to fit its field in the file. In each direction, a window's output has the size
`(input + 2 * padding - kernel) / stride + 1`, rounded down, which has to be from 1 to 65,535. Max
pooling needs less padding than its kernel size.

### Accuracy
- **A sum can overflow, so test that your scores are finite.** A half can't pass 65,504. An output of
  a convolution or a dense layer is NaN if any of its half-precision sums isn't finite, whether from an
  overflow or from an infinite input or weight. ReLU and pooling pass a NaN on, so every score that
  depends on it is NaN too. A shorter interval or smaller inputs may help.
- **A finite score can still hide an infinity.** If an output's sums are all finite, but its total and
  bias are too large for a half, it rounds to an infinity. ReLU and pooling take that as a number, so
  ReLU makes minus infinity 0, and max pooling can drop it. Average pooling and then ReLU make it 0
  even where the true average is positive. The score doesn't show that, but a check does.
- **A run doesn't warn of drift or of underflow.**
- **Very long sums drift in single precision too,** and a check doesn't show that properly. The
  average of a flat 1024x1024 image can be off by 1% in both paths, so the check passes. With a dense
  layer of that many inputs, it may be the reference that's wrong.

### Memory
- A workspace holds one layer's input and output, up to 128 unrolled patches, and a regrouped copy of
  up to 64 filters. A ReLU or a 2x2 max pooling after a convolution needs no room of its own.
  `workspace_bytes(network)` gives the size, which leaves out your image and scores.
- A workspace for bytes takes at most 2 bytes more for each of the image's bytes, and often less, since
  later layers reuse that room. A scaling takes 8 bytes for each channel.
- A run takes 26 to 30 KB of stack.
- A check allocates buffers of its own. An audit keeps both networks, and a second copy of the trained
  dense weights. Only its list of changed winners grows.
- Running out of memory ends the program, even in a call that's proved not to panic.

### Files that you don't trust
- Files have no checksum. One with a damaged weight still loads, and can pass a check or an audit,
  since both paths use that weight. If a file could be damaged on its way, verify it yourself.
- Loading can take 70 times a file's size in memory, so limit that size.
- Look at `network.input_shape()` as well as `workspace_bytes`. A file of 46 bytes can ask for a 26 GB
  image and an 8-byte workspace. Neither number limits the time that pooling with a large window takes.

### Speed
A CPU has to emulate the half-float multiply-add, so what half precision saves is memory. Two shortcuts
keep that cheap. Where no sum can overflow, the multiply-add is rounded in a few single-precision
instructions. And with an interval of at most 64, a single-precision estimate finds the outputs that
ReLU or 2x2 max pooling is sure to discard, so that they aren't worked out.

bench/main.stet times networks of 3x3 convolutions, each with ReLU and max pooling. These times are
for one core of a 2 GHz Xeon.

| Input | Filters | Workspace | With AVX-512 | With AVX2 |
|-|-|-|-|-|
| 1x28x28 | 8, 16 | 26 KB | 0.04 ms | 0.07 ms |
| 3x32x32 | 16, 32, 64 | 87 KB | 0.22 ms | 0.49 ms |
| 3x224x224 | 16, 32, 64, 64 | 750 KB | 13 ms | 28 ms |

A run on bytes takes about as long as one on their halves. Auditing an image takes as long as checking
it, or half as long again if a large dense layer is most of the work.

**An x86 processor without AVX2 takes about 100 to 200 times as long** as one with AVX-512, and many
Atoms and Celerons in small devices have none. With the newer instructions hidden, a 3x32x32 image took
25 ms, against 0.11 ms with AVX-512. All the times here are for x86 alone. No other processor has
been timed, so time your network on a device before you pick it.

**One large value can make a layer take about 20 times as long.** A convolution or a dense layer is
only fast while

    largest input * largest weight * interval <= 30,000

Ignore signs, and if an output has fewer products than the interval, use that number in its place. An
infinity or a NaN is always over the limit. Each layer is judged on each image, by its own inputs, so
a later one's are the outputs of the layer before it. Under the limit, no sum can overflow.

With weights up to 0.5 and the usual interval of 16, inputs can reach 3,750. So one pixel of 4,095,
from a 12-bit sensor, slows the whole layer. To stay under the limit:
- Pass a shorter interval. Here 14 is short enough. It changes how the scores are rounded.
- Or train on smaller inputs, such as pixels from 0 to 1, and clip any that are brighter. Dividing the
  inputs is no help if you multiply the weights to make up for it.

**Tiny values can be slow too.** A convolution whose inputs are all below 1e-7 takes up to 50 times as
long. Trained weights near 1e-39, as weight decay can leave them, made an audit six times as slow.

### Panics
Some mistakes in a call panic. Those are a layer with the wrong number of weights, biases or a
normalization's numbers, a tolerance that's negative or isn't finite, and a size, an interval or a
channel that's out of range.

**Don't say `must not panic` in a program that imports the package.** Its release is refused if it
runs or converts a network, although those calls are proved not to panic. It's also refused for
`Workspace.new`, a check, an audit or either encoder. Say `must only panic explicitly` instead. You can
then load, convert, make a workspace and run in a function that says `claim never panics`, and make
the other calls from elsewhere.

```stet
must only panic explicitly

import half { F16 }
import io
import local/convnet { Scaling, Workspace }

// The scores of a black image, given as halves and then as bytes.
fn black_scores(file: [u8], means: [F32], deviations: [F32]) -> (List<F16>, List<F16>) {
  claim never panics

  network = if file.starts_with("HFCT") {
    convnet.convert(convnet.load_trained(file)).network
  } else {
    convnet.load(file)
  }

  (inputs, outputs) = (network.input_shape().size(), network.output_shape().size())
  (scaling, zero) = (Scaling.new(means, deviations), F16.from_f32(0.0))
  var workspace = Workspace.new(network, :bytes)
  var of_halves = List.filled(outputs, zero), of_bytes = List.filled(outputs, zero)
  workspace.run(network, List.filled(inputs, zero), edit of_halves)
  workspace.run_bytes(network, List.filled(inputs, u8(0)), scaling, edit of_bytes)
  (of_halves, of_bytes)
}

fn main() {
  scores = black_scores(io.read_stdin(), means: [0.0], deviations: [1.0])
  Console.print("{scores}")
}
```

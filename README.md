# convnet
Runs small convolutional networks, such as digit or defect classifiers, with half-float weights and
activations. It has convolutions with padding and stride, ReLU, max and average pooling, and dense
layers. A checking mode runs the network in single precision too, and shows which layer loses
accuracy.

## Using it
Add the package with `stet add DIR local/convnet`, where DIR is this folder. Your program's first
`stet prove` or `stet release` takes a minute or two, since it proves much of the package again.

```stet
import half { F16 }
import local/convnet { Convolution, Dense, Layer, Network, Shape, Tolerance, Window, Workspace }

fn halves(numbers: [F32]) -> List<F16> { numbers.map(number => F16.from_f32(number)) }

fn main() {
  // Describe a network once. `encode` gives the bytes of its file.
  edges = Convolution {
    channels: 1,
    filters: 1,
    window: Window.square(2, padding: 0, stride: 1),
    weights: halves([-1.0, 1.0, -1.0, 1.0]),
    biases: halves([0.0]),
  }

  votes = Dense.new(2, 2, halves([1.0, 0.0, 0.0, 1.0]), halves([0.0, 0.0]))
  layers: List<Layer> = [:convolution(edges), :relu, :dense(votes)]
  file = convnet.encode(Network.new(Shape { channels: 1, height: 2, width: 3 }, layers))

  // Load it, and allocate the buffers. Reuse them for every image.
  network = convnet.load(file)
  var workspace = Workspace.new(network)
  var scores = List.filled(network.output_shape().size(), F16.from_f32(0.0))

  image = halves([0.0, 1.0, 0.5, 0.0, 1.0, 0.5])
  workspace.run(network, image, edit scores)
  Console.print("{scores}")  // [2, 0]

  // See how far each layer is from single precision.
  report = convnet.check(network, image, Tolerance { absolute: 0.001, relative: 0.01 })
  Console.print("{report}")
  if report.verdict is :failed(layer, output) { Log.line("look at layer {layer}: {output}") }
}
```

demo/main.stet is a scratch detector that uses every kind of layer. Build it with
`stet build demo/main.stet -o tmp/demo`.

- **Images** are stored by channel, then row, then column.
- **The interval** is an optional last argument of `run` and `check`, and is 16 unless you pass one.
  That many products are added in half precision before their sum moves to a single-precision
  total. A shorter one drifts less, and is less likely to pass 65,504 and become infinite.
- **An output is within the tolerance** if it's off by at most `absolute + relative * |reference|`.
  An infinity or a NaN never is. The reference starts from the same half-float weights and image, so
  it doesn't show what you lost in rounding those.
- **Very long sums drift in single precision too,** and a check doesn't show that properly. The
  average of a flat 1024x1024 image can be off by 1% in both paths, so the check passes. With a dense
  layer of that many inputs, it may be the reference that's wrong.
- **Memory.** A workspace holds one layer's input and output, up to 128 unrolled patches, and a
  regrouped copy of up to 64 filters. A ReLU or a 2x2 max pooling after a convolution needs no room
  of its own. `workspace_bytes(network)` gives the size. A run also takes about 25 KB of stack, and
  `check` allocates buffers of its own.
- **If you don't trust a file,** look at `network.input_shape()` as well as `workspace_bytes`, which
  leaves out the image. A file of 46 bytes can ask for a 26 GB image and an 8-byte workspace. Neither
  number limits the time that pooling with a large window takes.

## The file format
Numbers are little-endian, and are unsigned 16-bit integers unless they're marked. Weights and biases
are IEEE half floats, in PyTorch's order. A file has the letters `HFCN`, the version (1), the input's
channels, height and width, the number of layers (32 bits), and then the layers.

| Layer | Its code | What follows the code |
|-|-|-|
| Convolution | 1 | channels, filters, window, weights `[filter][channel][row][column]`, biases |
| ReLU | 2 | nothing |
| Max pooling | 3 | window |
| Average pooling | 4 | window |
| Dense | 5 | inputs (32 bits), outputs, weights `[output][input]`, biases |

A window is its kernel size, padding and stride going down, and then the same three going across. In
each direction, the output's size is `(input + 2 * padding - kernel) / stride + 1`, rounded down. It
has to be from 1 to 65,535. Max pooling needs less padding than its kernel size, and the last layer
has to be dense.

## Speed
bench/main.stet times networks of 3x3 convolutions, each with ReLU and max pooling. These times are
for one core of a 2 GHz Xeon. bench/load.stet times a caller with three other networks.

| Input | Filters | Workspace | With AVX-512 | With AVX2 |
|-|-|-|-|-|
| 1x28x28 | 8, 16 | 26 KB | 0.04 ms | 0.07 ms |
| 3x32x32 | 16, 32, 64 | 87 KB | 0.22 ms | 0.49 ms |
| 3x224x224 | 16, 32, 64, 64 | 750 KB | 13 ms | 28 ms |

A CPU has to emulate the half-float multiply-add, so what half precision saves is memory. Two things
keep that cheap, and neither changes a bit of any score.
- Where no sum can overflow, the multiply-add is rounded in a few single-precision instructions
  (pairs.stet). A layer with an infinity, a NaN or values near the limit uses `F16Pair.mul_add`,
  and takes about 20 times as long.
- A single-precision estimate finds the outputs that ReLU or 2x2 max pooling is sure to discard, and
  those aren't worked out (estimates.stet). That needs an interval of at most 64.

## What's proved
These rest on nothing else:
- Every layer of a network has the output shape that the formula gives. A list of layers is accepted
  exactly when its shapes chain, within the limits above, and it ends with a dense layer.
- Each patch starts where the stride and padding put it, and unrolls to its values in order, with
  zeros in the padding. Nothing is read from outside the image.
- `run` never panics, allocates or frees, and it ends. It fails only if a buffer has the wrong size.
- `load` ends without a panic on any bytes.
- `encode` writes the format above, and `load` reads that back as the same network.
- `check` fails only if the image has the wrong size.
- Given a layer's outputs from both paths, the check finds the largest difference, and the first
  output that's outside the tolerance if there is one. It passes only if no layer has one, and
  otherwise names the first layer that does.

These rest on the facts about half floats that the next section lists:
- The paired loops of a convolution and of a dense layer have the bits of a plain loop with one
  multiply-add for each element (`plain_dot` in plain.stet). The method that's picked for each
  product applies to it, and no sum overflows in a layer that's judged safe.
- An estimate is within its margin of the plain loop's total (bound.stet), so the outputs that are
  skipped are ones that ReLU or pooling would have discarded.
- `run` gives the scores that the plain layers give, one after another (`plain_output` in
  layers.stet). So they don't depend on earlier images, or on anything else in the workspace.
- For each layer, a check compares those same outputs with the reference's. If it passes, its scores
  are the ones that `run` gives.

## Where the proofs stop
The prover can't follow a rounding that has to be exact. So these facts aren't proved, and the claims
that need them begin with `if arithmetic_holds()` (arithmetic.stet):
- The short roundings give `F16Pair.mul_add`'s sums.
- A multiply-add moves a sum by at most twice its product's size, and is off by at most half a step.
- Converting a half to a single is exact, and rounding keeps numbers in order.

They're tried case by case instead.
- test/arithmetic.sh converts every half, compares every two halves, and rounds every single. It
  tries one product in a thousand on every sum.
- slow/every_product.stet tries every product on every sum. It takes half an hour on four cores, so
  the gate doesn't run it. **Run it after you change a rounding in pairs.stet,** since the proofs
  won't notice.
- In both, one pair of factors stands for all that have the same product. A sum of 0 can hold a tiny
  residue, of which only the largest and the smallest are tried.

## What's only tested
- That the plain layers mean what SPEC.md does, and that a multiply-add is rounded once. Each layer,
  and whole networks, are compared bit for bit with a slow model that was written separately.
- That the reference is right, and that `check` and `encode` don't panic.
- That a damaged file is refused, for the right reason and at the right offset.
- Which layer and reason are named when shapes don't chain, and which buffer when one is wrong.
- A report's text, and the size that `workspace_bytes` gives.
- That the optimized code gives the untuned package's scores on the benchmark's networks.
- That a program which imports the package can be released. slow/importers.sh tries three, and takes
  too long for the gate. **Run it after you change a claim or a proof,** since a proof can pass here
  and fail there.

No bound on the drift is proved. `check` measures it for the image that you give it.

A `Convolution` or a `Dense` with the wrong number of weights or biases panics where you make it, as
does a size, an interval or a tolerance that's out of range. Those are checked at run time.

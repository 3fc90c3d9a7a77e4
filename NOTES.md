# Notes

## Open questions
None.

## Rules that must always hold
1. Each layer's output has the shape that the usual formula gives, and a network whose shapes don't
   chain is refused when it loads.
2. A run never panics, and gives exactly the bits that its layers would give one at a time, with a
   plain loop that does one multiply-add for each element. Nothing that it pairs, skips or does in one
   stage changes a score, and nor do the images that went through its buffers before.
3. Unrolled columns read zero in the padding, and nothing is read from outside the image.
4. Once its work buffers are made, running an image never allocates or frees memory.
5. A score that depends on a half-precision sum that overflowed is NaN.
6. A check or an audit measures the very scores that a run gives. It passes only if every output that
   it compares, of every image, is within the tolerance, and it names the layer and the position of
   one that isn't. A check compares every layer.
7. No file, however damaged, can crash loading or converting, and both kinds of file read back as they
   were written.
8. Every converted weight and bias is the finite half nearest its folded value.
9. An image given as bytes gets exactly the scores and reports that its values get.
10. Making a scaling never panics, whatever its two lists hold, and no byte has an infinite or NaN
    value under one that was accepted.
11. A program that imports the package can be released, unless it says `must not panic`. One that
    runs or converts a network can say `must only panic explicitly` instead, and make those calls in
    a function that says `claim never panics`.

## Other rules
- Layers and positions are counted from 0.
- Dense layers may come before the last one.
- Max pooling ignores the padding, and average pooling counts it as zeros.
- An average is summed in single precision.
- Weights and biases that aren't finite are loaded. A bias is in no half-precision sum, so an infinite
  one makes an infinite output, and not a NaN.
- A layer's difference in a check includes the drift from the layers before it.
- A report shows each difference to six places, or with an exponent if it's smaller than that. Only
  an exact layer is off by 0.
- A workspace serves any network that each of its buffers is large enough for. `fits` says which
  those are, and comparing `workspace_bytes` doesn't.
- A run on halves names a wrong number of scores first, then a wrong image size, and then a workspace
  that doesn't fit. One on bytes names a wrong scaling or a wrong number of bytes before any fault in
  the scores or the workspace. A run that's refused changes no score.
- A file with bytes after its last layer is refused for those, even if its shapes don't chain either.
- A file that's too short to have its four letters is refused as the wrong kind of file, and not as
  cut short.
- A normalization that's both out of place and of the wrong channels is refused as out of place.
- A trained network with numbers that aren't finite can be made, written and loaded. Only converting
  refuses it. Loading needn't keep a NaN's sign or payload.
- Within a layer, converting refuses a number that isn't finite before anything else, and a weight
  before a bias. It names the first one, counting through the layer's weights in the file's order.
- If a normalization has a bad number, the weights and biases that are folded without that number
  are still judged first. So one that's too large is named before the normalization.
- A weight counts as lost only if it wasn't zero after folding, so a scale of 0 loses none. It's
  counted under its own layer, and not the normalization's. Biases aren't counted.
- In an audit, 0 and -0 tie for the winner, and an infinite score can win.
- Within a channel, a scaling is refused for a missing mean or deviation, then for a number that isn't
  finite, then for its deviation, and then for a byte's value. Every byte counts, whether or not an
  image will have it.
- A scaling with no channels can be made, and suits no network.

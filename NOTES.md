# Notes

## Open questions
None.

## Rules that must always hold
1. Each layer's output has the shape that the usual formula gives, and a network whose shapes don't
   chain is refused when it loads.
2. The paired inner loop gives exactly the same bits as a plain loop with one multiply-add for each
   element.
3. Unrolled columns read zero in the padding, and nothing is read from outside the image.
4. A check passes only if every output of every layer is within the tolerance. Otherwise it names
   the layer and the position that failed.
5. Once I have my work buffers, running an image never allocates or frees memory.
6. An image's scores don't depend on the images that went through the buffers before it.
7. A damaged network file can't crash the loader, and a file reads back as it was written.
8. A run never panics, and gives the scores that its layers would give one at a time. Nothing that
   it skips or does in one stage changes a bit of them.
9. A check measures the scores that a run gives.
10. A program that imports the package can be released, unless it says `must not panic`. One that
    runs or converts a network can say `must only panic explicitly` instead, and make those calls in
    a function that says `claim never panics`.
11. Every converted weight and bias is the finite half nearest its folded value.
12. An audit measures the very scores that the converted network's run gives, and passes only if
    every compared output of every image is within the tolerance.
13. No trained file can crash loading or converting, and one reads back as written.
14. An image given as bytes gets exactly the scores and reports that its values get.
15. No byte has an infinite or NaN value under a scaling that was accepted.
16. Taking images as bytes costs no time or memory to callers who keep to halves.
17. A score that depends on a half-precision sum that overflowed is NaN.
18. Showing overflows changes no score or report, and costs no time or memory, where every
    half-precision sum is finite.
19. Making a scaling never panics, whatever its two lists hold.

## Other rules
- Layers and positions are counted from 0.
- Dense layers may come before the last one.
- Max pooling ignores the padding, and average pooling counts it as zeros.
- A bias is added to the single-precision total, which is then rounded to half precision once.
- An average is summed in single precision.
- ReLU and pooling pass a NaN on. An infinite output is a number to them, so ReLU makes minus infinity
  0, and max pooling can drop it.
- Weights and biases that aren't finite are loaded. A bias is in no half-precision sum, so an infinite
  one makes an infinite output, and not a NaN.
- A layer's difference in a check includes the drift from the layers before it.
- A report shows each difference to six places, or with an exponent if it's smaller than that. Only
  an exact layer is off by 0.
- A check that fails names the first output that's outside the tolerance, which needn't be the one
  with the largest difference. It still reports every layer.
- A workspace serves any network that each of its buffers is large enough for. `fits` says which
  those are, and comparing `workspace_bytes` doesn't.
- A file with bytes after its last layer is refused.
- A normalization that's both out of place and of the wrong channels is refused as out of place.
- A trained network with numbers that aren't finite can be made, written and loaded. Only converting
  refuses it. Loading needn't keep a NaN's sign or payload.
- Within a layer, converting refuses a number that isn't finite before anything else, and a weight
  before a bias. It names the first one, counting through the layer's weights in the file's order.
- If a normalization has a bad number, the weights and biases that are folded without that number
  are still judged first. So one that's too large is named before the normalization.
- A weight counts as lost only if it wasn't zero after folding, so a scale of 0 loses none. It's
  counted under its own layer, and not the normalization's. Biases aren't counted.
- In an audit, 0 and -0 tie for the winner, and an infinite score can win.
- Within a channel, a scaling is refused for a missing mean or deviation, then for a number that isn't
  finite, then for its deviation, and then for a byte's value. Every byte counts, whether or not an
  image will have it.
- A scaling with no channels can be made, and suits no network.
- A run on bytes names a wrong scaling or a wrong number of bytes before any fault in the scores or
  the workspace.
- A workspace that was made for halves runs bytes too, if it happens to have the room.

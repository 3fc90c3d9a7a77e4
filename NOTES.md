# Notes

## Open questions
- SPEC.md speaks of "a final dense layer". A network has to end with one, but may have others before
  it, as LeNet does. Should those be refused?
- SPEC.md doesn't say what pooling does with padding. It follows PyTorch: max pooling ignores the
  padding, and average pooling counts it as zeros.
- SPEC.md states no tolerance, so the caller states one for each check.
- SPEC.md calls for a paired fused multiply-add. The loop still has one, with `F16Pair.mul_add`'s
  bits, but it only calls that for a layer that might overflow, as it's ten times slower on a CPU.
  Otherwise it rounds each pair in single precision, and the unrolled columns hold their halves as
  singles. A convolution also skips the outputs that ReLU or pooling would discard. Is that within
  the method that the spec means?
- SPEC.md has totals and the reference in single precision, so averages are summed that way too. On
  a flat image of 0.1, a 224x224 average is off by 0.06%, 1024x1024 by 1%, and 5000x5000 by 16%. The
  reference makes the same error, so a check passes. It also drifts by 1% on a dense layer with a
  million inputs, and then blames the half path, which was nearer. Should averages and the reference
  be summed in double precision? That would change the last bit of some of today's scores.
- A file has no checksum, so one with a damaged weight loads, and a check can pass, since both paths
  use that weight. Should the format get one, as version 2?
- A file of 70 bytes can pad an image and then pool it, so that a run takes 9 s in 1.4 MB of
  workspace. The time grows with the square of that size. If files can come from strangers, should
  `load` take a limit on a run's work?

## Rules that must always hold
1. Each layer's output has the shape that the usual formula gives, and a network whose shapes don't
   chain is refused when it loads.
2. The paired inner loop gives exactly the same bits as a plain loop with one multiply-add for each
   element.
3. Unrolled columns read zero in the padding, and nothing is read from outside the image.
4. A check passes only if every output of every layer is within the tolerance. Otherwise it names
   the layer and the position that failed.
5. Once I have my work buffers, running an image never allocates or frees memory.
6. An image's scores don't depend on the images that went through the buffers before it.
7. A damaged network file can't crash the loader, and a file reads back as it was written.
8. A run never panics, and gives the scores that its layers would give one at a time. Nothing that
   it skips or does in one stage changes a bit of them.
9. A check measures the scores that a run gives.
10. A program that imports the package can be released.

## Other rules
- Layers and positions are counted from 0.
- A bias is added to the single-precision total, which is then rounded to half precision once.
- An average is summed in single precision.
- ReLU and pooling pass a NaN on. Weights that aren't finite are loaded, and left for a check to find.
- A layer's difference in a check includes the drift from the layers before it.
- A report shows each difference to six places, or with an exponent if it's smaller than that. Only
  an exact layer is off by 0.
- A check that fails names the first output that's outside the tolerance, which needn't be the one
  with the largest difference. It still reports every layer.
- A workspace serves any network that each of its buffers is large enough for. `fits` says which
  those are, and comparing `workspace_bytes` doesn't.
- A file with bytes after its last layer is refused.

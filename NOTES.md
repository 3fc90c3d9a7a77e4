# Notes

## Open questions
- SPEC.md speaks of "a final dense layer". A network has to end with one, but may have others before
  it, as LeNet does. Should those be refused?
- SPEC.md doesn't say what pooling does with padding. It follows PyTorch: max pooling ignores the
  padding, and average pooling counts it as zeros.
- SPEC.md states no tolerance, so the caller states one for each check.

## Rules that must always hold
1. Each layer's output has the shape that the usual formula gives, and a network whose shapes don't
   chain is refused when it loads.
2. The paired inner loop gives exactly the same bits as a plain loop with one multiply-add for each
   element.
3. Unrolled columns read zero in the padding, and nothing is read from outside the image.
4. A check passes only if every output of every layer is within the tolerance. Otherwise it names
   the layer and the position that failed.
5. Once I have my work buffers, running an image never allocates or frees memory.
6. An image's scores don't depend on the images that went through the buffers before it.
7. A damaged network file can't crash the loader.

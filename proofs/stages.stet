// Why a stage gives what its layers would, one after another.
part of stages

proof fn shrinks_by_pooling(network: Network, start: Int, end: Int, finish: Finish) {
  require 0 <= start < end <= network.layers.size, finish_of(network, start, end) == finish
  decreases end - start

  (first, last) = (network.shapes[start + 1], network.shapes[end])

  claim last.channels == first.channels
  claim last.height == first.height / finish.side() and last.width == first.width / finish.side()

  if end > start + 1 and finish_of(network, start, end - 1) is some(earlier) {
    shrinks_by_pooling(network, start, end - 1, earlier)
    prove expected_shape(network.layers[end - 1], network.shapes[end - 1]) == last
  }
}

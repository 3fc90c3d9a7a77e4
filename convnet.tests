import ./helpers { even_dense, shape_of }

test "a workspace's size is the one for halves, unless bytes are asked for" {
  network = Network.new(shape_of(3, 1, 2), [even_dense(6, 1)])
  expect workspace_bytes(network) == 2 and workspace_bytes(network, :bytes) == 14
}

import half { F16 }
import ./helpers { halves }
import ./inference { Workspace }
import ./multiply { Interval }
import ./network { Network }

// Room for a network's scores. It starts with nines, so that a score which isn't written shows.
pub fn stale_scores(network: Network) -> List<F16> {
  halves(List.filled(network.output_shape().size(), F32(9)))
}

// Runs a network in a workspace that may have been used before.
pub fn scores_in(
  edit workspace: Workspace,
  network: Network,
  image: [F16],
  interval: Interval = 16,
) -> List<F16> {
  var scores = stale_scores(network)
  workspace.run(network, image, edit scores, interval)
  scores
}

// Runs a network in a new workspace.
pub fn scores_of(network: Network, image: [F16], interval: Interval = 16) -> List<F16> {
  var workspace = Workspace.new(network)
  scores_in(edit workspace, network, image, interval)
}

pub fn only_score(network: Network, image: [F32], interval: Interval = 16) -> F32 {
  scores_of(network, halves(image), interval)[0].to_f32()
}

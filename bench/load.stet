// Times a caller that classifies digits, photos and surface scans, and checks every hundredth one.
// `load save DIR` writes the three network files, and `load run DIR` uses them. It prints a digest
// of every score and report, so that two builds can be compared, and logs the times.
import convnet { Network, Tolerance, Workspace }
import half { F16 }
import io
import random
import ./networks { Job, jobs, mix, network_of }

fn classify(edit rng: random.Rng, job: Job, network: Network) {
  var workspace = Workspace.new(network)
  var scores = List.filled(network.output_shape().size(), F16.from_f32(0.0))
  var image = List.filled(job.input.size(), F16.from_f32(0.0))
  var digest: u64 = 0, running = 0s, checking = 0s
  for index in 0..job.images {
    for edit pixel in image { pixel = F16.from_f32(F32(rng.float())) }
    start = Clock.monotonic()
    workspace.run(network, image, edit scores)
    ran = Clock.monotonic()
    running += ran - start
    for score in scores { digest = mix(digest, score.bits()) }
    if index % 100 == 0 {
      report = convnet.check(network, image, Tolerance { absolute: 0.02, relative: 0.01 })
      checking += Clock.monotonic() - ran
      for byte in "{report}".bytes { digest = mix(digest, byte) }
    }
  }

  Console.print("{job.name}: {digest}")
  bytes = convnet.workspace_bytes(network)
  Log.line("{job.name}: {running} to run, {checking} to check, {bytes} bytes of workspace")
}

fn main() -> u8 {
  [command, folder] = Env.args() else {
    Log.line("usage: load (save | run) DIR")
    return 2
  }

  var rng = random.new(1)
  if command == "save" {
    for job in jobs() {
      io.save(
        "{folder}/{job.name}.hfcn",
        convnet.encode(network_of(edit rng, job.input, job.steps)),
      )
    }
  } else {
    networks = jobs().map(job => convnet.load(io.read("{folder}/{job.name}.hfcn")))
    for index, job in jobs() { classify(edit rng, job, networks[index]) }
  }

  0
}

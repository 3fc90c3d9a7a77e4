# Reviews

## 2027-01-07, of 9b6b1cf
No bug was found. This review looked where the one below didn't, and that one's gaps still stand.

### What I tried
- **The facts that the proofs assume.** slow/every_product.stet passes. So did 400 million random
  multiply-adds, which had the factors and the residues that it leaves out.
- **Other builds.** 3,000 random trained networks were converted, run, checked and audited, on halves
  and on bytes. They gave the plain build's files, scores and reports with `--min`, as JavaScript, and
  with AVX2 and FMA hidden from the program. So did the first 1,000 as Wasm. It builds for arm64 and
  RISC-V, but I couldn't run those.
- **Threads.** 2,000 runs and 300 checks that shared a network in `parallel.map` gave the scores that
  they give alone. Adding to a copy of an audit left the original as it was.
- **Stack.** A run that was called from C took 26 to 30 KB. The compiler's bound for it is 31,504
  bytes, so README's "about 25 KB" is a little low.
- **Callers who keep to halves.** bench/load.stet has the same answers and workspaces as before bytes
  were added, and takes about the same time.
- **Times,** as I changed just the interval, the size of the pixels or the weights, the stride, or an
  image's proportions.
- **Ten new importers.** Seven could be released. The other three are in gap 1.

### Gaps for the owner to decide
1. **A program that says `must not panic` can't be released if it runs or converts a network.** Put
   that line above a `main` that loads a network and calls `run`, and `stet release` says "`run` may
   panic". It says the same of `run_bytes` and `convert`, though all three are proved not to. `load`
   passes, and so does the program with `run` under `claim never panics` or `must only panic
   explicitly`. I don't call it a bug, since that line is a further promise that the package never
   makes. But rule 10 in NOTES.md has no exception. Should the package meet it, or README say what to
   write instead?
2. **An x86 processor without AVX2 takes 100 to 200 times as long** as one with AVX-512. Many Atoms
   and Celerons in small devices have none. With AVX2 and FMA hidden, a 3x224x224 image took 2.4 s
   in place of 11 ms, and bench/load.stet took 50 s in place of 0.3 s. That's as slow as before the
   tuning. README gives no time for such a processor, or for arm64. Should it warn of this?
3. **Some finite numbers are slower than README says.**
   - If one filter in 16 has trained weights near 1e-39, as weight decay can leave them, an audit's
     image takes six times as long as a check (454 ms against 75 ms).
   - One pixel of 4,095, as from a 12-bit sensor, makes a 3x3 convolution with weights up to 0.5
     take 16 times as long. README only says that of "values near the limit".
   - A convolution whose inputs are all below 1e-5 takes 5 times as long, and below 1e-7, 50 times.

## 2027-01-07, of 415d4ba
No bug was found.

### What I tried
All of it was done from programs that import the package.
- 47,000 random networks with 84,000 images, against a separate model in C that uses the processor's
  own half-float multiply-add. Scores, checks, conversions, audits, and refusals to convert or scale
  all matched, bit for bit. They had ties, cancelling sums, subnormals, overflows, NaNs, lopsided
  windows, intervals from 1 up, bytes mixed with singles, scalings at the limit and reused
  workspaces. Another 700 networks matched with AVX2 alone, and in a development build.
- 2 million damaged or cut files, of both kinds. Nothing panicked in loading or converting them, or
  in running, checking and auditing the 440,000 that were still small networks.
- 300,000 layers, a dense layer of 100 million weights, a 1080p frame, and images 65,535 long. No
  call took over 5 s, and an audit's image took about as long as a check. An audit of 2 million
  images stayed under 14 MB.
- Reports' text for differences from 1e-45 to infinity. README's three examples print what it says,
  and slow/importers.sh releases all five programs.

I didn't run slow/every_product.stet, or measure a run's stack.

### Gaps for the owner to decide
1. **A run can hide an overflow.** Take a dense layer with weights -200, -200, 250, 250, then ReLU,
   and then a dense layer with weight 1. The image 200, 200, 200, 200 should score 20,000, which a
   half can hold. `run` scores 0 with no warning, since the sum becomes minus infinity and ReLU makes
   that 0. An interval of 1 gives 19,968. A check of that image does fail, but an image that's first
   seen in the field gets none. Should a run say that a sum overflowed?
2. **Three means with one deviation panic** in `Scaling.new`, as README says. Files don't hold a
   scaling, so those lists will often come from a user's own settings, where every other mistake in
   them is a `ScalingError`. Should this be one too?
3. **Running out of memory ends the program,** and no proof rules that out. A file of 6 KB loads,
   and then stops the program in `Workspace.new` by asking for 8.6 TB. README's advice to look at
   `workspace_bytes` first avoids that. But `load` itself can take 70 times a file's size: 10 MB of
   ReLU layers took 706 MB. A caller with untrusted files has to limit their size too. Is that enough?

The owner has already settled that long averages drift, that files have no checksum, and that a run's
work has no limit. The first is as it was: a flat 5000x5000 image of 0.1 averages to 0.084, and its
check passes.

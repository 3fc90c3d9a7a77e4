# Reviews

## 2027-01-07, of 415d4ba
No bug was found.

### What I tried
All of it was done from programs that import the package.
- 47,000 random networks with 84,000 images, against a separate model in C that uses the processor's
  own half-float multiply-add. Scores, checks, conversions, audits, and refusals to convert or scale
  all matched, bit for bit. They had ties, cancelling sums, subnormals, overflows, NaNs, lopsided
  windows, intervals from 1 up, bytes mixed with singles, scalings at the limit and reused
  workspaces. Another 700 networks matched with AVX2 alone, and in a development build.
- 2 million damaged or cut files, of both kinds. Nothing panicked in loading or converting them, or
  in running, checking and auditing the 440,000 that were still small networks.
- 300,000 layers, a dense layer of 100 million weights, a 1080p frame, and images 65,535 long. No
  call took over 5 s, and an audit's image took about as long as a check. An audit of 2 million
  images stayed under 14 MB.
- Reports' text for differences from 1e-45 to infinity. README's three examples print what it says,
  and slow/importers.sh releases all five programs.

I didn't run slow/every_product.stet, or measure a run's stack.

### Gaps for the owner to decide
1. **A run can hide an overflow.** Take a dense layer with weights -200, -200, 250, 250, then ReLU,
   and then a dense layer with weight 1. The image 200, 200, 200, 200 should score 20,000, which a
   half can hold. `run` scores 0 with no warning, since the sum becomes minus infinity and ReLU makes
   that 0. An interval of 1 gives 19,968. A check of that image does fail, but an image that's first
   seen in the field gets none. Should a run say that a sum overflowed?
2. **Three means with one deviation panic** in `Scaling.new`, as README says. Files don't hold a
   scaling, so those lists will often come from a user's own settings, where every other mistake in
   them is a `ScalingError`. Should this be one too?
3. **Running out of memory ends the program,** and no proof rules that out. A file of 6 KB loads,
   and then stops the program in `Workspace.new` by asking for 8.6 TB. README's advice to look at
   `workspace_bytes` first avoids that. But `load` itself can take 70 times a file's size: 10 MB of
   ReLU layers took 706 MB. A caller with untrusted files has to limit their size too. Is that enough?

The owner has already settled that long averages drift, that files have no checksum, and that a run's
work has no limit. The first is as it was: a flat 5000x5000 image of 0.1 averages to 0.084, and its
check passes.

# Reviews

## 2027-01-07, at 6283fb0
I found no wrong number, and no panic on allowed input. Two statements in README.md's "Speed and
memory" are false, and both are minor.

### Bugs
1. **Poisson rates from about 708.4 to 752 take twice as long as their neighbors.**
   - Input: `Stream.new(2027).total(100_000_000, (edit trial) => trial.poisson(rate))` with a rate of
     720, on four cores of a quiet Xeon. The rate came from the command line.
   - Right answer: README.md says "about 2.7 s at the slowest rates, which are near 30".
   - What it did: 3.4 to 4.0 s in each of six runs, from `stet build` and from `stet release`. Rates of
     700, 708.3 and 754 took 1.8 to 2.1 s, and a rate of 30 mostly took 2.4 to 2.7 s. With
     `730.0 * (0.02 * trial.normal()).exp()` as the rate, it took up to 4.7 s.
   - No run reached the ticket's five seconds, but these rates come closest, and slow/run.sh times none
     of them.
2. **A failure in a short fold stops more than its own part.**
   - Input: a fold of 100,000 trials, in which trial 3 fails and trial 2,000 panics. Those are in parts
     0 and 20.
   - Right answer: README.md says "A failure stops only its own part of a run. The rest still run, and a
     panic there stops the program." `total` and `summarize` do panic on this input.
   - What it did: it returned trial 3's failure, on 1 core and on 4. That's harmless, and NOTES.md
     allows it, so it may be only the sentence that's wrong.

### Known gaps, for the owner to decide
- **A fold counts `empty` once for each of its 1,024 parts.** Counting 10 trials from an `empty` of 100
  gives 102,410 and not 110, with no warning. Someone who passes an opening balance, or an earlier
  batch's tally, gets a wrong sum. Only the comment on `fold` said so, and now README.md does too.
- **A run that fails doesn't stop early.** A total of 4 billion trials whose trial 3 fails took 7.6 s,
  against 8.1 s with no failure. A panic in a later part then hides the failure.

### What I tried
The library was called from a separate project that added it with `stet add`.
- **Poisson counts.** 400 million counts at each of 30 rates from 10^-7 to 1,000,000 fit their odds,
  including both sides of 30. A separate C program found the hat over the odds, and its sure share under
  them, at 382,592 rates. Counts show no link to the draws that follow them. Rates of -0.0 and 5e-324
  give 0. Rates of -5e-324, 1,000,000.0000001, either infinity and not-a-number panic in a built program.
- **Summaries.** 320 drawn summaries matched a plain sort, with 4 and 7 cores allowed. They had 1 to 2
  million trials, up to 3,000 periods, all-equal, ordered and extreme amounts, and runs that end at the
  last index. Memory kept to README.md's bound with up to a million periods, 20 million worst trials or
  256 cores allowed.
- **Runs.** Totals, folds and summaries nested in a summary agree on 1, 4 and 16 cores. A 32 MiB array
  works as a tally, and the compiler refuses one of 64 MiB. It also refuses a closure that compares or
  encodes a trial, reads its private fields, draws from an outer one or uses `Random`.
- **The rest.** Tables with no, zero, negative and huge weights, both of README.md's examples, and the
  demo from 1 storm to a billion. The benchmark's answers are those from before the Poisson ticket, and
  its times are within 5%.
- **Not tried:** a processor without AVX-512.

## 2027-01-07, a second review, at 53ea2a8
I found no wrong number, and no panic on allowed input. The slow Poisson rates of the first review
turn out to break the ticket's time limit, and not just a sentence in README.md.

### Bugs
1. **100 million Poisson counts can take over five seconds on four cores.** This is bug 1 above, seen
   over the limit.
   - Input: `Stream.new(2027).total(100_000_000, (edit trial) => trial.poisson(rate))`, with a rate of
     720 from the command line. Also with `730.0 * (0.01 * trial.normal()).exp()` as the rate, and both
     of its numbers from the command line.
   - Right answer: under five seconds. The ticket says "whatever the rate", and NOTES.md agrees.
   - What it did: the rate of 720 took 3.9 to 5.9 s, and was over five in 18 of 28 runs. The drawn
     rates took 4.8 to 6.6 s, and were over in 25 of 27. `stet build` and `stet release` were alike.
   - This Xeon was idle, but slower than README.md's, and its speed drifted. A rate of 1.3 took 1.3 to
     2.0 s, and 700 took 2.3 to 3.2 s. slow/run.sh passed on it.
   - Mending those rates alone leaves little room. `28.0 * (0.1 * trial.normal()).exp()` as the rate
     took 3.8 to 5.3 s, and was over in 4 of 28 runs. The times for drawn rates include drawing them.

### Known gaps, for the owner to decide
- **A run uses just one core inside `tasks.isolated` or `cores.compute`,** with no warning. A total, a
  fold and a summary that took 1.7 s together in `main` took 5.9 s there, with the same answers. That's
  how Stet's `parallel` works, and `stet doc CORES` says the same of a server's request, which I didn't
  try. But README.md says only that runs use all cores, and `tasks.isolated` is how a caller would
  survive a trial's panic.

### What I tried
The library was called from a separate project, on what the first review left out.
- **Other builds.** Trials made up to 29 mixed draws and jumps, at indexes across 2^32 and 2^53 and up
  to the last. Totals, folds and summaries matched the lone trials' sum. They had the same bits in plain,
  `--dev`, `--min`, `--no-avx512`, release, JavaScript and Wasm builds, and under valgrind, whose
  processor has no AVX-512. A total that's worked out at build time matched too.
- **Odds.** 20 billion normal draws fit in bins of 0.01. Their tails past 4.5 were 2.9 standard
  deviations low, but 100 billion more from five other seeds fit, out to 6. Also fitting: `below` where
  it rejects a quarter or a third of its values, six normals in a row, a stream with its children and
  grandchildren, and a table of 65,537 weights, whose zeros never came up.
- **Summaries.** Means and standard errors matched exact fractions in Python to 2 parts in 10^16, at
  both ends of Int and on both sides of 1,048,576 trials. 100,000 periods over 100 million spread, capped,
  equal or ordered amounts took under 6 s. Over a billion capped ones, a period for each of the 100,000
  worst ranks took 30 s.
- **Callers.** Runs agree from several tasks, from `cores.map` and in a canceled task. Trials that are
  kept in a tally resume rightly, and a closure may replace its trial. Runs of 2^63 - 1 trials report
  their lowest failure. A fold of 8 MB tallies kept to about ten copies a core. A closure with 200 inline
  draws builds in 12 s.
- **The demo,** with bad, repeated and extreme options, and one storm from each of 401 seeds.
- **Not tried:** an ARM processor, or the speed of a real one without AVX-512.

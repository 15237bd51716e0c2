# Reviews

## 2027-01-07, at 6283fb0
I found no wrong number, and no panic on allowed input. Two statements in README.md's "Speed and
memory" are false, and both are minor.

### Bugs
1. **Poisson rates from about 708.4 to 752 take twice as long as their neighbors.**
   - Input: `Stream.new(2027).total(100_000_000, (edit trial) => trial.poisson(rate))` with a rate of
     720, on four cores of a quiet Xeon. The rate came from the command line.
   - Right answer: README.md says "about 2.7 s at the slowest rates, which are near 30".
   - What it did: 3.4 to 4.0 s in each of six runs, from `stet build` and from `stet release`. Rates of
     700, 708.3 and 754 took 1.8 to 2.1 s, and a rate of 30 mostly took 2.4 to 2.7 s. With
     `730.0 * (0.02 * trial.normal()).exp()` as the rate, it took up to 4.7 s.
   - No run reached the ticket's five seconds, but these rates come closest, and slow/run.sh times none
     of them.
2. **A failure in a short fold stops more than its own part.**
   - Input: a fold of 100,000 trials, in which trial 3 fails and trial 2,000 panics. Those are in parts
     0 and 20.
   - Right answer: README.md says "A failure stops only its own part of a run. The rest still run, and a
     panic there stops the program." `total` and `summarize` do panic on this input.
   - What it did: it returned trial 3's failure, on 1 core and on 4. That's harmless, and NOTES.md
     allows it, so it may be only the sentence that's wrong.

### Known gaps, for the owner to decide
- **A fold counts `empty` once for each of its 1,024 parts.** Counting 10 trials from an `empty` of 100
  gives 102,410 and not 110, with no warning. Someone who passes an opening balance, or an earlier
  batch's tally, gets a wrong sum. Only the comment on `fold` said so, and now README.md does too.
- **A run that fails doesn't stop early.** A total of 4 billion trials whose trial 3 fails took 7.6 s,
  against 8.1 s with no failure. A panic in a later part then hides the failure.

### What I tried
The library was called from a separate project that added it with `stet add`.
- **Poisson counts.** 400 million counts at each of 30 rates from 10^-7 to 1,000,000 fit their odds,
  including both sides of 30. A separate C program found the hat over the odds, and its sure share under
  them, at 382,592 rates. Counts show no link to the draws that follow them. Rates of -0.0 and 5e-324
  give 0. Rates of -5e-324, 1,000,000.0000001, either infinity and not-a-number panic in a built program.
- **Summaries.** 320 drawn summaries matched a plain sort, with 4 and 7 cores allowed. They had 1 to 2
  million trials, up to 3,000 periods, all-equal, ordered and extreme amounts, and runs that end at the
  last index. Memory kept to README.md's bound with up to a million periods, 20 million worst trials or
  256 cores allowed.
- **Runs.** Totals, folds and summaries nested in a summary agree on 1, 4 and 16 cores. A 32 MiB array
  works as a tally, and the compiler refuses one of 64 MiB. It also refuses a closure that compares or
  encodes a trial, reads its private fields, draws from an outer one or uses `Random`.
- **The rest.** Tables with no, zero, negative and huge weights, both of README.md's examples, and the
  demo from 1 storm to a billion. The benchmark's answers are those from before the Poisson ticket, and
  its times are within 5%.
- **Not tried:** a processor without AVX-512.

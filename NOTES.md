# Notes

## Open questions
None.

## Rules that must always hold
1. A trial's numbers depend only on the seed, its stream and its index. Nothing that I drew earlier,
   or elsewhere, changes them, and jumping to a position gives me the same raw value as stepping there.
2. My total, my fold and my whole summary are the same, bit for bit, on any number of cores, and count
   every trial exactly once.
3. Different seeds, streams and trials give me unrelated numbers.
4. Draws have the odds that I asked for, apart from rounding in the arithmetic. That goes for Poisson
   counts at every rate from 0 to 1,000,000, and for the rare high ones too. What has no odds never
   happens, such as an outcome that I gave no weight, or a count over 0 at a rate of 0.
5. A draw allocates nothing, and threads share nothing that changes, so a billion simple storms take
   seconds.
6. A seed gives me the same numbers after I update the package, and the same tally of floats.
7. A summary's whole numbers are exactly those that I'd get by running each trial alone and sorting,
   never estimates.
8. For the same periods and number of worst trials, a summary's memory has a bound, whatever the
   count and the amounts.

## Other rules
- A position in a stream is a trial's index and a position in that trial. A trial's positions form a
  cycle, in which 0 follows 2^64 - 1.
- Part p of a fold starts after count * p / 1,024 trials, rounded down.
- A refused table reports the first problem in the order of its weights.
- A negative count or index, a run that would pass index 2^63 - 1, and `below` with a limit under 1
  are the caller's mistakes, and panic.
- A Poisson rate of -0.0 is 0.
- A summary's means and standard error are within one part in 10^12 of the true values, even for huge
  amounts that are nearly equal. Equal amounts have a standard error of exactly 0.

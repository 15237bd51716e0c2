# Notes

## Open questions
None.

## Rules that must always hold
1. A trial's numbers depend only on the seed, its stream and its index. Nothing that I drew earlier,
   or elsewhere, changes them.
2. My total is the same on any number of cores, and counts every trial exactly once.
3. Jumping to a position gives me the same raw value as stepping there.
4. Different seeds, streams and trials give me unrelated numbers.
5. Draws have the odds that I asked for, and an outcome that I gave no weight never happens.
6. A draw allocates nothing, and threads share nothing that changes, so a billion simple storms take
   seconds.
7. A seed gives me the same numbers after I update the package.
8. A summary's whole numbers are exactly those that I'd get by running each trial alone and sorting,
   never estimates.
9. My whole summary is the same, bit for bit, on any number of cores.
10. For the same periods and number of worst trials, a summary's memory has a bound, whatever the
    count and the amounts.
11. Counts have the Poisson odds at every rate from 0 to 1,000,000, the rare high counts too, apart
    from rounding in the arithmetic. A rate of 0 always gives 0.

## Other rules
- A position in a stream is a trial's index and a position in that trial.
- A trial's positions form a cycle: position 0 follows 2^64 - 1.
- A fold always has the same 1,024 parts, joined in pairs and then pairs of pairs. Part p starts
  after count * p / 1,024 trials, rounded down. So even a tally of floats is the same on any number
  of cores, and after an update.
- A run that fails does so with the failure of its lowest trial, on any number of cores. Later
  trials may or may not run, so if one would panic or never end, the run may too.
- A refused table reports the first problem in the order of its weights.
- A negative count or index, a run that would pass index 2^63 - 1, and `below` with a limit under 1
  are the caller's mistakes, and panic. So is a Poisson rate that's under 0, over 1,000,000 or not a
  number. A rate of -0.0 is 0.
- A summary's means and standard error are within one part in 10^12 of the true values, even for huge
  amounts that are nearly equal. Equal amounts have a standard error of exactly 0.
- On four cores, a summary of a billion of the demo's storms, with four periods and the 100 worst,
  takes at most six times as long as their total, and under 256 MB.
- On four cores, a total of 100 million Poisson counts takes under five seconds, whatever the rates.
  That leaves out my own work in drawing a rate. No band of rates costs over a fifth more than its
  neighbors.

# Notes

## Open questions
- SPEC.md speaks of "a position in a stream", and also of a trial's index. Here a stream has
  numbered trials, and each trial has numbered positions, so a position in a stream is that pair.
  Both can be jumped to. This way, a storm that takes one more draw doesn't move any other storm's.
- Should a failure stop a run early? Today it stops only its own part, so a billion storms whose
  first one fails take as long as if none had. Stopping the others would need a flag that the threads
  share, which SPEC.md forbids, or running in waves, with cores left idle at the end of each.

## Rules that must always hold
1. A trial's numbers depend only on the seed, its stream and its index. Nothing that I drew earlier,
   or elsewhere, changes them.
2. My total is the same on any number of cores, and counts every trial exactly once.
3. Jumping to a position gives me the same raw value as stepping there.
4. Different seeds, streams and trials give me unrelated numbers.
5. Draws have the odds that I asked for, and an outcome that I gave no weight never happens.
6. A draw allocates nothing, and threads share nothing that changes, so a billion simple storms take
   seconds.
7. A seed gives me the same numbers after I update the package.

## Other rules
- A trial's positions form a cycle: position 0 follows 2^64 - 1.
- A fold always has the same 1,024 parts, joined in pairs and then pairs of pairs. Part p starts
  after count * p / 1,024 trials, rounded down. So even a tally of floats is the same on any number
  of cores, and after an update.
- A run that fails does so with the failure of its lowest trial, on any number of cores. Its
  other parts still run, so if a later trial panics or never ends, the run may too.
- A refused table reports the first problem in the order of its weights.
- A negative count or index, a run that would pass index 2^63 - 1, and `below` with a limit under 1
  are the caller's mistakes, and panic.

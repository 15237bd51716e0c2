# hailstorm
This is a Stet package for pricing hail cover, or any other risk, by simulation. You write a function that
draws one random year or storm, which is called a trial. The package runs millions or billions of trials
on all your cores, and reports their mean cost and their rare losses, such as the 1-in-200 year's.

A seed gives the same answer on any number of cores, and any trial can be run again by itself. The numbers
are made for simulations, so don't use them for secrets.

It's proved that a total counts each trial once, and that a summary's losses are those that you'd get by
running each trial alone and sorting. That the draws have the right odds is mostly only tested.
[What's proved](#whats-proved) and [What's only tested](#whats-only-tested) have the details and the
assumptions.

## Pricing years of storms
In your project, run `stet add PATH/TO/THIS/FOLDER local/hailstorm`, and save this as src/main.stet. Then
run `stet build && tmp/main`, which is much quicker than `stet run` on a long simulation.

```stet
import local/hailstorm { Stream, Trial, WeightedTable }

const storms_a_year = 1.3
const cents_by_size = [50_00, 900_00, 12_000_00]

// Without `inline`, a helper that several runs call can make each of them take half as long again.
inline fn storm_damage(edit trial: Trial, sizes: WeightedTable) -> Int {
  typical = F64(cents_by_size[trial.choose(sizes)])
  cents = typical * trial.uniform() * (0.3 * trial.normal()).exp()
  cents.to_int() else panic("the damage is finite")
}

fn year_damage(edit trial: Trial, sizes: WeightedTable) -> Int {
  var cents = 0
  for _ in 0..trial.poisson(storms_a_year) { cents += storm_damage(edit trial, sizes) }
  cents
}

fn main() {
  // Of 100 storms, 80 are small, 17 are medium and 3 are large.
  sizes = WeightedTable.new([80, 17, 3])
  vineyard = Stream.new(2027)
  years = vineyard.summarize(
    10_000_000,
    (edit trial) => year_damage(edit trial, sizes),
    periods: [10, 200, 1000],
    worst: 3,
  )

  error = years.standard_error else panic("there's more than one year")
  Console.print("A year costs {years.mean.to_fixed(0)} cents, give or take {error.to_fixed(0)}.")
  for tail in years.tails {
    Console.print("The 1-in-{tail.period} loss is {tail.loss} cents, in year {tail.index}.")
  }

  for year in years.worst { Console.print("Year {year.index} cost {year.amount} cents.") }

  // Any year can be run again by itself.
  var worst = vineyard.trial(years.worst[0].index)
  Console.print("By itself, year {worst.index} costs {year_damage(edit worst, sizes)} cents.")
}
```

This prints:

```text
A year costs 37564 cents, give or take 48.
The 1-in-10 loss is 66162 cents, in year 5880059.
The 1-in-200 loss is 1152610 cents, in year 2271774.
The 1-in-1000 loss is 1639098 cents, in year 2010009.
Year 5805626 cost 4014878 cents.
Year 703713 cost 3985154 cents.
Year 662538 cost 3963487 cents.
By itself, year 5805626 costs 4014878 cents.
```

The 1-in-200 loss is the cost that one year in 200 reaches or passes. [Summaries](#summaries) describes the
rest of the answer.

Before you write your own, know these four things:
- A copy of a trial repeats the original's draws, so pass a trial to a helper with `edit`.
- In `main`, a run uses all cores. In a server's request, an isolated task and
  [some other places](#where-a-run-has-one-core), it has just one, with no warning.
- If trials fail, a run fails as the one with the lowest index did, on any number of cores. After a
  failure, later trials may or may not run, so count neither on their running nor on an early stop. If one
  does run, and panics or never ends, so does the run.
- If you keep a tally of your own with `fold`, its starting tally [counts 1,024 times](#folds).

## The calls
A seed makes a stream. A stream has numbered trials and numbered child streams, and a trial has a raw value
at each numbered position. Each value comes from scrambling those numbers with Philox4x64-10, so a trial
finds its own values directly, and cores have nothing to share.

| Call | What it does |
|-|-|
| `Stream.new(seed)` | Makes a stream, which never changes. |
| `stream.child(number)` | Makes an unrelated stream, which can be split again. |
| `stream.trial(index)` | Starts that trial at position 0. |
| `stream.raw_at(index, position)` | Returns one raw value directly. |
| `stream.total(count, amount, first: 0)` | Runs trials on all cores, [except in some places](#where-a-run-has-one-core), and adds their whole numbers in an i128, which can't overflow. |
| `stream.fold(count, empty, add, join, first: 0)` | Does the same for a tally of your own, such as a histogram. The starting tally, `empty`, has to change nothing when it's joined, since it counts 1,024 times. To carry on from an opening balance or an earlier batch, [join that to the result](#folds). |
| `stream.summarize(count, amount, periods, worst, first: 0)` | Gives the total, the mean and its standard error, a tail for each return period, and the worst trials. |
| `trial.raw()` | Draws 64 random bits. |
| `trial.uniform()` | Draws a number that's at least 0 and less than 1. |
| `trial.below(limit)` | Draws a whole number from 0 to `limit - 1`, with no bias. |
| `trial.normal()` | Draws from the standard normal distribution, by a ziggurat. |
| `trial.poisson(rate)` | Draws a Poisson count, such as a year's number of storms, for any rate from 0 to 1,000,000. The rate may differ on every call. Any other rate panics. |
| `trial.choose(choices)` | Draws an index from a WeightedTable in constant time, by the alias method. |
| `trial.jump_to(position)` | Moves forward or back in constant time. Every kind of draw takes exactly one position. |
| `WeightedTable.new(weights)` | Prepares a table. It fails if a weight is negative, or the total isn't from 1 to 2^63 - 1. |

## Summaries
A summary ranks a run's trials by their amounts. Larger amounts come first, and of equal amounts the one
with the lower index. Every index is the stream's own, so `stream.trial(index)` runs that trial again.

| A Summary has | Which is |
|-|-|
| `count`, `total`, `mean` | The total is exact. |
| `standard_error` | The sample standard deviation over the square root of the count, or none for one trial. |
| `tails` | A Tail for each period, in your order. That's the first count / period trials of the ranking, rounded up. It has its `period`, `size`, exact `total` and `mean`, and its last trial's `loss` and `index`. |
| `worst` | The first trials of the ranking, each with its `index` and `amount`. If you ask for more than there are, it has them all. |

An empty run, a period under 1 or over the count, and a negative `worst` all panic.

To keep its memory small, a summary may run a trial several times, but never more than 11.
- A run of up to 1,048,576 trials keeps its amounts, so each trial runs once. So it does if you ask for
  no periods and no worst trials.
- Otherwise, a search finds the amount at which each tail ends, and the last worst trial's. With up to
  seven periods, it runs every trial at most twice if those amounts are under 2^27 in size, and at most
  5 times for any. With more periods, it's at most 8 times.
- Then every trial runs once more, for the exact sums.
- Last, of the run's 1,024 parts, those where a tail or the worst trials end run again, and then those
  that hold any of the worst trials. That's up to twice more, usually for only a few.

## Folds
A fold is cut into 1,024 parts, however few its trials. Each part starts from a copy of `empty` and calls
`add` for its trials, and `join` merges the parts. So `empty` has to be a tally that changes nothing when
it's joined, such as 0 for a sum or an empty list. Counting 10 trials from an `empty` of 100 gives 102,410.

Keep an opening balance or an earlier batch's tally out of the fold, and join the fold's result to it
afterward. Give a later batch the index that it starts at, or it repeats the earlier one's trials.

```stet
import local/hailstorm { Stream, Trial }

fn add(edit tally: Int, edit _: Trial) { tally += 1 }
fn join(edit tally: Int, take later: Int) { tally += later }

fn main() {
  stream = Stream.new(2027)
  var balance = 100
  join(edit balance, stream.fold(10, 0, add, join))
  Console.print("With the opening balance, that's {balance}.")

  join(edit balance, stream.fold(5, 0, add, join, first: 10))
  Console.print("With the next batch, it's {balance}.")
}
```

This prints:

```text
With the opening balance, that's 110.
With the next batch, it's 115.
```

A tally of floats that's made in batches may round differently from a single fold's.

## Where a run has one core
A total, a fold or a summary uses all cores in `main` and in ordinary tasks. In these places it has just
one, with the same answer and no warning:
- inside `tasks.isolated`, which is how you survive a trial's panic
- in a job on a helper thread, as in `cores.compute`
- in a server's request or background work, or an item of `tasks.workers`
- in `stet test`, in a build for JavaScript or Wasm, and when no other core is idle

That's how Stet's parallel loops work (`stet doc CORES`). Its `cores.map` does get the cores in an
isolated task, a server or a worker, but a package can't call that unless you trust it with all of your
program's rights. So cut the run into batches, and call it yourself:

```stet
import cores
import local/hailstorm { Stream }
import tasks

const batches = 64

fn total_in_batches(stream: Stream, count: Int) -> i128 {
  totals = cores.map(List.filled_by(batches, batch => batch), batch => {
    first = count * batch / batches
    end = count * (batch + 1) / batches
    stream.total(end - first, (edit trial) => trial.below(100), first: first)
  })

  totals.sum()
}

fn main() -> u8 {
  total = tasks.isolated(() => total_in_batches(Stream.new(2027), 100_000)) catch stop {
    Log.line("the run was stopped: {stop}")
    return 1
  }

  Console.print("The batches add up to {total}.")
  0
}
```

This prints:

```text
The batches add up to 4953764.
```

- A job on a helper thread can't call `cores.map`, so call `total_in_batches` in place of `cores.compute`.
- Batches always add up to the whole run's total. For a fold, join their tallies in order, and keep the
  number of batches fixed.
- A summary can't be put together from batches, so make it in `main` or an ordinary task to use all cores.

## The demo
demo/ prices hail cover for a vineyard, with four draws a storm and made-up figures. This run takes
about 4.5 seconds on four cores of a Xeon server. Set `STET_CORES=1` to get the same report from one.

```text
$ stet build demo/main.stet -o tmp/hail
$ tmp/hail --storms 1000000000
Storms           1,000,000,000
Claims           276,138,219
Total damage     $22,360,233,906,006.91
Total payouts    $12,663,133,418,200.43
Payout a storm   $12,663.13
Worst storm      $399,998.82, at index 240,363,055
                 egg-sized hail on 100.00% of the ripening vines
```

`--tail` adds these lines about the payouts, and takes about five times as long in all. It rounds money
down to cents, and leaves out whatever the run is too short for.

```text
Standard error   $1.06
1-in-10 loss     $42,180.84, at index 659,410,762, with a tail mean of $97,309.33
1-in-200 loss    $213,048.36, at index 131,620,574, with a tail mean of $239,075.85
1-in-1,000 loss  $250,000.00, at index 432,125,843, with a tail mean of $250,000.00
```

## Speed and memory
bench/ times an insurer's pricing run: `stet build bench/main.stet -o tmp/bench && tmp/bench`. These
are the best times on four cores of a shared Xeon server with AVX-512, which takes up to twice as long
when it's busy. The peak memory is about 125 MB.

| Part | Time |
|-|-|
| A total of a billion storms, with four draws each | 3.1 s |
| 100 million years of storms from a million events, folded into 400,000 bins | 5.3 s |
| 100,000 totals of 1,000 storms, one after another | 0.5 s |

- A run makes its trials' first values 32 trials at a time, in vectors if the processor has AVX-512.
  Your `stet build` always uses the vectors, so on other processors only a release has its full speed.
- A total of 100 million Poisson counts takes about 1 s at a rate of 1.3, about 2.3 s at the slowest
  rates, which are near 30, and about 1.5 s from 700 up. Your own work in drawing a rate comes on top.
  Under 30 a draw searches the odds from 0 up, and from there on it uses Hörmann's transformed rejection.
- A fold copies and joins its tally 1,024 times, and each core holds about ten copies at most.
  Those wait on the heap, so a tally may be a large array.
- A summary of a billion storms, with four periods and the 100 worst, takes about 4.3 times as long as
  their total, and about 60 MB. Its search uses up to 32 cores.
- However long the run, a summary needs about 100 MB at most, plus 100 KB for each period and 100 bytes
  for each worst trial.
- A trial takes about 350 bytes. To keep many, keep their indexes and positions.

The package keeps to these limits on four cores:
- A summary of a billion of the demo's storms, with four periods and the 100 worst, takes at most six
  times as long as their total, and under 256 MB.
- A total of 100 million Poisson counts takes under five seconds, whatever the rates, apart from your own
  work in drawing them. No band of rates costs over a fifth more than its neighbors.

## What's proved
`stet prove` proves these rules for every input, under the assumptions in
[Where the proofs stop](#where-the-proofs-stop).

**Draws**
- Every draw depends only on the stream, the trial's index and the position, and on its limit, rate
  or table. So it's the same after a jump as after stepping, whatever was drawn before, and whether its
  value is made in advance for a run, in vectors or by itself.
- Every draw moves on by exactly one position, and stays in its stream and trial.
- `uniform` and `below` stay in their ranges.
- `below` favors no answer, since each comes from equally many raw values. It rejects the values that
  are left over and tries again. That it then uses fresh ones is only tested.
- A Poisson count is never negative, and a rate of 0 gives 0.

**Runs**
- A total is the sum of its trials' amounts, each counted once, and each what that trial gives when
  it's run alone. So two batches add up to the whole run.
- A fold visits each trial of its range once, and no other.
- A fold's tally is, bit for bit, that of 1,024 parts, joined in pairs and then pairs of pairs. Each
  part starts from `empty` and adds its trials in order, so anything in `empty` counts 1,024 times.
- The rules for folds are proved for a few types of tally, such as a float. Yours runs the same code.

**Summaries**
- A summary's count, total, tails and worst trials have exactly the whole numbers that come from
  running each trial alone and ranking them. That covers each tail's period, size, total, loss and
  index, and each worst trial's index and amount.
- That proof relies on checks that run on every call: that each tail's loss is right, that its last
  trial was found, and that the worst trials are all there and in order. So a bug in finding those would
  panic, and not give a wrong answer. That the checks pass is only tested.

**Tables**
- Each outcome gets its exact share of the 2^64 raw values, rounded up or down. A choice is always an
  index into the weights, and never one whose weight is 0.
- Preparing a table always ends and never panics, if there's enough memory. It's refused exactly when a
  weight is negative or the total isn't from 1 to 2^63 - 1, and the reason that it gives is true.

The compiler also checks that no draw allocates in native code, and that the closures given to a run
change nothing but their own trial and tally.

### Where the proofs stop
- The odds of `uniform`, `normal` and `poisson` are only tested. So is that raw values look random,
  which the odds of `below` and `choose` rest on.
- No proof says which numbers a seed gives, or that different seeds, streams and trials give unrelated
  ones.
- The proofs about runs and summaries assume that your closure does the same with a trial in a run as
  with that trial alone. It has to, since the two differ only in private fields that no draw depends on,
  but that's proved for just one sample closure. proofs/plain.stet has the exact condition.
- They also assume that Stet's `parallel` gives a plain loop's result. That's why the number of cores
  doesn't matter.
- They're about runs that succeed. Nothing is proved about which failure a run reports, or that it
  doesn't panic.
- Nothing is proved about a summary's means, its standard error, its memory or how often it runs a
  trial.
- `below`, `normal` and `poisson` retry until they accept a value, which isn't proved to happen.

## What's only tested
`stet test --scripts` checks these on samples.
- The demo's report, a tally of floats and a failing run's failure are the same on real threads, with
  1, 2, 3, 4, 7 or 16 cores allowed. The floats and the benchmark's answers are those of the untuned
  package.
- A total is the same in `main`, in an isolated task and on a helper thread. This page's Stet examples
  run in a project of their own, and print what's shown.
- Summaries match a plain sort, on ties, negative and extreme amounts, and runs of 2.5 million trials
  with 2,000 periods. Their floats have the same bits on 1, 3 or 16 cores, and are within one part in
  10^12 of a plain version's. A summary's sums are whole numbers until its last step, so no order of
  adding can matter.
- A summary runs a trial as often as is said above, in the worst cases.
- A fold has enough stack for an 8 MiB array or record as its tally.
- A run that fails reports its lowest failing trial. One that ends at the last index or adds up to
  more than an Int holds doesn't panic, and nor does an empty total or fold.
- Philox gives its published answers, and a seed gives the numbers that were recorded for it. Children,
  raw values and the spare values for retries match a plain version, at large indexes and positions
  too.
- `uniform` is exactly its raw value's top 53 bits.
- Uniform, normal and weighted draws pass chi-squared tests of 200 million trials each. Smaller ones
  cover `below`, and look for links between neighboring seeds, streams, trials and positions. A child's
  key has 128 random bits, so two streams could match by chance, at odds of about 2^-128 a pair.
- Poisson counts pass chi-squared tests of 200 million trials at rates of 1.3, 29.99, 30.86 and
  1,000,000. Counts too rare to sample have their odds measured from the values that give them, at
  chosen rates and down to odds of about 10^-15. A draw works with 53-bit fractions, so a count whose
  odds are smaller than that may never come up.

The ranges of indexes, counts, limits and rates are checked at run time, and so is overflow in a total.

`slow/run.sh` needs a quiet machine and about two minutes, so it isn't among the routine tests. It fails
if any of these happens. The other times and memory were measured by hand, and no test would notice if
they got worse.
- A total, a fold or any pass of a summary stops keeping its cores busy, or the batches of the example
  above do in their isolated task.
- The summary of a billion storms is wrong, takes over six times as long as their total, or takes
  256 MB.
- A total of 100 million Poisson counts takes five seconds, at any of 12 rates or at drawn ones. Or one
  at 720 or 740 takes a fifth longer than at 700, or one at drawn rates near 730 than near 2,500.
- Any band of rates costs a fifth more than a rate between it and 30, where counts are slowest. That
  check times all the allowed rates, in slices under 1% wide, so it could miss a much narrower band.

## Where things are
| Where | What's there |
|-|-|
| hailstorm.stet | The public calls. runs.stet and spares.stet are its private parts, for runs and for retries. |
| philox.stet, groups.stet, forecast.stet | The raw values, one trial or 32 at a time, and how many to make in advance |
| uniform.stet, ziggurat.stet, poisson.stet, weighted.stet | The kinds of draw |
| parts.stet | How a run is cut up and shared among the cores |
| summary.stet | A summary, with its steps in search.stet, census.stet, ranking.stet, batches.stet and squares.stet |
| proved.stet, proofs/ | What only proofs use. A claim about one function is at the top of that function. |
| NAME.tests, tests/ | A module's own tests, and those of the odds, the failures and the recorded figures |
| test/, slow/ | Scripts that run built programs, and those that time them. test/helpers/ has what tests share. |

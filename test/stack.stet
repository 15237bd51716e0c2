// Checks that a fold keeps only a few tallies on the stack, however many are waiting to be joined.
// Each tally here is stored inline, and takes an eighth of the 64 MiB stack. It's a script because
// the frames depend on what an optimized build inlines.
import hailstorm { Stream, Trial }

const bins = 1 << 20

data Refused {}

data Histogram { storms: Int = 0, counts: [Int; bins] = [0; bins] }

// This makes a whole new tally, so a join needs room of its own.
fn Histogram.plus(self, later: Histogram) -> Histogram {
  var sum = Histogram { storms: @storms + later.storms }
  for bin in 0..bins { sum.counts[bin] = @counts[bin] + later.counts[bin] }
  sum
}

fn bin_or_refuse(edit trial: Trial) -> Int {
  if trial.index > 1_000_000 { fail Refused {} }
  trial.below(bins)
}

fn plain_counts(stream: Stream, count: Int) -> List<Int> {
  var counts = List.filled(bins, 0)
  for index in 0..count {
    var trial = stream.trial(index)
    counts[trial.below(bins)] += 1
  }

  counts
}

fn array_matches(stream: Stream, count: Int, expected: [Int]) -> Bool {
  found = stream.fold(
    count,
    [0; bins],
    (edit counts, edit trial) => { counts[trial.below(bins)] += 1 },
    (edit counts, take later) => {
      for bin in 0..bins { counts[bin] += later[bin] }
    },
  )

  found[..] == expected
}

// A fold that may fail returns its tallies differently.
fn record_matches(stream: Stream, count: Int, expected: [Int]) -> Bool {
  found = stream.fold(
    count,
    Histogram {},
    (edit part, edit trial) => {
      part.storms += 1
      part.counts[bin_or_refuse(edit trial)] += 1
    },
    (edit part, take later) => { part = part.plus(later) },
  )

  found.storms == count and found.counts[..] == expected
}

fn main() -> u8 {
  stream = Stream.new(2027)

  // The short run's last five levels stay on one core, and the long run shares every level.
  for count in [10, 1_000_000] {
    expected = plain_counts(stream, count)
    if not (array_matches(stream, count, expected) and record_matches(stream, count, expected)) {
      Log.line("a large tally of {count} trials isn't that of a plain loop")
      return 1
    }
  }

  0
}

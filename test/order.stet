// Checks the answers that would change with the order of the work. test/cores.sh runs this again
// on other numbers of cores.
import hailstorm { Stream, Trial }
import ./helpers/float_tallies { float_tally, recorded_tallies }

data Refused { index: Int }

fn refuse_from(lowest: Int, edit trial: Trial) -> Int {
  if trial.index >= lowest { fail Refused { index: trial.index } }
  trial.below(100)
}

// The whole second half of the run fails, so another core meets a failure long before the lowest.
fn fails_at_lowest(stream: Stream, count: Int) -> Bool {
  lowest = count / 2 - 1
  var failures = List<Int>()
  _ = stream.total(count, (edit trial) => refuse_from(lowest, edit trial)) catch e {
    failures.push(e.index)
  }

  _ = stream.fold(
    count,
    0,
    (edit sum, edit trial) => { sum += refuse_from(lowest, edit trial) },
    (edit sum, take later) => { sum += later },
  ) catch e {
    failures.push(e.index)
  }

  _ = stream.summarize(count, (edit trial) => refuse_from(lowest, edit trial), [10], 3) catch e {
    failures.push(e.index)
  }

  failures == [lowest, lowest, lowest]
}

// This case is the owner's. The later trial is in another part, which may or may not run.
fn short_fold_fails_at_lowest(stream: Stream) -> Bool {
  _ = stream.fold(
    100_000,
    0,
    (edit _, edit trial) => {
      if trial.index == 3 or trial.index == 2000 { fail Refused { index: trial.index } }
    },
    (edit _, take _) => {},
  ) catch e {
    return e.index == 3
  }

  false
}

fn main() -> u8 {
  stream = Stream.new(2027)
  if not short_fold_fails_at_lowest(stream) {
    Log.line("a fold whose trials 3 and 2,000 fail doesn't fail as trial 3 did")
    return 1
  }

  for (count, recorded) in recorded_tallies {
    found = float_tally(count)
    if found != recorded {
      Log.line("{count} floats add up to {found}, and not {recorded}")
      return 1
    }

    if not fails_at_lowest(stream, count) {
      Log.line("a run of {count} trials doesn't fail as its lowest failing trial did")
      return 1
    }
  }

  0
}

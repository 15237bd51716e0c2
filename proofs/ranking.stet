// Why the places and the worst trials that are found have their ranks.
part of ranking

// Whether the target is right about the run, and has gone through the ties before `at`.
spec fn Target.has_reached(self, run: Run, at: Int) -> Bool {
  0 <= at <= run.amounts.size
    and @total == run.total_up_to(@rank, @amount)
    and @passed == count_above(run.amounts, @amount) + count_ties(run.amounts[..at], @amount)
}

spec fn is_inside(part: Part, run: Run) -> Bool {
  0 <= part.start <= part.end <= run.amounts.size <= Int.max_value()
}

spec fn are_ready(targets: [Target], part: Part, run: Run) -> Bool {
  is_inside(part, run) and every target in targets { target.has_reached(run, target.part_start) }
}

// Whether the places that were found are right, and the other targets have reached `at`.
spec fn are_right_at(at: Int, targets: [Target], found: [Place], run: Run) -> Bool {
  (every place in found { place.is_in(run) })
    and every target in targets { target.passed >= target.rank or target.has_reached(run, at) }
}

// Here and below, `first` is the index of the run's first trial.
spec fn are_in(trials: [WorstTrial], run: Run, first: Int) -> Bool {
  every trial in trials { run.has(trial.index - first, trial.amount) }
}

pub spec fn starts_ranking(trials: [WorstTrial], run: Run, first: Int) -> Bool {
  every k, trial in trials { run.has_at_rank(k + 1, trial.index - first, trial.amount) }
}

proof fn part_joins(counted: Census, number: Int, level: Int) {
  require 0 <= number < counted.parts.size, 0 <= level < counted.losses.size
  claim every run: Run {
    if counted.is_of(run) {
      loss = counted.losses[level]
      counts = counted.parts[number].levels[level]
      early = run.amounts[..counted.bounds[number]]
      late = run.amounts[..counted.bounds[number + 1]]
      count_above(late, loss) == count_above(early, loss) + counts.above
        and total_above(late, loss) == total_above(early, loss) + counts.above_total
        and count_ties(late, loss) == count_ties(early, loss) + counts.ties
    }
  }
}

proof fn above_includes_ties(all: [Int], less: Int, more: Int) {
  require less < more
  claim count_above(all, less) >= count_above(all, more) + count_ties(all, more)
}

// `rank_of` puts larger amounts first, and of equal amounts the earlier, so no two share a rank.
proof fn ranks_follow_order(run: Run, a: Int, b: Int) {
  require 0 <= a < run.amounts.size, 0 <= b < run.amounts.size
  require run.amounts[a] > run.amounts[b] or (run.amounts[a] == run.amounts[b] and a < b)
  claim 1 <= run.rank_of(a) < run.rank_of(b)

  all = run.amounts
  if all[a] > all[b] { above_includes_ties(all, all[b], all[a]) }
}

spec fn are_in_order(trials: [WorstTrial], run: Run, first: Int) -> Bool {
  are_in(trials, run, first)
    and every k in 0..trials.size - 1 { is_ahead(trials[k], trials[k + 1]) }
}

proof fn ranks_spread(trials: [WorstTrial], run: Run, first: Int, early: Int, late: Int) {
  require are_in_order(trials, run, first), 0 <= early <= late < trials.size
  decreases late - early
  claim run.rank_of(trials[late].index - first) - run.rank_of(trials[early].index - first)
    >= late - early

  if early < late {
    ranks_spread(trials, run, first, early, late - 1)
    ranks_follow_order(run, trials[late - 1].index - first, trials[late].index - first)
  }
}

proof fn has_no_gap(trials: [WorstTrial], run: Run, first: Int) {
  require trials.size > 0, are_in_order(trials, run, first)
  require run.rank_of(trials[trials.size - 1].index - first) == trials.size
  claim starts_ranking(trials, run, first)

  prove every k in 0..trials.size { run.rank_of(trials[k].index - first) == k + 1 } by {
    ranks_spread(trials, run, first, 0, k)
    ranks_spread(trials, run, first, k, trials.size - 1)
  }
}

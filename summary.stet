// Summarizes a run in bounded memory, by running its trials several times.
//
// search.stet finds the amount at each rank that's wanted, census.stet counts and adds up what's
// above those amounts, and ranking.stet picks out the trials.
import parallel
import ./census { Census }
import ./parts
import ./proofs/amounts { Run, batch_for }
import ./ranking { Place }
import ./search
import ./squares { Squares }

pub data Summary {
  count: Int,
  total: i128,
  mean: F64,
  standard_error: F64?,     // of the mean, which a run of one trial doesn't have
  tails: List<Tail>,        // one for each period, in the order that they were given
  worst: List<WorstTrial>,  // in ranking order
}

pub data WorstTrial { index: Int, amount: Int }

// The first count / period trials of the ranking, rounded up.
pub data Tail {
  period: Int,
  size: Int,
  total: i128,
  mean: F64,
  loss: Int,   // the last trial's amount, which is the 1-in-period loss
  index: Int,  // the last trial's index in its stream
}

pub data Request {
  first: Int,
  count: Int,
  periods: List<Int>,
  worst: Int,  // at most `count`

  // A run of up to this many trials keeps its amounts, which is quicker than searching them.
  most_kept: Int = 1 << 20,
}

// Whether the whole numbers are right for this run, whose first trial has the index `first`.
internal spec fn Summary.is_of(self, run: Run, first: Int, periods: [Int], worst: Int) -> Bool {
  @count == run.amounts.size
    and @total == run.amounts.sum()
    and @tails.size == periods.size
    and (every k, tail in @tails { tail.is_of(run, first, periods[k]) })
    and @worst.size == worst
    and every k, trial in @worst { run.has_at_rank(k + 1, trial.index - first, trial.amount) }
}

spec fn Tail.is_of(self, run: Run, first: Int, period: Int) -> Bool {
  @period == period
    and (@size - 1) * period < run.amounts.size <= @size * period
    and run.has_at_rank(@size, @index - first, @loss)
    and @total == run.total_up_to(@size, @loss)
}

// `amounts_in(start, end)` runs that range of the trials, counting from the run's first.
pub fn Request.answer<E>(self, amounts_in: pure fn(Int, Int) -> List<Int> fails E) -> Summary
    fails E {
  ranks = @ranks()
  if @count > @most_kept {
    return @settle(ranks, search.losses(@count, ranks, amounts_in), amounts_in)
  }

  kept = all_amounts(parts.bounds(@count), amounts_in)
  @settle(ranks, losses_by_sorting(kept, ranks), (start, end) => copy kept[start..end])
}

// The ranks at which the tails and the worst trials end, without repeats.
fn Request.ranks(self) -> List<Int> {
  var ranks = @periods.map(period => @count.ceil_div(period))
  if @worst > 0 { ranks.push(@worst) }
  ranks.sort()
  ranks.dedup()
  ranks
}

// This is given its bounds, so that its proof needn't look at how they were worked out.
fn all_amounts<E>(bounds: [Int], amounts_in: pure fn(Int, Int) -> List<Int> fails E) -> List<Int>
    fails E {
  require bounds.size > 1
  claim if succeeds {
    every run: Run {
      if parts.are_bounds(bounds, run.amounts.size) and run.is_read_by(amounts_in) {
        result == run.amounts
      }
    }
  }

  batches = parallel.filled_by(bounds.size - 1, k => amounts_in(bounds[k], bounds[k + 1]))
  prove every k in 0..batches.size {
    batch_for(bounds[k], bounds[k + 1], amounts_in) == batches[k]
  }

  end_to_end(batches, bounds)
}

fn end_to_end(batches: [List<Int>], bounds: [Int]) -> List<Int> {
  claim every run: Run {
    if are_batches_of(run, batches, bounds) { result == run.amounts }
  }

  var all = List<Int>()
  for k, batch in batches {
    invariant every run: Run {
      if are_batches_of(run, batches, bounds) { all == run.amounts[..bounds[k]] }
    }

    all.extend(batch)
  }

  all
}

spec fn are_batches_of(run: Run, batches: [List<Int>], bounds: [Int]) -> Bool {
  parts.are_bounds(bounds, run.amounts.size)
    and bounds.size == batches.size + 1
    and every k, batch in batches { run.has_batch(bounds[k], bounds[k + 1], batch) }
}

fn losses_by_sorting(take amounts: List<Int>, ranks: [Int]) -> List<Int> {
  amounts.sort_by_int(amount => amount)
  ranks.map(rank => amounts[amounts.size - rank])
}

// Works out the rest of the summary, given the amount at each rank.
fn Request.settle<E>(
  self,
  ranks: [Int],
  losses: [Int],
  amounts_in: pure fn(Int, Int) -> List<Int> fails E,
) -> Summary fails E {
  claim if succeeds {
    every run: Run {
      if run.amounts.size == @count and run.is_read_by(amounts_in) {
        result.is_of(run, @first, @periods, @worst)
      }
    }
  }

  counted = Census.of(@count, losses, amounts_in)
  places = ranking.places(counted, ranks, losses, amounts_in)
  if @worst == 0 { return @assemble(counted, places, []) }
  last = places.first_where(place => place.rank == @worst) else panic("every rank was found")
  @assemble(counted, places, ranking.up_to(counted, @first, last, amounts_in))
}

fn Request.assemble(
  self,
  counted: Census,
  places: [Place],
  take worst: List<WorstTrial>,
) -> Summary {
  claim every run: Run {
    if run.amounts.size == @count
        and counted.is_of(run)
        and ranking.starts_ranking(worst, run, @first)
        and every place in places { place.is_in(run) } {
      result.is_of(run, @first, @periods, worst.size)
    }
  }

  var total = i128(0), squares = Squares.zero()
  for number, part in counted.parts {
    invariant every run: Run {
      if counted.is_of(run) { total == run.amounts[..counted.bounds[number]].sum() }
    }

    total += part.total
    squares.add(part.squares)
  }

  by_rank = places.sorted_by(place => place.rank)
  Summary {
    count: @count,
    total,
    mean: F64(total) / F64(@count),
    standard_error: squares.standard_error(@count, total),
    tails: @periods.map(period => @tail(period, by_rank)),
    worst,
  }
}

fn Request.tail(self, period: Int, by_rank: [Place]) -> Tail {
  claim every run: Run {
    if run.amounts.size == @count and every place in by_rank { place.is_in(run) } {
      result.is_of(run, @first, period)
    }
  }

  size = @count.ceil_div(period)
  last = by_rank[by_rank.partition_point(place => place.rank < size)]
  if last.rank != size { panic("every rank was found") }
  Tail {
    period,
    size,
    total: last.total,
    mean: F64(last.total) / F64(size),
    loss: last.amount,
    index: @first + last.offset,
  }
}

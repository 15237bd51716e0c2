// Summarizes a run in bounded memory, by running its trials several times.
//
// search.stet finds the amount at each rank that's wanted, census.stet counts and adds up what's
// above those amounts, and ranking.stet picks out the trials.
import ./census { Census }
import ./parts
import ./ranking { Place }
import ./search
import ./squares { Squares }

pub data Summary {
  count: Int,
  total: i128,
  mean: F64,
  standard_error: F64?,     // of the mean, which a run of one trial doesn't have
  tails: List<Tail>,        // one for each period, in the order that they were given
  worst: List<WorstTrial>,  // in ranking order
}

pub data WorstTrial { index: Int, amount: Int }

// The first count / period trials of the ranking, rounded up.
pub data Tail {
  period: Int,
  size: Int,
  total: i128,
  mean: F64,
  loss: Int,   // the last trial's amount, which is the 1-in-period loss
  index: Int,  // the last trial's index in its stream
}

pub data Request {
  first: Int,
  count: Int,
  periods: List<Int>,
  worst: Int,  // at most `count`

  // A run of up to this many trials keeps its amounts, which is quicker than searching them.
  most_kept: Int = 1 << 20,
}

// `amounts_in(start, end)` runs that range of the trials, counting from the run's first.
pub fn Request.answer<E>(self, amounts_in: pure fn(Int, Int) -> List<Int> fails E) -> Summary
    fails E {
  ranks = @ranks()
  if @count > @most_kept {
    return @settle(ranks, search.losses(@count, ranks, amounts_in), amounts_in)
  }

  kept = parts.map(@count, amounts_in).flatten()
  @settle(ranks, losses_by_sorting(kept, ranks), (start, end) => copy kept[start..end])
}

// The ranks at which the tails and the worst trials end, without repeats.
fn Request.ranks(self) -> List<Int> {
  var ranks = @periods.map(period => @count.ceil_div(period))
  if @worst > 0 { ranks.push(@worst) }
  ranks.sort()
  ranks.dedup()
  ranks
}

fn losses_by_sorting(take amounts: List<Int>, ranks: [Int]) -> List<Int> {
  amounts.sort_by_int(amount => amount)
  ranks.map(rank => amounts[amounts.size - rank])
}

// Works out the rest of the summary, given the amount at each rank.
fn Request.settle<E>(
  self,
  ranks: [Int],
  losses: [Int],
  amounts_in: pure fn(Int, Int) -> List<Int> fails E,
) -> Summary fails E {
  counted = Census.of(@count, losses, amounts_in)
  var total = i128(0), squares = Squares.zero()
  for part in counted.parts {
    total += part.total
    squares.add(part.squares)
  }

  places = Map.of(ranking.places(counted, ranks, losses, amounts_in), place => (place.rank, place))
  worst = if @worst == 0 {
    []
  } else {
    ranking.up_to(counted, place_at(@worst, places), amounts_in)
  }

  Summary {
    count: @count,
    total,
    mean: F64(total) / F64(@count),
    standard_error: squares.standard_error(@count, total),
    tails: @periods.map(period => @tail(period, places)),
    worst: worst.map(((offset, amount)) => WorstTrial { index: @first + offset, amount }),
  }
}

fn Request.tail(self, period: Int, places: Map<Int, Place>) -> Tail {
  size = @count.ceil_div(period)
  last = place_at(size, places)
  Tail {
    period,
    size,
    total: last.total,
    mean: F64(last.total) / F64(size),
    loss: last.amount,
    index: @first + last.offset,
  }
}

fn place_at(rank: Int, places: Map<Int, Place>) -> Place {
  places.get(rank) else panic("every rank was found")
}

// Finds the amount at each of some ranks, without keeping the amounts.
//
// The first pass counts every amount in a bin, which says which bin each rank is in. Each later
// pass cuts just those bins into finer ones, until they hold one amount each.
import parallel
import ./batches { batch_size }

// The first pass tells amounts apart by their sign, their length and this many leading bits.
const leading_bits = 12
const rough_bins_per_sign = (65 - leading_bits) << (leading_bits - 1)

// A later pass settles up to 15 more bits of each amount. With many windows it settles fewer, to
// keep to 2^18 bins, but never under 8. README.md's limits on a trial's runs follow from these.
const most_step = 15
const least_step = 8
const budget_bits = 18

// Each part of a pass has its own bins, which take about 2 MB.
const parts_per_pass = 32

// The 2^bits amounts from `low` on. Those of one pass are either the same or apart.
data Window { low: Int, bits: Int }

// The window that holds a wanted amount, and its rank among the trials in that window.
data Bracket { window: Window, rank: Int }

// Returns the amount at each rank. The largest has rank 1.
pub fn losses<E>(
  count: Int,
  ranks: [Int],
  amounts_in: pure fn(Int, Int) -> List<Int> fails E,
) -> List<Int> fails E {
  require every rank in ranks { 1 <= rank <= count }

  if ranks.is_empty() { return [] }
  rough = Histogram.of(count, 2 * rough_bins_per_sign, amounts_in, count_roughly)
  var brackets = ranks.map(rank => {
    (bin, rest) = rough.find(rank, 2 * rough_bins_per_sign)
    Bracket { window: rough_window(bin), rank: rest }
  })

  while brackets.any(bracket => bracket.window.bits > 0) {
    grid = Grid.of(brackets)
    fine = Histogram.of(count, grid.bins(), amounts_in, (edit counts, batch) => {
      grid.count(edit counts, batch)
    })

    for edit bracket in brackets {
      if bracket.window.bits > 0 { bracket = grid.narrow(bracket, fine) }
    }
  }

  brackets.map(bracket => bracket.window.low)
}

// `from[bin]` is the number of amounts in that bin and all higher ones. It ends with a spare 0.
type Histogram { from: List<Int> }

fn Histogram.of<E>(
  count: Int,
  bins: Int,
  amounts_in: pure fn(Int, Int) -> List<Int> fails E,
  add: pure fn(edit [Int], [Int]),
) -> Histogram fails E {
  var counts = parallel.fold(
    count.ceil_div(batch_size),
    parts_per_pass,
    List.filled(bins + 1, 0),
    (edit part, batch) => {
      start = batch * batch_size
      add(edit part, amounts_in(start, start + min(batch_size, count - start)))
    },
    (edit part, take later) => {
      for bin, amounts in later { part[bin] += amounts }
    },
  )

  for bin in reverse 0..bins { counts[bin] += counts[bin + 1] }
  Histogram { from: counts }
}

// Of the amounts in the bins below `end`, returns the bin of the one at this rank, and its rank
// there.
fn Histogram.find(self, rank: Int, end: Int) -> (Int, Int) {
  overall = @from[end] + rank
  next = @from.partition_point(amounts => amounts >= overall)
  (next - 1, overall - @from[next])
}

fn count_roughly(edit counts: [Int], batch: [Int]) {
  for amount in batch { counts[rough_bin(amount)] += 1 }
}

// The bins are in order, and spaced like floats. Flipping a negative amount's bits mirrors it.
inline fn rough_bin(amount: Int) -> Int {
  sign = amount >> 63
  magnitude = amount ^ sign
  bits = 64 - leading_bits - (magnitude | ((1 << leading_bits) - 1)).leading_zeros()
  rough_bins_per_sign + (((bits << (leading_bits - 1)) + (magnitude >> bits)) ^ sign)
}

fn rough_window(bin: Int) -> Window {
  sign = (bin - rough_bins_per_sign) >> 63
  mirrored = (bin - rough_bins_per_sign) ^ sign
  bits = max((mirrored >> (leading_bits - 1)) - 1, 0)
  leading = (mirrored - (bits << (leading_bits - 1))) ^ sign
  Window { low: leading * (1 << bits), bits }
}

fn Window.high(self) -> Int { @low + ((1 << @bits) - 1) }

// The bins of a later pass. Each window has 2^step of them, and a narrow one doesn't use them all.
type Grid { windows: List<Window>, highs: List<Int>, step: Int }

fn Grid.of(brackets: [Bracket]) -> Grid {
  var windows = brackets.map(bracket => bracket.window).filter(window => window.bits > 0)
  windows.sort_by_int(window => window.low)
  windows.dedup()
  step = (budget_bits - (windows.size - 1).bit_width()).clamp(least_step, most_step)
  Grid { highs: windows.map(Window.high), windows, step }
}

fn Grid.bins(self) -> Int { @windows.size << @step }

// How many bits a bin of this window leaves unsettled.
fn Grid.bits_left(self, window: Window) -> Int { max(window.bits - @step, 0) }

fn Grid.count(self, edit counts: [Int], batch: [Int]) {
  for amount in batch {
    number = @highs.partition_point(high => high < amount)
    if @windows.get(number) is some(window) and amount >= window.low {
      counts[(number << @step) + ((amount - window.low) >> @bits_left(window))] += 1
    }
  }
}

fn Grid.narrow(self, bracket: Bracket, counted: Histogram) -> Bracket {
  first_bin = @highs.partition_point(high => high < bracket.window.low) << @step
  (bin, rank) = counted.find(bracket.rank, first_bin + (1 << @step))
  bits = @bits_left(bracket.window)
  Bracket { window: Window { low: bracket.window.low + ((bin - first_bin) << bits), bits }, rank }
}

// Refines the dates of samples whose order in the ground is known.
//
// A sample's probability in a year is a product of three things: its own likelihood, that of the
// samples below it being in order and no younger, and that of those above being in order and no
// older. One sweep up the sequence finds the second, and one sweep down finds the third.
//
// Every list of years here holds logarithms, and covers the whole curve. Many samples can push
// another far into its own tail, where plain probabilities would underflow.
import ./curve { Curve, Measurement }
import ./dating
import ./order
import ./ranges { Distribution, Range, Wanted }

// A real sample has a few ranges, but a curve that zigzags each year gives it tens of thousands.
pub const max_ranges = 100_000

// A sequence is possible if it can be put in order within its samples' ranges at this probability.
const plausible: Wanted = 0.9999

// The sweep up keeps its state only once in this many samples, and the sweep down works out the
// rest again, a block at a time. Keeping it all would take 800 MB for the largest sequence.
const block_size = 32

// The sample at `position` is too old to lie above those before it.
pub type BadSequence = impossible(position: Int) | too_many_ranges

// Takes the samples deepest first, and returns each one's ranges in the same order.
pub fn refine(calibration: Curve, samples: [Measurement], wanted: Wanted) -> List<List<Range>>
    fails BadSequence {
  if order.first_conflict(plausible_years(calibration, samples)) is some(position) {
    fail BadSequence.impossible(position)
  }

  var refined = List<List<Range>>(), range_count = 0
  each_refined(calibration, samples, distribution => {
    likeliest = distribution.likeliest(wanted)
    count_ranges(edit range_count, likeliest)
    refined.push(likeliest)
  })

  refined.reverse()
  refined
}

fn plausible_years(calibration: Curve, samples: [Measurement]) -> List<List<Range>> {
  var years = List<List<Range>>(), range_count = 0
  for sample in samples {
    likeliest = dating.calibrate(calibration, sample).likeliest(plausible)
    count_ranges(edit range_count, likeliest)
    years.push(likeliest)
  }

  years
}

fn count_ranges(edit count: Int, added: [Range]) {
  count += added.size
  if count > max_ranges { fail BadSequence.too_many_ranges }
}

// Passes each sample's refined distribution to `visit`, from the top of the sequence down.
fn each_refined<E>(calibration: Curve, samples: [Measurement], visit: fn(Distribution) fails E)
    fails E {
  unconstrained = List.filled(calibration.year_count(), 0.0)
  blocks = samples.chunks(block_size).list()

  var below_blocks: List<List<F64>> = [unconstrained]
  for at in 1..blocks.size {
    var below = below_blocks[at - 1]
    for sample in blocks[at - 1] { below = step_up(below, likelihoods_of(calibration, sample)) }
    below_blocks.push(below)
  }

  var above = unconstrained
  for block_at, block in reverse blocks {
    var below: List<List<F64>> = [below_blocks[block_at]]
    for at in 1..block.size {
      below.push(step_up(below[at - 1], likelihoods_of(calibration, block[at - 1])))
    }

    for at, sample in reverse block {
      with_above = product(above, likelihoods_of(calibration, sample))
      visit(Distribution.from_logs(calibration.youngest, product(below[at], with_above)))
      above = sums_from_youngest(with_above)
    }
  }
}

// The sample's best year gets 0. On a steep curve even that year's logarithm can be so large that
// adding it to the other samples' would round theirs away.
fn likelihoods_of(calibration: Curve, sample: Measurement) -> List<F64> {
  var logs = calibration.log_likelihoods(sample)
  peak = logs.max() else panic("there is at least one year")
  for edit log in logs { log -= peak }
  logs
}

// Given what lies below a sample, and its likelihood, returns what lies below the next one up.
fn step_up(below: [F64], take likelihoods: List<F64>) -> List<F64> {
  sums_from_oldest(product(below, likelihoods))
}

fn product(factors: [F64], take logs: List<F64>) -> List<F64> {
  require factors.size == logs.size

  for at, factor in factors { logs[at] += factor }
  logs
}

fn sums_from_youngest(take logs: List<F64>) -> List<F64> {
  for at in 1..logs.size { logs[at] = log_of_sum(logs[at - 1], logs[at]) }
  logs
}

fn sums_from_oldest(take logs: List<F64>) -> List<F64> {
  for at in reverse 1..logs.size { logs[at - 1] = log_of_sum(logs[at], logs[at - 1]) }
  logs
}

// Returns ln(e^a + e^b).
fn log_of_sum(a: F64, b: F64) -> F64 {
  gap = (a - b).abs()

  // A float can't tell 1 + e^-40 from 1, and most years of a curve take this shortcut.
  if gap > 40 { max(a, b) } else { max(a, b) + (-gap).exp().log1p() }
}

// Refines the dates of samples whose order in the ground is known.
//
// A sample's probability in a year is a product of three things: its own likelihood, that of the
// samples below it being in order and no younger, and that of those above being in order and no
// older. One sweep up the sequence finds the second, and one sweep down finds the third.
//
// Every list of years here holds logarithms, and covers the whole curve. Many samples can push
// another far into its own tail, where plain probabilities would underflow.
part sequence_spec

import ./curve { Curve, End, Measurement }
import ./dating { likelihoods_of }
import ./group_rules { BadGroup, count_ranges, is_possible, plausible_years, widest_count }
import ./order
import ./ranges { Agreement, Distribution, Range, Wanted, are_well_formed }

// A year that's this much less likely than the likeliest is about four standard deviations from it.
const negligible_odds = 3000.0

// The sweep up keeps its state only once in this many samples, and the sweep down works out the
// rest again, a block at a time. Keeping it all would take 800 MB for the largest sequence.
const block_size = 32

// A sample's ranges, its agreement, and the ends of the curve beyond which its neighbors may push
// it.
pub data SampleInSequence { ranges: List<Range>, agreement: Agreement, pushed_off: List<End> }

// Takes the samples deepest first, and returns them refined in the same order.
pub fn refine(calibration: Curve, samples: [Measurement], wanted: Wanted) -> List<SampleInSequence>
    fails BadGroup {
  // An impossible sequence is refused, and a possible one isn't unless it has too many ranges.
  claim if succeeds { is_possible(calibration, samples) }
  claim if fails :impossible(position) {
    0 <= position < samples.size and not is_possible(calibration, samples)
  }

  claim if fails :too_many_ranges { has_too_many_ranges(calibration, samples, wanted) }
  claim never fails :too_large(_)

  // Each sample gets its own ranges, as if there were no blocks.
  claim if succeeds {
    result.size == samples.size and every at, refined in result {
      refined.ranges == plain_ranges(calibration, samples, at, wanted)
        and are_well_formed(refined.ranges, calibration.youngest, calibration.oldest(), wanted)
        and refined.agreement == plain_agreement(calibration, samples, at)
        and refined.pushed_off == plain_pushed_off(calibration, samples, at)
    }
  }

  if order.first_conflict(plausible_years(calibration, samples)) is some(position) {
    fail BadGroup.impossible(position)
  }

  refined_ranges(calibration, samples, wanted)
}

// The sweep down.
fn refined_ranges(
  calibration: Curve,
  samples: [Measurement],
  wanted: Wanted,
) -> List<SampleInSequence> fails BadGroup {
  claim if succeeds { are_refined_from(0, result, calibration, samples, wanted) }
  claim if fails {
    fails :too_many_ranges and refined_count_from(0, calibration, samples, wanted) > 100_000
  }

  var refined =
    List.filled(samples.size, SampleInSequence { ranges: [], agreement: 0, pushed_off: [] })
  var above = unconstrained(calibration), range_count = 0
  for block, below_block in reverse below_blocks(calibration, samples) {
    spec done = min(block * block_size, samples.size)

    // The samples from `done` up are refined, and `above` has all that they say of the next one
    // down.
    invariant identical(above, above_sample(calibration, samples, done - 1))
      and are_refined_from(done, refined, calibration, samples, wanted)
    invariant range_count == refined_count_from(done, calibration, samples, wanted)

    start = block * block_size
    end = min(start + block_size, samples.size)
    var below: List<List<F64>> = [below_block]
    for at in start..end - 1 {
      invariant below.size == at - start + 1
      invariant every k, logs in below {
        identical(logs, below_sample(calibration, samples, start + k))
      }

      below.push(step_up(below[at - start], likelihoods_of(calibration, samples[at])))
    }

    for at in reverse start..end {
      invariant identical(above, above_sample(calibration, samples, at - 1))
      invariant are_refined_from(at, refined, calibration, samples, wanted)
      invariant range_count == refined_count_from(at, calibration, samples, wanted)

      likelihoods = likelihoods_of(calibration, samples[at])
      with_below = product(below[at - start], likelihoods)
      with_above = product(above, likelihoods)
      years = Distribution.from_logs(calibration.youngest, product(below[at - start], with_above))
      refined[at] = SampleInSequence {
        ranges: years.likeliest(wanted),
        agreement: ranges.agreement(
          Distribution.from_logs(calibration.youngest, likelihoods),
          years,
        ),
        pushed_off: ends_pushed_off(with_below, with_above),
      }

      proof later_counts_are_part(at, calibration, samples, wanted)
      count_ranges(edit range_count, refined[at].ranges)
      above = sums_from_youngest(with_above)
    }
  }

  refined
}

// The sweep up. Returns what lies below the first sample of each block.
fn below_blocks(calibration: Curve, samples: [Measurement]) -> List<List<F64>> {
  claim result.size == samples.size.ceil_div(block_size)
  claim every block, logs in result {
    identical(logs, below_sample(calibration, samples, block * block_size))
  }

  var kept = List<List<F64>>(), below = unconstrained(calibration)
  for at, sample in samples {
    invariant identical(below, below_sample(calibration, samples, at))

    if at % block_size == 0 {
      kept.push(below)
      if at + block_size >= samples.size { break }
    }

    below = step_up(below, likelihoods_of(calibration, sample))
  }

  kept
}

fn unconstrained(calibration: Curve) -> List<F64> { List.filled(calibration.year_count(), 0.0) }

// Takes a sample's years given just the samples below it, and given just those above. Only those
// above can push it toward the old end. Those below are left out there, since being confined to the
// curve they'd hold it back from that end, and likewise at the young one.
fn ends_pushed_off(with_below: [F64], with_above: [F64]) -> List<End> {
  End.all.filter(end => match end {
    :young => not is_negligible(with_below, 0)
    :old => not is_negligible(with_above, with_above.size - 1)
  })
}

fn is_negligible(logs: [F64], at: Int) -> Bool {
  far_likelier = logs[at] + negligible_odds.ln()
  logs.any(log => log > far_likelier)
}

// Given what lies below a sample, and its likelihood, returns what lies below the next one up.
fn step_up(below: [F64], take likelihoods: List<F64>) -> List<F64> {
  sums_from_oldest(product(below, likelihoods))
}

fn product(factors: [F64], take logs: List<F64>) -> List<F64> {
  require factors.size == logs.size

  for at, factor in factors { logs[at] += factor }
  logs
}

fn sums_from_youngest(take logs: List<F64>) -> List<F64> {
  for at in 1..logs.size { logs[at] = log_of_sum(logs[at - 1], logs[at]) }
  logs
}

fn sums_from_oldest(take logs: List<F64>) -> List<F64> {
  for at in reverse 1..logs.size { logs[at - 1] = log_of_sum(logs[at], logs[at - 1]) }
  logs
}

// Returns ln(e^a + e^b).
fn log_of_sum(a: F64, b: F64) -> F64 {
  gap = (a - b).abs()

  // A float can't tell 1 + e^-40 from 1, and most years of a curve take this shortcut.
  if gap > 40 { max(a, b) } else { max(a, b) + (-gap).exp().log1p() }
}

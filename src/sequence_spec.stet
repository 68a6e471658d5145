// The terms that the claims on sequences use. None of this is run.
part of sequence

// The ranges of the sample at `at`, by two sweeps that have no blocks. Each step of them is the
// code's own, so a step's arithmetic is only tested.
pub spec fn plain_ranges(
  calibration: Curve,
  samples: [Measurement],
  at: Int,
  wanted: Wanted,
) -> List<Range> {
  logs = plain_logs(calibration, samples, at)
  Distribution.from_logs(calibration.youngest, logs).likeliest(wanted)
}

pub spec fn plain_agreement(calibration: Curve, samples: [Measurement], at: Int) -> Agreement {
  sample = samples.get(at) else return 0
  ranges.agreement(
    Distribution.from_logs(calibration.youngest, likelihoods_of(calibration, sample)),
    Distribution.from_logs(calibration.youngest, plain_logs(calibration, samples, at)),
  )
}

pub spec fn plain_pushed_off(calibration: Curve, samples: [Measurement], at: Int) -> List<End> {
  sample = samples.get(at) else return []
  likelihoods = likelihoods_of(calibration, sample)
  ends_pushed_off(
    product(below_sample(calibration, samples, at), likelihoods),
    product(above_sample(calibration, samples, at), likelihoods),
  )
}

spec fn plain_logs(calibration: Curve, samples: [Measurement], at: Int) -> List<F64> {
  claim result.size == calibration.year_count()

  sample = samples.get(at) else return unconstrained(calibration)
  with_above = product(above_sample(calibration, samples, at), likelihoods_of(calibration, sample))
  product(below_sample(calibration, samples, at), with_above)
}

spec fn below_sample(calibration: Curve, samples: [Measurement], at: Int) -> List<F64> {
  claim result.size == calibration.year_count()

  next = samples.get(at - 1) else return unconstrained(calibration)
  step_up(below_sample(calibration, samples, at - 1), likelihoods_of(calibration, next))
}

spec fn above_sample(calibration: Curve, samples: [Measurement], at: Int) -> List<F64> {
  claim result.size == calibration.year_count()
  decreases samples.size - at

  next = samples.get(at + 1) else return unconstrained(calibration)
  above_next = above_sample(calibration, samples, at + 1)
  sums_from_youngest(product(above_next, likelihoods_of(calibration, next)))
}

spec fn are_refined_from(
  start: Int,
  refined: [SampleInSequence],
  calibration: Curve,
  samples: [Measurement],
  wanted: Wanted,
) -> Bool {
  refined.size == samples.size and every at in max(start, 0)..samples.size {
    refined[at].ranges == plain_ranges(calibration, samples, at, wanted)
      and are_well_formed(refined[at].ranges, calibration.youngest, calibration.oldest(), wanted)
      and refined[at].agreement == plain_agreement(calibration, samples, at)
      and refined[at].pushed_off == plain_pushed_off(calibration, samples, at)
  }
}

// Whether the samples have over 100,000 ranges, either at 99.99% by themselves or once refined.
pub spec fn has_too_many_ranges(
  calibration: Curve,
  samples: [Measurement],
  wanted: Wanted,
) -> Bool {
  widest_count(calibration, samples) > 100_000
    or refined_count_from(0, calibration, samples, wanted) > 100_000
}

spec fn refined_count_from(
  start: Int,
  calibration: Curve,
  samples: [Measurement],
  wanted: Wanted,
) -> Int {
  range_list(start, samples.size)
    .sum(at => count_refined(calibration, plain_logs(calibration, samples, at), wanted) else 0)
}

// It's optional so that a claim can add these up without proving that the code returns.
fn count_refined(calibration: Curve, logs: [F64], wanted: Wanted) -> Size? {
  Distribution.from_logs(calibration.youngest, logs).likeliest(wanted).size
}

proof fn later_counts_are_part(
  start: Int,
  calibration: Curve,
  samples: [Measurement],
  wanted: Wanted,
) {
  require 0 <= start <= samples.size
  claim refined_count_from(start, calibration, samples, wanted)
    <= refined_count_from(0, calibration, samples, wanted)
}

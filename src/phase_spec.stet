// The terms that the claims on phases use. None of this is run.
part of phase

// Whether it runs from the youngest to the oldest year in any of the samples' 99.99% ranges.
spec fn is_window(window: Span, calibration: Curve, samples: [Measurement]) -> Bool {
  every sample in samples { lies_in(widest_ranges(calibration, sample), window) }
    and any sample in samples { covers(widest_ranges(calibration, sample), window.youngest) }
    and any sample in samples { covers(widest_ranges(calibration, sample), window.oldest) }
}

spec fn lies_in(ranges: [Range], window: Span) -> Bool {
  every range in ranges {
    window.youngest <= range.youngest and range.oldest <= window.oldest
  }
}

spec fn is_too_large(window: Span, samples: [Measurement]) -> Bool {
  years = window.oldest - window.youngest + 1
  samples.size * years * years > 1_000_000_000
}

// Whether this is the window of a phase that's small enough, and whose order, if any, is possible.
spec fn is_allowed(window: Span, calibration: Curve, samples: [Measurement], order: Order) -> Bool {
  is_window(window, calibration, samples)
    and calibration.youngest <= window.youngest <= window.oldest <= calibration.oldest()
    and not is_too_large(window, samples)
    and (order is :unknown or is_possible(calibration, samples))
}

// Whether the phase may be answered, and this is its answer. The sums are the code's own, so their
// arithmetic is only tested.
pub spec fn Phase.is_answer_to(
  self,
  calibration: Curve,
  samples: [Measurement],
  order: Order,
  wanted: Wanted,
) -> Bool {
  is_allowed(@window, calibration, samples, order)
    and @is_from(
      phase_sums.add_up(calibration, samples, order, @window),
      calibration,
      samples,
      wanted,
    )
    and @is_well_formed(calibration, wanted)
    and @start.size + @end.size + @duration.size + @samples.sum(sample => sample.ranges.size)
      <= 100_000
}

// Whether each list has the likeliest years of its own sum, each sample has its own agreement, and
// the flags are those of these sums.
spec fn Phase.is_from(
  self,
  sums: Sums,
  calibration: Curve,
  samples: [Measurement],
  wanted: Wanted,
) -> Bool {
  @start == sums.start.likeliest(wanted)
    and @end == sums.end.likeliest(wanted)
    and @duration == sums.duration.likeliest(wanted)
    and are_refined(@samples, sums.samples, calibration, samples, wanted)
    and are_flags(@off_curve, calibration, samples, @window, sums, @start + @end)
}

spec fn are_refined(
  refined: [SampleInPhase],
  sums: [Distribution],
  calibration: Curve,
  samples: [Measurement],
  wanted: Wanted,
) -> Bool {
  refined.size == sums.size == samples.size and every at, sample in refined {
    sample.ranges == sums[at].likeliest(wanted)
      and wanted.units <= sample.ranges.sum(range => range.probability.units) <= 1_000_000
      and sample.agreement == agreement(dating.calibrate(calibration, samples[at]), sums[at])
  }
}

// No sample is outside the window, and the phase never starts after it or ends before it.
pub spec fn Phase.is_well_formed(self, calibration: Curve, wanted: Wanted) -> Bool {
  calibration.youngest <= @window.youngest <= @window.oldest <= calibration.oldest()
    and are_well_formed(@start, @window.youngest, calibration.oldest(), wanted)
    and are_well_formed(@end, calibration.youngest, @window.oldest, wanted)
    and are_well_formed(@duration, 0, calibration.oldest() - calibration.youngest, wanted)
    and every sample in @samples {
      are_well_formed(sample.ranges, @window.youngest, @window.oldest, wanted)
    }
}

spec fn are_flags(
  flagged: [End],
  calibration: Curve,
  samples: [Measurement],
  window: Span,
  sums: Sums,
  reported: [Range],
) -> Bool {
  every end: End {
    flagged.has(end)
      == ((end is :young and window.youngest <= calibration.youngest)
        or (end is :old and window.oldest >= calibration.oldest())
        or (end is :young and sums.end.is_near_peak(calibration.youngest, 100))
        or (end is :old and sums.start.is_near_peak(calibration.oldest(), 100))
        or dating.reaches(reported, calibration, end)
        or any sample in samples { calibration.may_lie_beyond(end, sample) })
  }
}

// Whether the phase is within the limit on size, and has a stated order that can't hold.
pub spec fn is_impossible(calibration: Curve, samples: [Measurement], order: Order) -> Bool {
  order is :deepest_first and not is_possible(calibration, samples) and any window: Span {
    is_window(window, calibration, samples) and not is_too_large(window, samples)
  }
}

// Whether it's too large, or has over 100,000 ranges at 99.99% or in its reply.
pub spec fn is_over_limit(
  calibration: Curve,
  samples: [Measurement],
  order: Order,
  wanted: Wanted,
) -> Bool {
  is_over_limit_at_once(calibration, samples) or any window: Span {
    is_allowed(window, calibration, samples, order)
      and reply_count(phase_sums.add_up(calibration, samples, order, window), wanted) > 100_000
  }
}

spec fn is_over_limit_at_once(calibration: Curve, samples: [Measurement]) -> Bool {
  widest_count(calibration, samples) > 100_000 or any window: Span {
    is_window(window, calibration, samples) and is_too_large(window, samples)
  }
}

spec fn reply_count(sums: Sums, wanted: Wanted) -> Int {
  total_count([sums.start, sums.end, sums.duration], wanted) + total_count(sums.samples, wanted)
}

spec fn total_count(sums: [Distribution], wanted: Wanted) -> Int {
  sums.sum(years => count_of(years, wanted) else 0)
}

// It's optional so that a claim can add these up without proving that the code returns.
fn count_of(years: Distribution, wanted: Wanted) -> Size? { years.likeliest(wanted).size }

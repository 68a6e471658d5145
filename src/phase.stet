// Dates a phase, whose samples all come from between one start and one end.
part phase_spec

import ./bounds { Span }
import ./curve { Curve, End, Measurement }
import ./dating
import ./group_rules {
  BadGroup, count_ranges, is_possible, plausible_years, widest_count, widest_ranges,
}
import ./order { Order, first_conflict }
import ./phase_sums { Sums }
import ./ranges { Agreement, Distribution, Range, Wanted, agreement, are_well_formed, covers }

// A phase's size is its number of samples times the square of the number of years in its window.
pub const max_size = 1_000_000_000

// The curve cuts a phase short if the likeliest start or end is at most this many times as likely
// as the curve's last year on that side.
const cut_short_odds = 100

// The ranges of `duration` are in numbers of years, so their `youngest` is the shortest.
pub data Phase {
  window: Span,
  start: List<Range>,
  end: List<Range>,
  duration: List<Range>,
  samples: List<SampleInPhase>,
  off_curve: List<End>,
}

pub data SampleInPhase { ranges: List<Range>, agreement: Agreement }

// Returns the samples in the order that they're given.
pub fn refine(calibration: Curve, samples: [Measurement], order: Order, wanted: Wanted) -> Phase
    fails BadGroup {
  claim if succeeds {
    result.is_answer_to(calibration, samples, order, wanted)
  } else if fails :impossible(position) {
    0 <= position < samples.size and is_impossible(calibration, samples, order)
  } else {
    is_over_limit(calibration, samples, order, wanted)
  }

  window = checked_window(calibration, samples, order)
  sums = phase_sums.add_up(calibration, samples, order, window)
  start = sums.start.likeliest(wanted)
  end = sums.end.likeliest(wanted)
  duration = sums.duration.likeliest(wanted)
  prove are_well_formed(start, window.youngest, calibration.oldest(), wanted)
  prove are_well_formed(end, calibration.youngest, window.oldest, wanted)
  prove are_well_formed(duration, 0, calibration.oldest() - calibration.youngest, wanted)
  prove reply_count(sums, wanted)
    == start.size + end.size + duration.size + total_count(sums.samples, wanted)
  refined = refine_samples(
    calibration,
    samples,
    sums.samples,
    wanted,
    start.size + end.size + duration.size,
  )
  off_curve = flags(calibration, samples, window, sums, start + end)
  Phase { window, start, end, duration, samples: refined, off_curve }
}

// Fails with any refusal that can be found before the sums.
fn checked_window(calibration: Curve, samples: [Measurement], order: Order) -> Span fails BadGroup {
  claim if succeeds {
    is_allowed(result, calibration, samples, order)
  } else if fails :impossible(position) {
    0 <= position < samples.size and is_impossible(calibration, samples, order)
  } else {
    is_over_limit_at_once(calibration, samples)
  }

  plausible = plausible_years(calibration, samples)
  window = window_of(plausible)
  prove is_window(window, calibration, samples)
  prove calibration.youngest <= window.youngest <= window.oldest <= calibration.oldest()
  if samples.size * window.year_count() * window.year_count() > max_size {
    fail BadGroup.too_large(window)
  }

  if order is :deepest_first and first_conflict(plausible) is some(position) {
    fail BadGroup.impossible(position)
  }

  window
}

// The rest of the reply has `other_count` ranges.
fn refine_samples(
  calibration: Curve,
  samples: [Measurement],
  sums: [Distribution],
  wanted: Wanted,
  other_count: Int,
) -> List<SampleInPhase> fails BadGroup {
  require sums.size == samples.size > 0
  claim if succeeds {
    are_refined(result, sums, calibration, samples, wanted)
      and other_count + result.sum(sample => sample.ranges.size) <= 100_000
  } else {
    fails :too_many_ranges and other_count + total_count(sums, wanted) > 100_000
  }

  var refined = List<SampleInPhase>(), range_count = other_count
  for at, years in sums {
    invariant range_count == other_count + total_count(sums[..at], wanted)
    invariant range_count == other_count + refined.sum(sample => sample.ranges.size)

    ranges = years.likeliest(wanted)
    count_ranges(edit range_count, ranges)
    own = dating.calibrate(calibration, samples[at])
    refined.push(SampleInPhase { ranges, agreement: agreement(own, years) })
  }

  refined
}

// Returns the youngest and oldest years in any of the samples' ranges.
fn window_of(plausible: [List<Range>]) -> Span {
  claim every own in plausible { lies_in(own, result) }
  claim any own in plausible {
    any range in own { range.youngest == result.youngest }
  }

  claim any own in plausible {
    any range in own { range.oldest == result.oldest }
  }

  ranges = plausible.flat_map(own => copy own)
  Span {
    youngest: ranges.map(range => range.youngest).min() else panic("a phase has samples"),
    oldest: ranges.map(range => range.oldest).max() else panic("a phase has samples"),
  }
}

// `reported` has the ranges of the start and the end.
fn flags(
  calibration: Curve,
  samples: [Measurement],
  window: Span,
  sums: Sums,
  reported: [Range],
) -> List<End> {
  claim are_flags(result, calibration, samples, window, sums, reported)

  End.all.filter(end => {
    is_reached_by_window(end, calibration, window)
      or dating.is_reached(end, calibration, reported)
      or is_cut_short(end, calibration, sums)
      or samples.any(sample => calibration.ends_run_off(sample).has(end))
  })
}

// The window reaches an end when some sample's own 99.99% range does, so that one may lie beyond.
fn is_reached_by_window(end: End, calibration: Curve, window: Span) -> Bool {
  match end {
    :young => window.youngest <= calibration.youngest
    :old => window.oldest >= calibration.oldest()
  }
}

// The ranges shrink to fit a short curve, so they may stop before an end that's still likely.
fn is_cut_short(end: End, calibration: Curve, sums: Sums) -> Bool {
  match end {
    :young => sums.end.is_within_odds(calibration.youngest, cut_short_odds)
    :old => sums.start.is_within_odds(calibration.oldest(), cut_short_odds)
  }
}

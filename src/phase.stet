// Dates a phase, whose samples all come from between one start and one end.
import ./bounds { Span }
import ./curve { Curve, End, Measurement }
import ./dating
import ./order { Order, first_conflict }
import ./phase_sums
import ./ranges { Agreement, Range, Wanted, agreement }
import ./sequence { BadSequence, count_ranges, plausible_years }

// A phase's size is its number of samples times the square of the number of years in its window.
pub const max_size = 1_000_000_000

pub data TooLarge { window: Span }

// The ranges of `duration` are in numbers of years, so their `youngest` is the shortest.
pub data Phase {
  start: List<Range>,
  end: List<Range>,
  duration: List<Range>,
  samples: List<Refined>,
  off_curve: List<End>,
}

pub data Refined { ranges: List<Range>, agreement: Agreement }

// Returns the samples in the order that they're given.
pub fn refine(calibration: Curve, samples: [Measurement], order: Order, wanted: Wanted) -> Phase
    fails BadSequence | TooLarge {
  plausible = plausible_years(calibration, samples)
  window = window_of(plausible)
  if samples.size * window.year_count() * window.year_count() > max_size {
    fail TooLarge { window }
  }

  if order is :deepest_first and first_conflict(plausible) is some(position) {
    fail BadSequence.impossible(position)
  }

  sums = phase_sums.add_up(calibration, samples, order, window)
  start = sums.start.likeliest(wanted)
  end = sums.end.likeliest(wanted)
  duration = sums.duration.likeliest(wanted)

  var refined = List<Refined>(), range_count = start.size + end.size + duration.size
  for at, years in sums.samples {
    ranges = years.likeliest(wanted)
    count_ranges(edit range_count, ranges)
    own = dating.calibrate(calibration, samples[at])
    refined.push(Refined { ranges, agreement: agreement(own, years) })
  }

  off_curve = flags(calibration, samples, window, start + end)
  Phase { start, end, duration, samples: refined, off_curve }
}

// Returns the youngest and oldest years in any of the samples' ranges.
fn window_of(plausible: [List<Range>]) -> Span {
  ranges = plausible.flat_map(own => copy own)
  Span {
    youngest: ranges.map(range => range.youngest).min() else panic("a phase has samples"),
    oldest: ranges.map(range => range.oldest).max() else panic("a phase has samples"),
  }
}

// `reported` has the ranges of the start and the end.
fn flags(calibration: Curve, samples: [Measurement], window: Span, reported: [Range]) -> List<End> {
  reached = End.all.filter(end => match end {
    :young => window.youngest <= calibration.youngest
    :old => window.oldest >= calibration.oldest()
  })

  End.all.filter(
    end => samples.any(sample => dating.flags(calibration, sample, reported, reached).has(end))
  )
}

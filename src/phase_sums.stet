// Works out each year's probability in a phase, by summing over every start, end and choice of
// years.
//
// It takes one start in the window at a time. A sweep from there toward the young end finds the fit
// of each end. A sweep back, with the ends' chances, finds what they say of each sample's years. So
// the work grows with the number of samples times the square of the window.
import ./bounds { Bounds, Span }
import ./curve { Curve, Measurement, Year }
import ./dating
import ./order { Order }
import ./ranges { Distribution }
import ./wide { Wide }

pub data Sums {
  start: Distribution,
  end: Distribution,
  duration: Distribution,
  samples: List<Distribution>,
}

// Each list has an item for each year of the window.
type Tally {
  own: List<Wide>,
  carried: List<Wide>,  // from one sweep to the sweep back
  support: List<Wide>,  // the year's probability so far, but for the sample's own
}

// The window is in calendar years.
pub fn add_up(calibration: Curve, samples: [Measurement], order: Order, window: Span) -> Sums {
  claim result.start.is_within(window.youngest, calibration.oldest())
  claim result.end.is_within(calibration.youngest, window.oldest)
  claim result.duration.is_within(0, calibration.oldest() - calibration.youngest)
  claim result.samples.size == samples.size
  claim every years in result.samples { years.is_within(window.youngest, window.oldest) }

  first = window.youngest - calibration.youngest
  last = window.oldest - calibration.youngest
  var tallies =
    samples.map(sample => Tally(dating.likelihoods_of(calibration, sample)[first..=last]))
  var pairs = Bounds(
    Span { youngest: first, oldest: last },
    chance_by_duration(order, samples.size, calibration.year_count()),
  )

  for start in first..=last {
    fits = match order {
      :unknown => sweep_unordered(edit tallies, pairs.chances(start))
      :deepest_first => sweep_ordered(edit tallies, pairs.chances(start))
    }

    pairs.add(start, fits)
  }

  Sums {
    start: distribution(window.youngest, pairs.start[first..calibration.year_count()]),
    end: distribution(calibration.youngest, pairs.end[..=last]),
    duration: distribution(0, pairs.duration[..calibration.year_count()]),
    samples: tallies.map(tally => {
      years = List.filled_by(window.year_count(), at => tally.own[at].times(tally.support[at]))
      distribution(window.youngest, years)
    }),
  }
}

fn Tally.new(logs: [F64]) -> Tally {
  zeros = List.filled(logs.size, wide.zero)
  Tally { own: logs.map(Wide.from_log), carried: zeros, support: zeros }
}

fn distribution(youngest: Year, probabilities: [Wide]) -> Distribution {
  Distribution.from_logs(youngest, probabilities.map(probability => probability.log()))
}

// A pair shares its probability equally among its choices of years. With n samples and a duration
// of d, there are (d + 1)^n of those, and d + n choose n are in order.
fn chance_by_duration(order: Order, sample_count: Size, year_count: Size) -> List<Wide> {
  var chances: List<Wide> = [wide.one]
  for duration in 1..year_count {
    chances.push(match order {
      :unknown => Wide.from_log(-F64(sample_count) * F64(duration + 1).ln())
      :deepest_first =>
        chances[duration - 1].times(Wide.of(duration)).over(Wide.of(duration + sample_count))
    })
  }

  chances
}

// Takes the chance of each end for one start, and returns each end's fit. That's the product of the
// samples' probabilities of lying between the two.
fn sweep_unordered(edit tallies: [Tally], chances: [Wide]) -> List<Wide> {
  var fits = List.filled(chances.size, wide.one)
  for edit tally in tallies {
    var within = wide.zero
    for end in reverse 0..fits.size {
      within.add(tally.own[end])
      tally.carried[end] = within
      fits[end] = fits[end].times(within)
    }
  }

  // A sample can be in a year if the end is no older, and all the others lie within the pair.
  probabilities = List.filled_by(fits.size, end => chances[end].times(fits[end]))
  for edit tally in tallies {
    var others = wide.zero
    for year, probability in probabilities {
      others.add(probability.over(tally.carried[year]))
      tally.support[year].add(others)
    }
  }

  fits
}

// The same, for samples that are deepest first.
fn sweep_ordered(edit tallies: [Tally], take chances: List<Wide>) -> List<Wide> {
  // The weight of the samples so far being in order, between the start and each year.
  var below = List.filled(chances.size, wide.one)
  for edit tally in tallies {
    var total = wide.zero
    for year in reverse 0..below.size {
      tally.carried[year] = below[year]
      total.add(below[year].times(tally.own[year]))
      below[year] = total
    }
  }

  // From the top down, the weight of the end and the samples so far, with the last in each year.
  var above = chances
  for edit tally in reverse tallies {
    var total = wide.zero
    for year in 0..above.size {
      total.add(above[year])
      tally.support[year].add(total.times(tally.carried[year]))
      above[year] = total.times(tally.own[year])
    }
  }

  below
}

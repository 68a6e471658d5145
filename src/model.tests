// A slow, plain version of the mathematics, for other tests to compare with. It's written from
// README.md, and shares no code with the server: it has no logarithms, weights or blocks.
import ./ranges { Agreement, Range }

// A radiocarbon age and its error, of a sample or of one year of a curve.
pub type Dated = (Int, Int)

// Returns each year's probability for one sample. Here a curve's years are 0, 1, 2 and so on.
pub fn alone(curve: [Dated], sample: Dated) -> List<F64> {
  normalized(curve.map(((age, error)) => {
    sigma = F64(sample.1).hypot(F64(error))
    (-(F64(sample.0 - age) / sigma).powi(2) / 2).exp() / sigma
  }))
}

// Returns each year's probability for each of the samples, which are deepest first.
pub fn in_sequence(curve: [Dated], samples: [Dated]) -> List<List<F64>> {
  own = samples.map(sample => alone(curve, sample))
  var below = List.filled(samples.size, List.filled(curve.size, 1.0))
  var above = copy below

  for at in 1..samples.size {
    beneath = times(own[at - 1], below[at - 1])
    below[at] = List.filled_by(curve.size, year => beneath[year..].sum())
  }

  for at in reverse 1..samples.size {
    over = times(own[at], above[at])
    above[at - 1] = List.filled_by(curve.size, year => over[..=year].sum())
  }

  List.filled_by(samples.size, at => times(own[at], times(below[at], above[at])))
}

// Checks that the agreement is the nearest tenth to the exact one.
pub fn expect_agreement(reported: Agreement, own: [F64], refined: [F64]) {
  overlap = List.filled_by(own.size, year => own[year] * refined[year]).sum()
  expect (F64(reported) - 100 * overlap / own.sum(share => share * share)).abs() < 0.050001
}

fn times(left: [F64], right: [F64]) -> List<F64> {
  normalized(List.filled_by(left.size, year => left[year] * right[year]))
}

fn normalized(shares: [F64]) -> List<F64> {
  total = shares.sum()
  shares.map(share => share / total)
}

// Whether some choice of years from the samples' 99.99% ranges has none older than the one below.
pub fn is_possible(curve: [Dated], samples: [Dated]) -> Bool {
  var open_years = List.filled_by(curve.size, year => year)
  for sample in samples {
    open_years =
      plausible_years(curve, sample).filter(year => open_years.any(below => year <= below))
  }

  not open_years.is_empty()
}

fn plausible_years(curve: [Dated], sample: Dated) -> List<Int> {
  own = alone(curve, sample)
  List
    .filled_by(curve.size, year => year)
    .filter(year => own.filter(other => other > own[year]).sum() < 0.9999)
}

// The youngest and oldest years in any of the samples' 99.99% ranges.
pub fn window(curve: [Dated], samples: [Dated]) -> (Int, Int) {
  years = samples.flat_map(sample => plausible_years(curve, sample)).sorted()
  (years[0], years[years.size - 1])
}

// Each year's probability, or each duration's.
pub data Phase { start: List<F64>, end: List<F64>, duration: List<F64>, samples: List<List<F64>> }

// Takes each pair of a start and an end by itself.
pub fn in_phase(curve: [Dated], samples: [Dated], is_ordered: Bool) -> Phase {
  own = own_in_window(curve, samples)
  var phase = Phase.empty(curve.size, samples.size)
  for start in 0..curve.size {
    for end in 0..=start {
      within = own.map(years => copy years[end..=start])
      ones = List.filled(samples.size, List.filled(start - end + 1, 1.0))
      choice_count = weigh_choices(ones, is_ordered)[0].sum()
      for at, weights in weigh_choices(within, is_ordered) {
        for offset, weight in weights {
          phase.add(start, end, at, end + offset, weight / choice_count)
        }
      }
    }
  }

  phase.normalized()
}

// Returns, for each sample and year, the total weight of the choices that put it there.
fn weigh_choices(own: [List<F64>], is_ordered: Bool) -> List<List<F64>> {
  var weights = copy own
  var below = List.filled(own[0].size, 1.0), above = copy below
  for at in 0..own.size {
    top = own.size - 1 - at
    for year in 0..below.size {
      weights[at][year] *= below[year]
      below[year] *= own[at][year]
      weights[top][year] *= above[year]
      above[year] *= own[top][year]
    }

    below =
      List.filled_by(below.size, year => if is_ordered { below[year..].sum() } else { below.sum() })
    above = List.filled_by(above.size, year => if is_ordered {
      above[..=year].sum()
    } else {
      above.sum()
    })
  }

  weights
}

// The same as in_phase, by listing every choice of years.
pub fn in_phase_of_three(curve: [Dated], samples: [Dated], is_ordered: Bool) -> Phase {
  own = own_in_window(curve, samples)
  var phase = Phase.empty(curve.size, 3)
  for start in 0..curve.size {
    for end in 0..=start {
      years = List.filled_by(start - end + 1, offset => end + offset)
      choices = years
        .flat_map(a => years.flat_map(b => years.map(c => (a, b, c))))
        .filter(((a, b, c)) => not is_ordered or a >= b >= c)
      for (a, b, c) in choices {
        probability = own[0][a] * own[1][b] * own[2][c] / F64(choices.size)
        for at, year in [a, b, c] { phase.add(start, end, at, year, probability) }
      }
    }
  }

  phase.normalized()
}

fn own_in_window(curve: [Dated], samples: [Dated]) -> List<List<F64>> {
  (youngest, oldest) = window(curve, samples)
  samples.map(sample => {
    own = alone(curve, sample)
    List.filled_by(curve.size, year => if youngest <= year <= oldest { own[year] } else { 0.0 })
  })
}

fn Phase.empty(year_count: Size, sample_count: Size) -> Phase {
  zeros = List.filled(year_count, 0.0)
  Phase { start: zeros, end: zeros, duration: zeros, samples: List.filled(sample_count, zeros) }
}

fn Phase.add(edit self, start: Int, end: Int, sample: Int, year: Int, probability: F64) {
  @start[start] += probability
  @end[end] += probability
  @duration[start - end] += probability
  @samples[sample][year] += probability
}

fn Phase.normalized(self) -> Phase {
  Phase {
    start: normalized(@start),
    end: normalized(@end),
    duration: normalized(@duration),
    samples: @samples.map(years => normalized(years)),
  }
}

// Whether the sample is over four standard deviations to the same side of every year.
pub fn misses(curve: [Dated], sample: Dated) -> Bool {
  curve.all(year => is_well_older(sample, year)) or curve.all(year => is_well_older(year, sample))
}

// The ends beyond which a sequence may push the sample at `at`.
pub fn pushed_off(curve: [Dated], samples: [Dated], at: Int) -> List<Text> {
  with_below = in_sequence(curve, samples[..=at])[at]
  with_above = in_sequence(curve, samples[at..])[0]
  var ends = List<Text>()
  if with_below.all(other => other <= 3000 * with_below[0]) { ends.push("young") }
  if with_above.all(other => other <= 3000 * with_above[curve.size - 1]) { ends.push("old") }
  ends
}

pub fn flags(curve: [Dated], sample: Dated, ranges: [Range], pushed: [Text]) -> List<Text> {
  last = curve.size - 1
  var ends = List<Text>()
  if pushed.has("young")
      or not is_well_older(sample, curve[0])
      or ranges.any(range => range.youngest == 0) {
    ends.push("young")
  }

  if pushed.has("old")
      or not is_well_older(curve[last], sample)
      or ranges.any(range => range.oldest == last) {
    ends.push("old")
  }

  ends
}

// `ranges` has those of the start and the end.
pub fn phase_flags(curve: [Dated], samples: [Dated], phase: Phase, ranges: [Range]) -> List<Text> {
  (youngest, oldest) = window(curve, samples)
  reaching = ranges + [Range { youngest, oldest, probability: 0 }]
  var cut_short = List<Text>()
  if phase.end.all(other => phase.end[0] >= other / 100) { cut_short.push("young") }
  if phase.start.all(other => phase.start[curve.size - 1] >= other / 100) { cut_short.push("old") }

  ends: List<Text> = ["young", "old"]
  ends.filter(end => samples.any(sample => flags(curve, sample, reaching, cut_short).has(end)))
}

fn is_well_older(first: Dated, second: Dated) -> Bool {
  gap = first.0 - second.0
  gap > 0 and gap * gap > 16 * (first.1 * first.1 + second.1 * second.1)
}

// The server rounds each year to twelve digits, so years that are closer than this may go either
// way.
const rounding = 1e-10

// Checks that the ranges are just the likeliest years that hold `wanted`, and that each states its
// own share.
pub fn expect_likeliest(ranges: [Range], probabilities: [F64], wanted: F64) {
  var is_in = List.filled(probabilities.size, false), held = 0.0
  for at, range in ranges {
    expect 0 <= range.youngest <= range.oldest < probabilities.size
    expect at == 0 or ranges[at - 1].oldest + 1 < range.youngest

    share = probabilities[range.youngest..=range.oldest].sum()
    expect (F64(range.probability) - share).abs() < 2e-6
    held += share
    for year in range.youngest..=range.oldest { is_in[year] = true }
  }

  expect held >= wanted - rounding
  for year, probability in probabilities {
    likelier = probabilities.filter(other => other > probability + rounding).sum()
    others_as_likely =
      probabilities.filter(other => other >= probability - rounding).sum() - probability
    if is_in[year] {
      expect likelier < wanted + rounding
    } else {
      expect others_as_likely >= wanted - rounding
    }
  }
}

// Walks each end outward to a multiple of `step`, or to a limit. Then puts back the ends of any gap
// that has no year left in it.
pub fn rounded(exact: [Range], step: Int, youngest: Int, oldest: Int) -> List<Range> {
  var wider = copy exact
  for edit range in wider {
    while range.youngest % step != 0 and range.youngest > youngest { range.youngest -= 1 }
    while range.oldest % step != 0 and range.oldest < oldest { range.oldest += 1 }
  }

  for at in 1..wider.size {
    if wider[at].youngest - wider[at - 1].oldest < 2 {
      wider[at - 1].oldest = exact[at - 1].oldest
      wider[at].youngest = exact[at].youngest
    }
  }

  wider
}

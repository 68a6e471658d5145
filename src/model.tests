// A slow, plain version of the mathematics, for other tests to compare with. It's written from
// README.md, and shares no code with the server: it has no logarithms, weights or blocks.
import ./ranges { Agreement, Range }

// A radiocarbon age and its error, of a sample or of one year of a curve.
pub type Dated = (Int, Int)

// Returns each year's probability for one sample. Here a curve's years are 0, 1, 2 and so on.
pub fn alone(curve: [Dated], sample: Dated) -> List<F64> {
  normalized(curve.map(((age, error)) => {
    sigma = F64(sample.1).hypot(F64(error))
    (-(F64(sample.0 - age) / sigma).powi(2) / 2).exp() / sigma
  }))
}

// Returns each year's probability for each of the samples, which are deepest first.
pub fn in_sequence(curve: [Dated], samples: [Dated]) -> List<List<F64>> {
  own = samples.map(sample => alone(curve, sample))
  var below = List.filled(samples.size, List.filled(curve.size, 1.0))
  var above = copy below

  for at in 1..samples.size {
    beneath = times(own[at - 1], below[at - 1])
    below[at] = List.filled_by(curve.size, year => beneath[year..].sum())
  }

  for at in reverse 1..samples.size {
    over = times(own[at], above[at])
    above[at - 1] = List.filled_by(curve.size, year => over[..=year].sum())
  }

  List.filled_by(samples.size, at => times(own[at], times(below[at], above[at])))
}

// Checks that the agreement is the nearest tenth to the exact one.
pub fn expect_agreement(reported: Agreement, own: [F64], refined: [F64]) {
  overlap = List.filled_by(own.size, year => own[year] * refined[year]).sum()
  expect (F64(reported) - 100 * overlap / own.sum(share => share * share)).abs() < 0.050001
}

fn times(left: [F64], right: [F64]) -> List<F64> {
  normalized(List.filled_by(left.size, year => left[year] * right[year]))
}

fn normalized(shares: [F64]) -> List<F64> {
  total = shares.sum()
  shares.map(share => share / total)
}

// Whether some choice of years from the samples' 99.99% ranges has none older than the one below.
pub fn is_possible(curve: [Dated], samples: [Dated]) -> Bool {
  var open_years = List.filled_by(curve.size, year => year)
  for sample in samples {
    own = alone(curve, sample)
    open_years = List.filled_by(curve.size, year => year).filter(year => {
      own.filter(other => other > own[year]).sum() < 0.9999
        and open_years.any(below => year <= below)
    })
  }

  not open_years.is_empty()
}

// Whether the sample is over four standard deviations to the same side of every year.
pub fn misses(curve: [Dated], sample: Dated) -> Bool {
  curve.all(year => is_well_older(sample, year)) or curve.all(year => is_well_older(year, sample))
}

// The ends beyond which a sequence may push the sample at `at`.
pub fn pushed_off(curve: [Dated], samples: [Dated], at: Int) -> List<Text> {
  with_below = in_sequence(curve, samples[..=at])[at]
  with_above = in_sequence(curve, samples[at..])[0]
  var ends = List<Text>()
  if with_below.all(other => other <= 3000 * with_below[0]) { ends.push("young") }
  if with_above.all(other => other <= 3000 * with_above[curve.size - 1]) { ends.push("old") }
  ends
}

pub fn flags(curve: [Dated], sample: Dated, ranges: [Range], pushed: [Text]) -> List<Text> {
  last = curve.size - 1
  var ends = List<Text>()
  if pushed.has("young")
      or not is_well_older(sample, curve[0])
      or ranges.any(range => range.youngest == 0) {
    ends.push("young")
  }

  if pushed.has("old")
      or not is_well_older(curve[last], sample)
      or ranges.any(range => range.oldest == last) {
    ends.push("old")
  }

  ends
}

fn is_well_older(first: Dated, second: Dated) -> Bool {
  gap = first.0 - second.0
  gap > 0 and gap * gap > 16 * (first.1 * first.1 + second.1 * second.1)
}

// The server rounds each year to twelve digits, so years that are closer than this may go either
// way.
const rounding = 1e-10

// Checks that the ranges are just the likeliest years that hold `wanted`, and that each states its
// own share.
pub fn expect_likeliest(ranges: [Range], probabilities: [F64], wanted: F64) {
  var is_in = List.filled(probabilities.size, false), held = 0.0
  for at, range in ranges {
    expect 0 <= range.youngest <= range.oldest < probabilities.size
    expect at == 0 or ranges[at - 1].oldest + 1 < range.youngest

    share = probabilities[range.youngest..=range.oldest].sum()
    expect (F64(range.probability) - share).abs() < 2e-6
    held += share
    for year in range.youngest..=range.oldest { is_in[year] = true }
  }

  expect held >= wanted - rounding
  for year, probability in probabilities {
    likelier = probabilities.filter(other => other > probability + rounding).sum()
    others_as_likely =
      probabilities.filter(other => other >= probability - rounding).sum() - probability
    if is_in[year] {
      expect likelier < wanted + rounding
    } else {
      expect others_as_likely >= wanted - rounding
    }
  }
}

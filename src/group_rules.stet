// What sequences and phases share: the years that their samples may have, the limit on ranges, and
// the reasons to refuse one.
import ./bounds { Span }
import ./curve { Curve, Measurement }
import ./dating
import ./ranges { Range, Wanted, are_well_formed, covers }

// A real sample has a few ranges, but a curve that zigzags each year gives it tens of thousands.
pub const max_ranges = 100_000

// A sample's ranges at this probability decide whether an order is possible, and a phase's window.
const plausible: Wanted = 0.9999

pub type BadGroup =
  | impossible(position: Int)  // That sample is too old to lie above those before it.
  | too_many_ranges
  | too_large(window: Span)  // Only a phase has a limit on its size.

// Returns each sample's own 99.99% ranges.
pub fn plausible_years(calibration: Curve, samples: [Measurement]) -> List<List<Range>>
    fails BadGroup {
  claim if succeeds {
    result.size == samples.size
      and every at, sample in samples { result[at] == widest_ranges(calibration, sample) }
  }

  claim if succeeds {
    every own in result {
      are_well_formed(own, calibration.youngest, calibration.oldest(), 0.9999)
    }
  }

  claim if fails {
    fails :too_many_ranges and widest_count(calibration, samples) > 100_000
  }

  var years = List<List<Range>>(), range_count = 0
  for at, sample in samples {
    invariant range_count == widest_count(calibration, samples[..at])

    likeliest = dating.calibrate(calibration, sample).likeliest(plausible)
    count_ranges(edit range_count, likeliest)
    years.push(likeliest)
  }

  years
}

pub fn count_ranges(edit count: Int, added: [Range]) {
  count += added.size
  if count > max_ranges { fail BadGroup.too_many_ranges }
}

// Whether some choice of years, one from each sample's 99.99% ranges, has none older than the one
// below it.
pub spec fn is_possible(calibration: Curve, samples: [Measurement]) -> Bool {
  any years: List<Int> {
    years.size == samples.size
      and every at, sample in samples { covers(widest_ranges(calibration, sample), years[at]) }
      and every at in 1..years.size { years[at] <= years[at - 1] }
  }
}

pub spec fn widest_ranges(calibration: Curve, sample: Measurement) -> List<Range> {
  dating.calibrate(calibration, sample).likeliest(0.9999)
}

pub spec fn widest_count(calibration: Curve, samples: [Measurement]) -> Int {
  samples.sum(sample => count_alone(calibration, sample) else 0)
}

// It's optional so that a claim can add these up without proving that the code returns.
fn count_alone(calibration: Curve, sample: Measurement) -> Size? {
  dating.calibrate(calibration, sample).likeliest(0.9999).size
}

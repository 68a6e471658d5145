// Dates one sample against a curve.
import ./curve { Curve, End, Measurement }
import ./ranges { Distribution, Range }

// Returns each year's probability, supposing that all were as likely before the measurement.
pub fn calibrate(calibration: Curve, measurement: Measurement) -> Distribution {
  claim result.is_within(calibration.youngest, calibration.oldest())

  Distribution.from_logs(calibration.youngest, calibration.log_likelihoods(measurement))
}

// Returns each year's logarithm. The sample's best year gets 0. On a steep curve even that year's
// logarithm can be so large that adding it to the other samples' would round theirs away.
pub fn likelihoods_of(calibration: Curve, sample: Measurement) -> List<F64> {
  var logs = calibration.log_likelihoods(sample)
  peak = logs.max() else panic("there is at least one year")
  for edit log in logs { log -= peak }
  logs
}

// Returns the ends to flag beside a sample's ranges. `pushed_off` has those beyond which a sequence
// may push it, and is empty for a sample by itself. A phase has flags of its own.
pub fn flags(
  calibration: Curve,
  measurement: Measurement,
  reported: [Range],
  pushed_off: [End],
) -> List<End> {
  claim are_flags(result, calibration, measurement, reported, pushed_off)

  run_off = calibration.ends_run_off(measurement)
  End.all.filter(
    end => run_off.has(end) or pushed_off.has(end) or is_reached(end, calibration, reported)
  )
}

pub fn is_reached(end: End, calibration: Curve, reported: [Range]) -> Bool {
  reported.any(range => match end {
    :young => range.youngest <= calibration.youngest
    :old => range.oldest >= calibration.oldest()
  })
}

// An end is flagged just if the measurement runs off it, a sequence pushes the sample off it, or a
// range reaches it.
pub spec fn are_flags(
  flagged: [End],
  calibration: Curve,
  measurement: Measurement,
  reported: [Range],
  pushed_off: [End],
) -> Bool {
  every end: End {
    flagged.has(end)
      == (calibration.may_lie_beyond(end, measurement)
        or pushed_off.has(end)
        or reaches(reported, calibration, end))
  }
}

pub spec fn reaches(reported: [Range], calibration: Curve, end: End) -> Bool {
  match end {
    :young => any range in reported { range.youngest <= calibration.youngest }
    :old => any range in reported { range.oldest >= calibration.oldest() }
  }
}

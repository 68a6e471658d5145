// Dates one sample by itself.
import ./curve { Curve, Measurement }
import ./ranges { Distribution }

// Returns each year's probability, supposing that all were as likely before the measurement.
pub fn calibrate(calibration: Curve, measurement: Measurement) -> Distribution {
  claim result.is_within(calibration.youngest, calibration.oldest())

  Distribution.from_logs(calibration.youngest, calibration.log_likelihoods(measurement))
}

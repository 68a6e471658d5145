// A calibration curve, which gives the radiocarbon age of each calendar year.

// IntCal20, which reaches as far back as radiocarbon dating does, spans 55,000 years.
pub const max_span = 100_000

// A measurement fits a year if it's within this many standard deviations of the curve there.
const max_deviations = 4.0

// A calendar year, counted back from 1950 (cal BP), so a larger one is older.
pub type Year = Int where -1_000_000 <= it <= 1_000_000

// An age in radiocarbon years.
pub type Age = F64 where -1_000_000 <= it <= 1_000_000

// One standard deviation of a curve's age. A curve may be exact.
pub type CurveError = F64 where 0 <= it <= 1_000_000

pub type Point = (Year, Age, CurveError)

// One standard deviation of a sample's age.
pub type SampleError = F64 where 0.001 <= it <= 1_000_000

pub data Measurement { age: Age, error: SampleError }

pub type End = young | old

pub type BadCurve = too_few_points | repeated_year(Year) | too_long

// What the curve says of one year.
data Reading { age: F64, error: F64 }

// It has a reading for every year, from the youngest to the oldest.
pub type Curve { pub readonly youngest: Year, readings: List<Reading> }
  where 2 <= readings.size <= max_span + 1

// Joins the points, which may come in any order, by straight lines.
pub fn Curve.new(points: [Point]) -> Curve {
  // It runs from the youngest point to the oldest.
  claim if succeeds {
    every point in points { result.youngest <= point.0 <= result.oldest() }
      and any point in points { point.0 == result.youngest }
      and any point in points { point.0 == result.oldest() }
  }

  sorted = points.sorted_by(point => point.0)
  if sorted.size < 2 { fail BadCurve.too_few_points }
  (oldest, age, error) = sorted[sorted.size - 1]
  youngest = sorted[0].0
  if oldest - youngest > max_span { fail BadCurve.too_long }

  var readings = List<Reading>()
  for at in 1..sorted.size {
    invariant readings.size == sorted[at - 1].0 - youngest

    (start, start_age, start_error) = sorted[at - 1]
    (end, end_age, end_error) = sorted[at]
    if start == end { fail BadCurve.repeated_year(start) }
    for year in start..end {
      fraction = F64(year - start) / F64(end - start)
      readings.push(Reading {
        age: start_age + (end_age - start_age) * fraction,
        error: start_error + (end_error - start_error) * fraction,
      })
    }
  }

  readings.push(Reading { age, error })
  Curve { youngest, readings }
}

pub fn Curve.oldest(self) -> Int { @youngest + @readings.size - 1 }

pub fn Curve.year_count(self) -> Size { @readings.size }

// Returns the logarithm of the measurement's normal density in each year, apart from a constant.
pub fn Curve.log_likelihoods(self, measurement: Measurement) -> List<F64> {
  @readings.map(reading => {
    variance = reading.variance(measurement)
    gap = measurement.age - reading.age
    -0.5 * (gap * gap / variance + variance.ln())
  })
}

// Returns the ends beyond which the sample may lie. Ages go on rising past the old end and falling
// past the young one, so a measurement that's beyond an end's age counts, however far beyond.
pub fn Curve.ends_run_off(self, measurement: Measurement) -> List<End> {
  claim every end: End { result.has(end) == @may_lie_beyond(end, measurement) }

  End.all.filter(end => match end {
    :young => not @readings[0].is_too_young_for(measurement)
    :old => not @readings[@readings.size - 1].is_too_old_for(measurement)
  })
}

// Returns the end beyond which the sample must lie, if no part of the curve reaches it.
pub fn Curve.end_missed(self, measurement: Measurement) -> End? {
  claim (result is not none) == @is_missed_by(measurement)

  if @readings.all(reading => reading.is_too_old_for(measurement)) { return :young }
  if @readings.all(reading => reading.is_too_young_for(measurement)) { return :old }
  none
}

// Whether the measurement is beyond that end's age, or within four standard deviations of it.
pub spec fn Curve.may_lie_beyond(self, end: End, measurement: Measurement) -> Bool {
  not match end {
    :young => is_well_older(measurement, @readings[0])
    :old => is_well_younger(measurement, @readings[@readings.size - 1])
  }
}

// Whether the measurement is over four standard deviations to the same side of every year.
pub spec fn Curve.is_missed_by(self, measurement: Measurement) -> Bool {
  every reading in @readings { is_well_younger(measurement, reading) }
    or every reading in @readings { is_well_older(measurement, reading) }
}

spec fn is_well_older(sample: Measurement, year: Reading) -> Bool {
  sample.age - year.age > four_sigma(sample, year)
}

spec fn is_well_younger(sample: Measurement, year: Reading) -> Bool {
  year.age - sample.age > four_sigma(sample, year)
}

spec fn four_sigma(sample: Measurement, year: Reading) -> F64 {
  4.0 * (year.error * year.error + sample.error * sample.error).sqrt()
}

fn Reading.is_too_young_for(self, measurement: Measurement) -> Bool {
  measurement.age - @age > max_deviations * @variance(measurement).sqrt()
}

fn Reading.is_too_old_for(self, measurement: Measurement) -> Bool {
  @age - measurement.age > max_deviations * @variance(measurement).sqrt()
}

fn Reading.variance(self, measurement: Measurement) -> F64 {
  @error * @error + measurement.error * measurement.error
}

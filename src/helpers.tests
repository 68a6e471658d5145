// Converts between the program's types and the plain numbers that tests and the model use.
import ./curve { Measurement, Point }
import ./model { Dated }
import ./ranges { Range }

// The youngest and oldest year of each range.
pub fn years_of(ranges: [Range]) -> List<(Int, Int)> {
  ranges.map(range => (range.youngest, range.oldest))
}

pub fn measurements_of(samples: [Dated]) -> List<Measurement> {
  samples.map(((age, error)) => Measurement { age: F64(age), error: F64(error) })
}

// Takes one of the model's curves, whose years are 0, 1, 2 and so on.
pub fn points_of(curve: [Dated]) -> List<Point> {
  List<Point>.filled_by(curve.size, year => (year, F64(curve[year].0), F64(curve[year].1)))
}

// The points of made-up curves, for the tests in src/ and for the scripts.
import /src/curve { CurveError, Point, Year }

// Each year's radiocarbon age is the year itself.
pub fn straight(youngest: Year, oldest: Year, error: CurveError = 0.0) -> List<Point> {
  [(youngest, F64(youngest), error), (oldest, F64(oldest), error)]
}

// An age of 0 fits every other year, so it gets a range for each two years.
pub fn zigzag(year_count: Size) -> List<Point> {
  List<Point>.filled_by(year_count, year => (year, F64(year % 2 * 1000), 0.0))
}

// The curve of README.md's first example. An age of 200 fits it at 200, 400 and 600.
pub const three_peaks: List<Point> = [
  (0, 0.0, 5.0),
  (300, 300.0, 5.0),
  (500, 100.0, 5.0),
  (900, 500.0, 5.0),
]

// It has a point for every year from 0 to `span`, and wiggles as a real curve does.
pub fn wiggly(span: Size) -> List<Point> {
  List<Point>.filled_by(span + 1, year => (year, F64(year) + 60 * (F64(year) / 40).sin(), 15.0))
}

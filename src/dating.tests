import ./curve { Age, Point, SampleError }
import ./helpers { years_of }
import /test/curves { straight }

fn likeliest_on(points: [Point], age: Age, error: SampleError) -> List<Range> {
  calibrate(Curve(points), Measurement { age, error }).likeliest(0.954)
}

test "on a straight curve, 95.4% is two standard deviations each way" {
  expect years_of(likeliest_on(straight(0, 2000), 1000.0, 50.0)) == [(900, 1100)]
  expect years_of(likeliest_on([(-500, 0.0, 0.0), (500, 2000.0, 0.0)], 1000.0, 50.0)) == [(-50, 50)]
}

test "the curve's error adds to the sample's in quadrature" {
  expect years_of(likeliest_on(straight(0, 2000, error: 30), 1000.0, 40.0)) == [(900, 1100)]
}

test "a wiggle gives a range for each crossing" {
  wiggle: List<Point> = [
    (0, 0.0, 0.0),
    (1200, 1200.0, 0.0),
    (1600, 800.0, 0.0),
    (2800, 2000.0, 0.0),
  ]
  expect years_of(likeliest_on(wiggle, 1000.0, 10.0)) == [(980, 1020), (1380, 1420), (1780, 1820)]
}

test "of two years that fit exactly, the one where the curve is surer is likelier" {
  flat = Curve([(0, 500.0, 0.0), (1, 500.0, 4.0)])
  likeliest = calibrate(flat, Measurement { age: 500.0, error: 3.0 }).likeliest(0.5)
  expect years_of(likeliest) == [(0, 0)]
  expect F64(likeliest[0].probability).is_near(5.0 / 8.0, 2e-6)
}

type DrawnAge = Int where 0 <= it <= 1000
type DrawnError = Int where 1 <= it <= 100

test "a sample that isn't flagged would gain no years from a longer curve" (
  age: DrawnAge,
  error: DrawnError,
) {
  measurement = Measurement { age: F64(age), error: F64(error) }
  flags = Curve(straight(0, 1000, error: 5)).ends_run_off(measurement)
  longer = Curve(straight(-1000, 2000, error: 5))

  for range in calibrate(longer, measurement).likeliest(0.9999) {
    expect range.youngest >= 0 or flags.has(:young)
    expect range.oldest <= 1000 or flags.has(:old)
  }
}

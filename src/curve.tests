import /test/curves { straight }

test "the years between two points are on a straight line" {
  curve = Curve([(10, 100.0, 8.0), (14, 120.0, 4.0), (15, 90.0, 0.0)])
  expect (curve.youngest, curve.oldest()) == (10, 15)
  expect curve.readings.map(reading => reading.age) == [100.0, 105.0, 110.0, 115.0, 120.0, 90.0]
  expect curve.readings.map(reading => reading.error) == [8.0, 7.0, 6.0, 5.0, 4.0, 0.0]
}

test "points may come in any order" {
  sorted = Curve([(-5, 1.0, 1.0), (0, 7.0, 2.0), (9, 3.0, 3.0)])
  expect Curve([(9, 3.0, 3.0), (-5, 1.0, 1.0), (0, 7.0, 2.0)]) == sorted
}

test "a curve needs two points, no year twice, and a span within the limit" {
  expect Curve([]) fails :too_few_points
  expect Curve([(0, 1.0, 1.0)]) fails :too_few_points
  expect Curve([(5, 1.0, 1.0), (0, 1.0, 1.0), (5, 2.0, 1.0)]) fails :repeated_year(5)
  expect Curve([(0, 1.0, 1.0), (100_000, 2.0, 1.0)]).oldest() == 100_000
  expect Curve([(-1, 1.0, 1.0), (100_000, 2.0, 1.0)]) fails :too_long
}

test "a sample runs off an end from four standard deviations short of it" {
  curve = Curve(straight(0, 1000, error: 3))
  expect curve.ends_run_off(Measurement { age: each(-500.0, 0.0, 20.0), error: 4.0 }) == [:young]
  expect curve.ends_run_off(Measurement { age: each(20.1, 979.9), error: 4.0 }) == []
  expect curve.ends_run_off(Measurement { age: each(980.0, 5000.0), error: 4.0 }) == [:old]
  expect curve.ends_run_off(Measurement { age: 500.0, error: 200.0 }) == [:young, :old]
}

test "a sample that fits a dip below the young end may also lie beyond that end" {
  curve = Curve([(0, 200.0, 0.0), (100, 100.0, 0.0), (1000, 1000.0, 0.0)])
  in_dip = Measurement { age: 100.0, error: 10.0 }
  expect curve.ends_run_off(in_dip) == [:young]
  expect curve.end_missed(in_dip) is none
}

test "a sample misses the curve once it's over four standard deviations beyond" {
  curve = Curve(straight(0, 1000, error: 3))
  expect curve.end_missed(Measurement { age: -20.1, error: 4.0 }) == :young
  expect curve.end_missed(Measurement { age: each(-20.0, 500.0, 1020.0), error: 4.0 }) is none
  expect curve.end_missed(Measurement { age: 1020.1, error: 4.0 }) == :old
}

test "a sample that falls between two years of a steep curve is still on it" {
  curve = Curve([(-15, -5000.0, 1.0), (-5, 0.0, 1.0)])
  between = Measurement { age: -2250.0, error: 10.0 }
  expect curve.ends_run_off(between) == []
  expect curve.end_missed(between) is none
}

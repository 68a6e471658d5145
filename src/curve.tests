test "the years between two points are on a straight line" {
  curve = Curve([(10, 100.0, 8.0), (14, 120.0, 4.0), (15, 90.0, 0.0)])
  expect (curve.youngest, curve.oldest()) == (10, 15)
  expect curve.readings.map(reading => reading.age) == [100.0, 105.0, 110.0, 115.0, 120.0, 90.0]
  expect curve.readings.map(reading => reading.error) == [8.0, 7.0, 6.0, 5.0, 4.0, 0.0]
}

test "points may come in any order" {
  sorted = Curve([(-5, 1.0, 1.0), (0, 7.0, 2.0), (9, 3.0, 3.0)])
  expect Curve([(9, 3.0, 3.0), (-5, 1.0, 1.0), (0, 7.0, 2.0)]) == sorted
}

test "a curve needs two points, no year twice, and a span within the limit" {
  expect Curve([]) fails :too_few_points
  expect Curve([(0, 1.0, 1.0)]) fails :too_few_points
  expect Curve([(5, 1.0, 1.0), (0, 1.0, 1.0), (5, 2.0, 1.0)]) fails :repeated_year(5)
  expect Curve([(0, 1.0, 1.0), (100_000, 2.0, 1.0)]).oldest() == 100_000
  expect Curve([(-1, 1.0, 1.0), (100_000, 2.0, 1.0)]) fails :too_long
}

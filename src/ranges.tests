fn ranges_of(weights: [Weight], wanted: Wanted) -> Text {
  ranges = Distribution { youngest: 100, weights }.likeliest(wanted)
  ranges.map(range => "{range.youngest}-{range.oldest} {range.probability}").join(", ")
}

test "peaks stay apart until the year between them is needed" {
  expect ranges_of([4, 1, 3, 2], 0.4) == "100-100 0.400000"
  expect ranges_of([4, 1, 3, 2], 0.400001) == "100-100 0.400000, 102-102 0.300000"
  expect ranges_of([4, 1, 3, 2], 0.9) == "100-100 0.400000, 102-103 0.500000"
  expect ranges_of([4, 1, 3, 2], 0.900001) == "100-103 1.000000"
}

test "years that tie are all included" {
  expect ranges_of([3, 3, 1, 3], 0.000001) == "100-101 0.600000, 103-103 0.300000"
}

test "a year with no probability is never included, and thirds still add up to 1" {
  expect ranges_of([0, 1, 0, 1, 0, 1], 1) == "101-101 0.333334, 103-103 0.333333, 105-105 0.333333"
}

test "the largest weights don't overflow" {
  expect ranges_of(List.filled(max_span + 1, peak_weight), 0.954) == "100-100100 1.000000"
}

test "logarithms may have any scale" {
  offset = each(0.0, -5000.0, 5000.0)
  logs = [-1e9, -40.0, 0.0, -1e9, -1.0, -40.0].map(log => log + offset)
  expect Distribution.from_logs(7, logs)
    == Distribution { youngest: 9, weights: [peak_weight, 0, 404_487_723_188] }
}

test "a peak stands out even where floats are further apart than any two weights" {
  expect Distribution.from_logs(7, [-6e17, -5e17, -5e17])
    == Distribution { youngest: 8, weights: [peak_weight, peak_weight] }
}

test "a year at exactly 1/100 of the likeliest is within odds of 100, and one left out isn't" {
  years = Distribution { youngest: 10, weights: [7, 700, 6, 0, 8] }
  expect [9, 10, 11, 12, 13, 14, 15].filter(year => years.is_within_odds(year, 100)) == [10, 11, 14]
}

type SmallWeight = Int where 0 <= it <= 6
type Percent = Int where 1 <= it <= 100

test "a year is included just if the likelier ones fall short" (
  drawn: [SmallWeight],
  percent: Percent,
) {
  var weights: List<Weight> = [1]
  for weight in drawn { weights.push(weight) }
  ranges = Distribution { youngest: 0, weights }.likeliest(Probability.units(percent * 10_000))

  for year, weight in weights {
    likelier = weights.filter(other => other > weight).sum()
    expected = if likelier * 100 < weights.sum() * percent { 1 } else { 0 }
    expect ranges.count(range => range.youngest <= year <= range.oldest) == expected
  }
}

test "an agreement is 100 for no change, more for likelier years, and 0 for none in common" {
  own = Distribution { youngest: 100, weights: [1, 2, 1] }
  expect agreement(own, Distribution { youngest: 99, weights: [0, 5, 10, 5] }) == 100
  expect agreement(own, Distribution { youngest: 101, weights: [7] }) == 133.3
  expect agreement(own, Distribution { youngest: 102, weights: [7] }) == 66.7
  expect agreement(own, Distribution { youngest: each(50, 99, 103), weights: [7] }) == 0
}

fn years(spans: [(Int, Int)]) -> List<Range> {
  spans.map(((youngest, oldest)) => Range { youngest, oldest, probability: 0 })
}

test "two samples may share a year, but the upper one can't be older" {
  expect first_conflict([years([(10, 20)]), years([(20, 30)])]) is none
  expect first_conflict([years([(10, 20)]), years([(21, 30)])]) == 1
}

test "an order can be impossible though each two samples agree" {
  middle = years([(10, 20)])
  two_peaks = years([(0, 5), (25, 30)])
  expect first_conflict([middle, two_peaks]) is none
  expect first_conflict([two_peaks, middle]) is none
  expect first_conflict([middle, two_peaks, middle]) == 2
}

// Tries every year for every sample.
fn can_be_ordered(layers: [List<Range>], limit: Int) -> Bool {
  for range in layers.first() else return true {
    for year in range.youngest..=range.oldest {
      if year <= limit and can_be_ordered(layers[1..], year) { return true }
    }
  }

  false
}

type Small = Int where 0 <= it <= 9

test "the conflict is where a search of every choice first fails" (peaks: [(Small, Small); 4]) {
  layers = peaks.map(((first, second)) => years([(first, first + 1), (second, second + 2)]))
  conflict = first_conflict(layers) else layers.size
  for count in 0..=layers.size {
    expect can_be_ordered(layers[..count], 99) == (count <= conflict)
  }
}

import ./helpers { years_of }

// Rounds these ranges on a curve from -103 to 997.
fn rounded(years: [(Int, Int)], step: RoundTo) -> List<(Int, Int)> {
  exact = years.map(((youngest, oldest)) => Range { youngest, oldest, probability: 0.1 })
  years_of(outward(exact, step, -103, 997))
}

test "each end goes outward, unless it's on a multiple" {
  expect rounded([(99, 125)], 10) == [(90, 130)]
  expect rounded([(99, 125)], 5) == [(95, 125)]
  expect rounded([(99, 125)], 1) == [(99, 125)]
  expect rounded([(70, 70), (91, 91)], 10) == [(70, 70), (90, 100)]
  expect rounded([], 10) == []
}

test "down is toward the smaller number, below zero too" {
  expect rounded([(-57, -13)], 10) == [(-60, -10)]
  expect rounded([(-50, -20), (-1, 1)], 10) == [(-50, -20), (-10, 10)]
  expect rounded([(-4, -1)], 5) == [(-5, 0)]
}

test "a range stops at the curve's end, if the multiple is beyond it" {
  expect rounded([(each(-103, -101), each(991, 997))], 10) == [(-103, 997)]
  expect rounded([(-100, 991)], 5) == [(-100, 995)]
}

test "ends that would cross, or share a year, aren't rounded" {
  next = each(224, 228, 230, 239)
  expect rounded([(178, 222), (next, 272)], 10) == [(170, 222), (next, 280)]
  expect rounded([(178, 222), (240, 272)], 10) == [(170, 230), (240, 280)]
  expect rounded([(178, 222), (230, 272)], 5) == [(175, 225), (230, 275)]
}

test "several ranges between the same two multiples stay apart" {
  expect rounded([(21, 22), (24, 24), (26, 28), (43, 44)], 10)
    == [(20, 22), (24, 24), (26, 30), (40, 50)]
}

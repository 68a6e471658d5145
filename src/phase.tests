import random
import ./helpers { measurements_of, years_of }
import ./model { Dated }
import ./ranges { Probability }
import /test/curves { straight, zigzag }

const usual_curve: Curve = Curve(straight(0, 2000, error: 10))

fn expect_ranges(ranges: [Range], years: [(Int, Int)], probabilities: [F64]) {
  expect years_of(ranges) == years
  for at, range in ranges {
    expect F64(range.probability).is_near(probabilities[at], 0.00001)
  }
}

const a_to_e: List<Dated> = [(1062, 30), (1031, 25), (1043, 35), (1004, 30), (987, 20)]

test "five samples whose order is unknown" {
  dated = refine(usual_curve, measurements_of(a_to_e), :unknown, 0.954)
  expect dated.off_curve == []
  expect_ranges(dated.start, [(998, 1180)], [0.95456])
  expect_ranges(dated.end, [(871, 1040)], [0.95447])
  expect_ranges(dated.duration, [(0, 278)], [0.95436])
  expect dated.samples.map(sample => years_of(sample.ranges))
    == [[(991, 1093)], [(984, 1070)], [(980, 1085)], [(965, 1060)], [(961, 1041)]]
  expect dated.samples.map(sample => sample.agreement) == [89.2, 109.9, 109.6, 111.0, 88.8]
}

test "the same five, deepest first" {
  dated = refine(usual_curve, measurements_of(a_to_e), :deepest_first, 0.954)
  expect_ranges(dated.start, [(1006, 1212)], [0.95418])
  expect_ranges(dated.end, [(841, 1034)], [0.95439])
  expect_ranges(dated.duration, [(0, 331)], [0.95423])
  expect dated.samples.map(sample => years_of(sample.ranges))
    == [[(1013, 1106)], [(1005, 1074)], [(991, 1058)], [(973, 1040)], [(951, 1027)]]
  expect dated.samples.map(sample => sample.agreement) == [112.3, 115.6, 115.2, 124.2, 106.6]
}

test "a phase that fits three stretches of a curve has three starts and ends, and one duration" {
  wiggle = Curve([(0, 0.0, 5.0), (300, 310.0, 5.0), (500, 100.0, 6.0), (900, 520.0, 7.0)])
  dated =
    refine(wiggle, measurements_of([(203, 10), (221, 12), (190, 11), (212, 9)]), :unknown, 0.683)
  expect_ranges(dated.start, [(198, 232), (396, 432), (599, 636)], [0.22031, 0.22792, 0.23482])
  expect_ranges(dated.end, [(164, 202), (365, 401), (570, 603)], [0.25086, 0.22932, 0.20506])
  expect_ranges(dated.duration, [(0, 67)], [0.68570])
  expect years_of(dated.samples[0].ranges) == [(190, 207), (392, 409), (592, 608)]
  expect dated.samples[0].agreement == 109.0
}

test "a phase whose end reaches the curve's is flagged, though no sample is" {
  dated = refine(usual_curve, measurements_of([(163, 20), (251, 25), (342, 20)]), :unknown, 0.954)
  expect dated.off_curve == [:young]
  expect [dated.start, dated.end, dated.duration].map(years_of)
    == [[(286, 1065)], [(0, 181)], [(116, 985)]]
}

test "a phase is flagged for its window alone, or for one measurement alone" {
  side = each(1, -1)
  end: End = if side > 0 { :young } else { :old }
  others: List<Dated> = [(side * 500, 10), (side * 510, 10)]

  // The third sample is 20 errors from both the end and the next year, so it could be in either.
  leap = Curve([(0, 0.0, 0.0), (side, F64(side * 400), 0.0), (side * 600, F64(side * 999), 0.0)])
  by_window = refine(leap, measurements_of(others + [(side * 200, 10)]), :unknown, 0.1)
  expect by_window.off_curve == [end]

  // This curve turns back toward the samples' ages, and ends 3.95 errors from the nearest.
  hook = Curve([
    (0, F64(side) * 460.5, 0.0),
    (side * 50, 0.0, 0.0),
    (side * 1050, F64(side * 1000), 0.0),
  ])
  expect refine(hook, measurements_of(others + [(side * 505, 10)]), :unknown, 0.1).off_curve
    == [end]
  expect refine(hook, measurements_of(List.filled(3, (side * 505, 10))), :unknown, 0.1).off_curve
    == []
}

// A phase of three samples has up to about a tenth of its start beyond an end that isn't flagged.
test "if a longer curve would put a fifth of the start or end beyond mine, I'm told" (seed: u32) {
  var rng = random.new(seed)
  order = each(Order.all)
  samples = List.filled_by(rng.between(3, 5), at => (rng.between(0, 4) - 2 * at, rng.between(2, 4)))
  youngest = -rng.between(20, 60)
  oldest = rng.between(20, 60)
  wanted = Probability.units(rng.between(1, 999) * 1000)

  short = refine(Curve(straight(youngest, oldest)), measurements_of(samples), order, wanted)
  long = refine(Curve(straight(-600, 600)), measurements_of(samples), order, 0.8)
  expect long.start.all(range => range.oldest <= oldest) or short.off_curve.has(:old)
  expect long.end.all(range => range.youngest >= youngest) or short.off_curve.has(:young)
}

test "only a stated order can be impossible" {
  reversed = measurements_of([(500, 20), (1000, 20), (1100, 20)])
  expect refine(usual_curve, reversed, :deepest_first, 0.954) fails :impossible(1)

  dated = refine(usual_curve, reversed, :unknown, 0.954)
  expect [dated.start, dated.end, dated.duration].map(years_of)
    == [[(1072, 1886)], [(31, 515)], [(609, 1644)]]
}

test "a phase that's too large is refused as that, even if it's also impossible" {
  long = Curve(straight(0, 50_000, error: 10))
  samples = measurements_of([(30_000, 100), (20_000, 100), (10_000, 100)])
  either_way = each(samples, samples.reversed())
  expect refine(long, either_way, each(Order.all), 0.954) fails :too_large(window)
    and window == Span { youngest: 9609, oldest: 30_391 }
}

test "1,000 samples may have a window of 1,000 years, and no more" {
  // Each sample has just one year, and their order is impossible, which is found after the size.
  exact = Curve(straight(0, 1000))
  below = List.filled(999, Measurement { age: 0.0, error: 0.001 })
  expect refine(
    exact,
    below + [Measurement { age: 999.0, error: 0.001 }],
    :deepest_first,
    0.954,
  ) fails :impossible(999)
  expect refine(
    exact,
    below + [Measurement { age: 1000.0, error: 0.001 }],
    :deepest_first,
    0.954,
  ) fails :too_large(_)
}

test "the ranges of the start, the end and the duration count toward the limit" {
  // Each sample fits every other year, which makes 100 ranges, and 100,000 in all.
  calibration = Curve(zigzag(200))
  samples = measurements_of(List.filled(1000, (0, 10)))
  expect plausible_years(calibration, samples) succeeds
  expect refine(calibration, samples, :unknown, 1) fails :too_many_ranges
}

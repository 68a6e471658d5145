import random
import ./curve { Age }
import ./helpers { measurements_of, points_of, years_of }
import ./model
import /test/curves { straight, zigzag }

const usual_curve: Curve = Curve(straight(0, 400))

fn aged(age: Age) -> Measurement { Measurement { age, error: 10.0 } }

fn ranges_of(calibration: Curve, samples: [Measurement], wanted: Wanted) -> List<List<Range>> {
  refine(calibration, samples, wanted).map(refined => refined.ranges)
}

test "neighbors pick one of a sample's three peaks" {
  wiggle = Curve([(0, 0.0, 0.0), (300, 300.0, 0.0), (500, 100.0, 0.0), (900, 500.0, 0.0)])
  expect dating.calibrate(wiggle, aged(200.0)).likeliest(0.954).size == 3

  // An age of 300 is at 300 or 700, and one of 100 is at 100 or 500.
  refined = ranges_of(wiggle, [aged(100.0), aged(200.0), aged(300.0)], 0.954)
  expect refined.map(years_of) == [[(480, 520)], [(380, 420)], [(280, 320)]]
}

test "a sequence of one changes nothing" {
  alone = dating.calibrate(usual_curve, aged(123.4)).likeliest(0.683)
  expect ranges_of(usual_curve, [aged(123.4)], 0.683) == [alone]
}

test "a reversal is refused once the 99.99% ranges, of 39 years each way, no longer meet" {
  expect ranges_of(usual_curve, [aged(300.0), aged(100.0), aged(178.0)], 0.954).size == 3
  expect ranges_of(usual_curve, [aged(300.0), aged(100.0), aged(179.0)], 0.954) fails :impossible(2)
}

test "a long sequence under strain doesn't underflow" {
  // Each sample is pushed 3.5 standard deviations, so the whole has a likelihood of about e^-1225.
  samples = List.filled(100, aged(165.0)) + List.filled(100, aged(235.0))
  refined = ranges_of(usual_curve, samples, 0.954)
  expect years_of(refined[99]) == [(199, 201)]

  // The sequence is its own mirror image, though its blocks aren't.
  for at, likeliest in refined {
    mirrored = refined[199 - at].map(range => (400 - range.oldest, 400 - range.youngest))
    expect years_of(likeliest) == mirrored
  }
}

test "a sample that fits no year well doesn't blur its neighbors" {
  // The curve leaps in its last year, and this sample is over 10^8 errors from either side.
  leap = Curve([(0, 0.0, 0.0), (400, 400.0, 0.0), (401, 600_000.0, 0.0)])
  in_leap = Measurement { age: 400_000.0, error: 0.001 }
  alone = dating.calibrate(leap, aged(200.0)).likeliest(0.954)
  expect ranges_of(leap, [in_leap, aged(200.0)], 0.954)[1] == alone

  // The same goes for a sample above it.
  drop = Curve([(-1, -600_000.0, 0.0), (0, 0.0, 0.0), (400, 400.0, 0.0)])
  in_drop = Measurement { age: -400_000.0, error: 0.001 }
  expect ranges_of(drop, [aged(200.0), in_drop], 0.954)[0] == alone
}

test "a sequence with too many ranges is refused" {
  expect ranges_of(Curve(zigzag(2000)), List.filled(101, aged(0.0)), 0.954) fails :too_many_ranges
}

type DrawnAge = Int where 0 <= it <= 40
type DrawnError = Int where 10 <= it <= 30

test "three samples match a sum over every ordered choice of years" (
  readings: [(DrawnAge, DrawnError); 7],
  samples: [(DrawnAge, DrawnError); 3],
) {
  densities = samples.map(((age, error)) => readings.map(((curve_age, curve_error)) => {
    sigma = F64(error).hypot(F64(curve_error))
    (-(F64(age - curve_age) / sigma).powi(2) / 2).exp() / sigma
  }))

  var expected = List.filled(3, List.filled(7, 0.0)), total = 0.0
  for deepest in 0..7 {
    for middle in 0..=deepest {
      for top in 0..=middle {
        joint = densities[0][deepest] * densities[1][middle] * densities[2][top]
        for at, year in [deepest, middle, top] { expected[at][year] += joint }
        total += joint
      }
    }
  }

  curve = readings.map(((age, error)) => (Int(age), Int(error)))
  dated = samples.map(((age, error)) => (Int(age), Int(error)))
  modeled = model.in_sequence(curve, dated)
  for at, likeliest in ranges_of(Curve(points_of(curve)), measurements_of(dated), 0.683) {
    var held = 0.0
    for range in likeliest {
      share = expected[at][range.youngest..=range.oldest].sum() / total
      expect (F64(range.probability) - share).abs() < 2e-6
      held += share
    }

    expect held >= 0.683
    model.expect_likeliest(likeliest, expected[at].map(joint => joint / total), 0.683)

    // Longer sequences have too many choices to list, and rely on the model.
    for year in 0..7 {
      expect (modeled[at][year] - expected[at][year] / total).abs() < 1e-12
    }
  }
}

const probabilities_asked: List<Wanted> = [0.1, 0.683, 0.954, 0.9999]

test "a sequence of several blocks gets the likeliest years of a plain sum" (seed: u32) {
  var rng = random.new(seed)

  // The curve rises by less than it wiggles, so most samples have several peaks.
  curve = List.filled_by(40, year => (4 * year + rng.below(60), rng.below(8)))
  for count in [2, block_size - 1, block_size, block_size + 1, 2 * block_size, 3 * block_size + 2] {
    true_years = List.filled_by(count, _ => rng.below(curve.size)).sorted().reversed()
    samples = true_years.map(year => (curve[year].0 + rng.below(21) - 10, 10 + rng.below(20)))
    wanted = probabilities_asked[rng.below(probabilities_asked.size)]

    refined = ranges_of(Curve(points_of(curve)), measurements_of(samples), wanted)
    expect refined.size == count
    for at, probabilities in model.in_sequence(curve, samples) {
      model.expect_likeliest(refined[at], probabilities, F64(wanted))
    }
  }
}

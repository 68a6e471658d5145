import random
import ./helpers { measurements_of, points_of, years_of }
import ./model { Dated }
import ./ranges { Wanted }
import /test/curves { straight }

const probabilities_asked: List<Wanted> = [0.1, 0.683, 0.954, 0.9999]

fn expect_same(found: Distribution, probabilities: [F64]) {
  for wanted in probabilities_asked {
    model.expect_likeliest(found.likeliest(wanted), probabilities, F64(wanted))
  }
}

fn expect_modeled(curve: [Dated], samples: [Dated], order: Order, expected: model.Phase) {
  (youngest, oldest) = model.window(curve, samples)
  sums = add_up(Curve(points_of(curve)), measurements_of(samples), order, Span { youngest, oldest })

  expect_same(sums.start, expected.start)
  expect_same(sums.end, expected.end)
  expect_same(sums.duration, expected.duration)
  expect sums.samples.size == samples.size
  for at, years in sums.samples { expect_same(years, expected.samples[at]) }
}

test "three samples match a list of every start, end and choice of years" (seed: u32) {
  var rng = random.new(seed)
  order = each(Order.all)
  curve = List.filled_by(7, year => (10 * year + rng.below(15), rng.below(3)))
  samples = List.filled_by(3, _ => (rng.between(10, 60), rng.between(3, 8)))
  listed = model.in_phase_of_three(curve, samples, order is :deepest_first)
  expect_modeled(curve, samples, order, listed)

  // Larger phases have too many choices to list, and rely on the model.
  expect_modeled(curve, samples, order, model.in_phase(curve, samples, order is :deepest_first))
}

test "a larger phase on a wiggly curve matches the model" (seed: u32) {
  var rng = random.new(seed)
  order = each(Order.all)
  curve = List.filled_by(24, year => (10 * year + rng.below(40), rng.below(4)))
  true_years = List.filled_by(rng.between(4, 16), _ => rng.between(9, 14)).sorted().reversed()
  samples = true_years.map(year => (curve[year].0 + rng.between(-8, 8), rng.between(8, 14)))
  expect_modeled(curve, samples, order, model.in_phase(curve, samples, order is :deepest_first))
}

test "many samples can pull one further into its tail than a float reaches" {
  // At 45 standard deviations it costs e^-1012, and at 44 it costs e^-968. But a second year in the
  // phase costs 2^-1000, or e^-693.
  calibration = Curve(straight(-20, 80))
  others = List.filled(999, Measurement { age: 10.0, error: 0.001 })
  samples = others + [Measurement { age: 55.0, error: 1.0 }]
  sums = add_up(calibration, samples, :unknown, Span { youngest: 10, oldest: 59 })

  expect years_of(sums.start.likeliest(0.954)) == [(10, 10)]
  expect years_of(sums.end.likeliest(0.954)) == [(10, 10)]
  expect years_of(sums.duration.likeliest(0.954)) == [(0, 0)]
  expect sums.samples.all(years => years_of(years.likeliest(0.954)) == [(10, 10)])
}

test "a phase under strain that's its own mirror image gets mirrored years" {
  calibration = Curve(straight(-60, 60))
  samples = List.filled(150, Measurement { age: -14.0, error: 4.0 })
    + List.filled(150, Measurement { age: 14.0, error: 4.0 })
  sums = add_up(calibration, samples, each(Order.all), Span { youngest: -30, oldest: 30 })

  in_order = [sums.start] + sums.samples + [sums.end]
  for at, years in in_order {
    mirrored = years_of(in_order[in_order.size - 1 - at].likeliest(0.954))
    expect years_of(years.likeliest(0.954))
      == mirrored.map(((youngest, oldest)) => (-oldest, -youngest))
  }
}

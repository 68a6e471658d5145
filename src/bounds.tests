const year_count = 7

fn chance_of(duration: Int) -> F64 { 1 / F64(duration + 1).powi(3) }

// It's different for each part of a window.
fn fit_of(start: Int, end: Int) -> F64 { F64(1 + 10 * start + end) }

fn expect_near(found: [Wide], expected: [F64]) {
  expect found.size == expected.size
  for at, number in found {
    expect number.log().exp().is_near(expected[at], 1e-12 * expected[at])
  }
}

test "any window on a short curve gets the sums over every pair" {
  youngest = each(0..year_count)
  oldest = each(youngest..year_count)
  chance = List.filled_by(year_count, duration => Wide.from_log(chance_of(duration).ln()))
  var bounds = Bounds(Span { youngest, oldest }, chance)
  for start in youngest..=oldest {
    fits = List.filled_by(start - youngest + 1, at => fit_of(start, youngest + at))
    bounds.add(start, fits.map(fit => Wide.from_log(fit.ln())))
  }

  var starts = List.filled(year_count, 0.0), ends = copy starts, durations = copy starts
  var chances = List.filled(year_count, List.filled(year_count, 0.0))
  for start in youngest..year_count {
    for end in 0..=min(start, oldest) {
      (inner_start, inner_end) = (min(start, oldest), max(end, youngest))
      probability = chance_of(start - end) * fit_of(inner_start, inner_end)
      starts[start] += probability
      ends[end] += probability
      durations[start - end] += probability
      chances[inner_start][inner_end] += chance_of(start - end)
    }
  }

  expect_near(bounds.start, starts)
  expect_near(bounds.end, ends)
  expect_near(bounds.duration, durations)
  for start in youngest..=oldest {
    expect_near(bounds.chances(start), chances[start][youngest..=start])
  }
}

// Decides whether samples can lie in a stated order. A sample is never older than one below it,
// though two may share a year.
import ./ranges { Range, covers }

// What's known of the order of some samples in the ground.
pub type Order = unknown | deepest_first

// Whether `years` gives each sample one of its years, with none older than the one before it.
spec fn is_ordered_choice(layers: [List<Range>], years: [Int]) -> Bool {
  years.size == layers.size
    and every at in 0..years.size { covers(layers[at], years[at]) }
    and every at in 1..years.size { years[at] <= years[at - 1] }
}

// Takes the years that each sample may have, deepest first. Returns the position of the first that
// is too old to lie above those before it, or none if the order is possible.
pub fn first_conflict(layers: [List<Range>]) -> Int? {
  // A possible order is never refused, and an impossible one always is.
  claim every years: List<Int> {
    if is_ordered_choice(layers, years) { result is none }
  }

  claim if result is none {
    any years: List<Int> { is_ordered_choice(layers, years) }
  }

  claim if result is some(at) { 0 <= at < layers.size }

  // Giving each sample its oldest possible year leaves the most room for those above it.
  var limit = Int.max_value()
  spec var chosen: [Int] = []
  for at, layer in layers {
    invariant is_ordered_choice(layers[..at], chosen)
    invariant limit == if at == 0 { Int.max_value() } else { chosen[at - 1] }
    invariant every years: List<Int> {
      if is_ordered_choice(layers, years) and at < layers.size { years[at] <= limit }
    }

    limit = oldest_up_to(layer, limit) else return at
    spec chosen = chosen + [limit]
  }

  none
}

fn oldest_up_to(layer: [Range], limit: Int) -> Int? {
  claim is_oldest_up_to(result, layer, limit)

  var oldest: Int? = none
  for range in layer {
    year = min(range.oldest, limit)
    if year >= range.youngest { oldest = max(oldest else year, year) }
  }

  oldest
}

spec fn is_oldest_up_to(found: Int?, layer: [Range], limit: Int) -> Bool {
  (if found is some(oldest) { oldest <= limit and covers(layer, oldest) } else { true })
    and every year: Int {
      if year <= limit and covers(layer, year) { found is some(oldest) and year <= oldest }
    }
}

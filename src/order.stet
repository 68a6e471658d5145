// Decides whether samples can lie in a stated order. A sample is never older than one below it,
// though two may share a year.
import ./ranges { Range }

// Takes the years that each sample may have, deepest first. Returns the position of the first that
// is too old to lie above those before it, or none if the order is possible.
pub fn first_conflict(layers: [List<Range>]) -> Int? {
  // Giving each sample its oldest possible year leaves the most room for those above it.
  var limit = Int.max_value()
  for at, years in layers { limit = oldest_up_to(years, limit) else return at }
  none
}

fn oldest_up_to(years: [Range], limit: Int) -> Int? {
  var oldest: Int? = none
  for range in years {
    year = min(range.oldest, limit)
    if year >= range.youngest { oldest = max(oldest else year, year) }
  }

  oldest
}

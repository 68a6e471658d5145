// Picks the likeliest ranges, given each year's probability. The probabilities are first rounded to
// whole weights, so that adding and comparing them is exact.
import ./curve { Year, max_span }

pub type Probability = Decimal(6)
pub type Wanted = Probability where 0 < it <= 1

const peak_weight = 1 << 40
type Weight = Int where 0 <= it <= peak_weight

// The weight of each year from `youngest` on. Any other year has none.
pub type Distribution { youngest: Int, weights: List<Weight> } where weights.size <= max_span + 1

// Calendar years, including both ends.
pub data Range { youngest: Int, oldest: Int, probability: Probability }

// Takes the logarithm of each year's probability, on any scale.
pub fn Distribution.from_logs(youngest: Year, logs: [F64]) -> Distribution {
  peak = logs.max() else panic("there is at least one year")

  // Most of a curve is so far from a sample that its weights would round to 0.
  negligible = peak - F64(2 * peak_weight).ln()
  first = logs.find_where(log => log > negligible) else panic("the peak isn't negligible")
  last = logs.find_last_where(log => log > negligible) else panic("the peak isn't negligible")

  weights = logs[first..=last].map(log => weight_of(log - peak))
  Distribution { youngest: youngest + first, weights }
}

fn weight_of(log_share_of_peak: F64) -> Weight {
  (log_share_of_peak.exp() * F64(peak_weight)).round().to_int(0, peak_weight)
    else panic("no year is likelier than the peak")
}

// Returns the likeliest years that together hold `wanted`, as ranges from youngest to oldest. Years
// that tie are all in or all out.
pub fn Distribution.likeliest(self, wanted: Wanted) -> List<Range> {
  total = weight_from(@weights, 0)
  needed = total.mul_div(wanted.units, 1_000_000, :ceiling) else panic("it's at most the total")
  runs = runs_from(@weights, highest_cutoff(@weights, needed))

  // Rounding each range down by itself could leave their sum short of what was wanted.
  run_weights = runs.map(run => run.weight)
  held = Probability.from_ratio(run_weights.sum(), total, :floor) else panic("the peak has weight")
  shares = held.split_by_weights(run_weights) else panic("the peak is in a run")

  List.filled_by(runs.size, at => Range {
    youngest: @youngest + runs[at].start,
    oldest: @youngest + runs[at].end - 1,
    probability: shares[at],
  })
}

// Adds up the weights that reach the cutoff.
fn weight_from(weights: [Weight], cutoff: Int) -> Int {
  weights.sum(weight => if weight >= cutoff { Int(weight) } else { 0 })
}

// Returns the highest cutoff at which the weights that reach it still add up to `needed`.
fn highest_cutoff(weights: [Weight], needed: Int) -> Int {
  var enough = 0, too_high = peak_weight + 1
  while too_high - enough > 1 {
    middle = (enough + too_high) / 2
    if weight_from(weights, middle) >= needed { enough = middle } else { too_high = middle }
  }

  enough
}

// The positions `start..end`, and the sum of their weights.
data Run { start: Int, end: Int, weight: Int }

// Returns each unbroken run of weights that reach the cutoff.
fn runs_from(weights: [Weight], cutoff: Int) -> List<Run> {
  var runs = List<Run>()
  for at, weight in weights {
    if weight < cutoff { continue }
    if runs.last() is some(last) and last.end == at {
      runs[runs.size - 1] = Run { start: last.start, end: at + 1, weight: last.weight + weight }
    } else {
      runs.push(Run { start: at, end: at + 1, weight })
    }
  }

  runs
}

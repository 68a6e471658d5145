// Picks the likeliest ranges, given each year's probability. The probabilities are first rounded to
// whole weights, so that adding and comparing them is exact.
import ./curve { Year, max_span }

pub type Probability = Decimal(6)
pub type Wanted = Probability where 0 < it <= 1

// A percentage, which may be over 100.
pub type Agreement = Decimal(1)

const peak_weight = 1 << 40
type Weight = Int where 0 <= it <= peak_weight

// The weight of each year from `youngest` on. Any other year has none.
pub type Distribution { youngest: Int, weights: List<Weight> } where weights.size <= max_span + 1

// Calendar years, including both ends.
pub data Range { youngest: Int, oldest: Int, probability: Probability }

// Takes the logarithm of each year's probability, on any scale.
pub fn Distribution.from_logs(youngest: Year, logs: [F64]) -> Distribution {
  claim result.is_within(youngest, youngest + logs.size - 1)

  peak = logs.max() else panic("there is at least one year")

  // Most of a curve is so far from a sample that its weights would round to 0. Each log is
  // compared by its distance from the peak, since a huge peak would absorb the margin.
  margin = F64(2 * peak_weight).ln()
  first = logs.find_where(log => peak - log < margin) else panic("the peak isn't negligible")
  last = logs.find_last_where(log => peak - log < margin) else panic("the peak isn't negligible")

  weights = logs[first..=last].map(log => weight_of(log - peak))
  Distribution { youngest: youngest + first, weights }
}

fn weight_of(log_share_of_peak: F64) -> Weight {
  (log_share_of_peak.exp() * F64(peak_weight)).round().to_int(0, peak_weight)
    else panic("no year is likelier than the peak")
}

// Returns the likeliest years that together hold `wanted`, as ranges from youngest to oldest. Years
// that tie are all in or all out.
pub fn Distribution.likeliest(self, wanted: Wanted) -> List<Range> {
  // The ranges are among the distribution's years, and there's a gap between any two.
  claim every range in result {
    @youngest <= range.youngest <= range.oldest < @youngest + @weights.size
  }

  claim every later in 0..result.size {
    every earlier in 0..later { result[earlier].oldest + 1 < result[later].youngest }
  }

  // They hold what was wanted, and say so.
  claim @weight_in(result) * 1_000_000 >= wanted.units * @weights.sum()
  claim wanted.units <= result.sum(range => range.probability.units) <= 1_000_000

  // Every year in them is likelier than every year that's left out.
  claim every inside, inside_weight in @weights {
    every outside, outside_weight in @weights {
      if covers(result, @youngest + inside) and not covers(result, @youngest + outside) {
        inside_weight > outside_weight
      }
    }
  }

  // No year is included that the likelier ones could have done without.
  claim every at, weight in @weights {
    if covers(result, @youngest + at) {
      exact_weight_from(@weights, weight + 1) * 1_000_000 < wanted.units * @weights.sum()
    }
  }

  total = weight_from(@weights, 0)
  needed = total.mul_div(wanted.units, 1_000_000, :ceiling) else panic("it's at most the total")
  runs = runs_from(@weights, highest_cutoff(@weights, needed))

  // Rounding each range down by itself could leave their sum short of what was wanted.
  run_weights = runs.map(run => run.weight)
  held = Probability.from_ratio(run_weights.sum(), total, :floor) else panic("the peak has weight")
  shares = held.split_by_weights(run_weights) else panic("the peak is in a run")

  ranges = List.filled_by(runs.size, at => Range {
    youngest: @youngest + runs[at].start,
    oldest: @youngest + runs[at].end - 1,
    probability: shares[at],
  })

  prove ranges.map(range => range.probability) == shares
  prove ranges.sum(range => range.probability.units) == held.units
  prove run_weights.sum() <= total
  ranges
}

// Whether the year is at least 1/`odds` as likely as the likeliest.
pub fn Distribution.is_within_odds(self, year: Year, odds: Int) -> Bool {
  claim result == @is_near_peak(year, odds)

  weight = @weights.get(year - @youngest) else return false
  peak = @weights.max() else panic("it has that year")
  odds * weight >= peak
}

// Compares a sample's own probabilities with its refined ones. It's 100 if they're the same.
pub fn agreement(own: Distribution, refined: Distribution) -> Agreement {
  Agreement.from_float(100 * overlap(own, refined) / overlap(own, own), :half_up)
    else panic("a distribution overlaps itself")
}

// Returns the sum over the years of one probability times the other.
fn overlap(left: Distribution, right: Distribution) -> F64 {
  start = max(left.youngest, right.youngest)
  end = min(left.youngest + left.weights.size, right.youngest + right.weights.size)
  var total = 0.0
  for year in start..end {
    total += F64(left.weights[year - left.youngest]) * F64(right.weights[year - right.youngest])
  }

  total / F64(left.weights.sum()) / F64(right.weights.sum())
}

// Whether all of its years are from `youngest` to `oldest`.
pub spec fn Distribution.is_within(self, youngest: Int, oldest: Int) -> Bool {
  youngest <= @youngest and @youngest + @weights.size - 1 <= oldest
}

// Whether it has this year, and no other is over `odds` times as likely.
pub spec fn Distribution.is_near_peak(self, year: Int, odds: Int) -> Bool {
  any at, weight in @weights {
    @youngest + at == year and every other in @weights { other <= odds * weight }
  }
}

// What a client can check of any ranges: they're from `youngest` to `oldest`, each is apart from
// the others, and their stated probabilities add up to what was wanted.
pub spec fn are_well_formed(ranges: [Range], youngest: Int, oldest: Int, wanted: Wanted) -> Bool {
  every range in ranges { youngest <= range.youngest <= range.oldest <= oldest }
    and every later in 0..ranges.size {
      every earlier in 0..later { ranges[earlier].oldest + 1 < ranges[later].youngest }
    }
    and wanted.units <= ranges.sum(range => range.probability.units) <= 1_000_000
}

pub spec fn covers(ranges: [Range], year: Int) -> Bool {
  any range in ranges { range.youngest <= year <= range.oldest }
}

spec fn Distribution.weight_in(self, ranges: [Range]) -> Int {
  ranges.sum(
    range => weight_between(@weights, range.youngest - @youngest, range.oldest + 1 - @youngest)
  )
}

spec fn weight_between(weights: [Weight], start: Int, end: Int) -> Int {
  if 0 <= start <= end <= weights.size { weights[start..end].sum() } else { 0 }
}

spec fn exact_weight_from(weights: [Weight], cutoff: Int) -> Int {
  weights.sum(weight => if weight >= cutoff { Int(weight) } else { 0 })
}

// Adds up the weights that reach the cutoff.
fn weight_from(weights: [Weight], cutoff: Int) -> Int {
  claim result == exact_weight_from(weights, cutoff)

  weights.sum(weight => if weight >= cutoff { Int(weight) } else { 0 })
}

// Returns the highest cutoff at which the weights that reach it still add up to `needed`.
fn highest_cutoff(weights: [Weight], needed: Int) -> Int {
  claim if needed <= weights.sum() { exact_weight_from(weights, result) >= needed }
  claim every higher: Int {
    if needed > 0 and higher > result { exact_weight_from(weights, higher) < needed }
  }

  var enough = 0, too_high = peak_weight + 1
  while too_high - enough > 1 {
    invariant if needed <= weights.sum() { exact_weight_from(weights, enough) >= needed }
    invariant if needed > 0 { exact_weight_from(weights, too_high) < needed }

    middle = (enough + too_high) / 2
    if weight_from(weights, middle) >= needed { enough = middle } else { too_high = middle }
  }

  enough
}

// The positions `start..end`, and the sum of their weights.
data Run { start: Int, end: Int, weight: Int }

// Returns each unbroken run of weights that reach the cutoff.
fn runs_from(weights: [Weight], cutoff: Int) -> List<Run> {
  claim are_runs(result, weights, cutoff, weights.size)
  claim result.sum(run => run.weight) == exact_weight_from(weights, cutoff)

  var runs = List<Run>()
  for at, weight in weights {
    invariant are_runs(runs, weights, cutoff, at)
    invariant runs.sum(run => run.weight) == exact_weight_from(weights[..at], cutoff)

    if weight < cutoff { continue }
    if runs.last() is some(last) and last.end == at {
      runs[runs.size - 1] = Run { start: last.start, end: at + 1, weight: last.weight + weight }
    } else {
      runs.push(Run { start: at, end: at + 1, weight })
    }
  }

  runs
}

// Whether these are the runs of the first `count` weights.
spec fn are_runs(runs: [Run], weights: [Weight], cutoff: Int, count: Int) -> Bool {
  count <= weights.size
    and every run in runs { 0 <= run.start < run.end <= count }
    and every run in runs { run.weight == weight_between(weights, run.start, run.end) }
    and every run in runs {
      every at in run.start..run.end { weights[at] >= cutoff }
    }
    and every later in 0..runs.size {
      every earlier in 0..later { runs[earlier].end < runs[later].start }
    }
    and every at in 0..count {
      if weights[at] >= cutoff {
        any run in runs { run.start <= at < run.end }
      }
    }
}

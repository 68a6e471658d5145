// Adds up the probabilities of a phase's start, end and duration, over every pair of a start and an
// end on the curve. Years here are counted from the curve's youngest.
//
// A pair's probability is its *chance*, which is what each choice of years within it begins with,
// times its *fit*, which is the sum of those choices' weights. The chance depends only on the
// duration. The fit depends only on the part of the window that the pair covers, so each edge of
// the window stands for all the years beyond it too.
import ./wide { Wide }

// Years, including both ends.
pub data Span { youngest: Int, oldest: Int }

pub fn Span.year_count(self) -> Int { @oldest - @youngest + 1 }

// The probabilities are on any scale.
pub type Bounds {
  window: Span,
  chance: List<Wide>,       // for each duration
  chance_from: List<Wide>,  // the sum for each duration and all the longer ones
  pub readonly start: List<Wide>,
  pub readonly end: List<Wide>,
  pub readonly duration: List<Wide>,
}

// Takes the chance for each duration that fits on the curve.
pub fn Bounds.new(window: Span, take chance: List<Wide>) -> Bounds {
  var chance_from = List.filled(chance.size + 1, wide.zero)
  for at in reverse 0..chance.size { chance_from[at] = chance_from[at + 1].plus(chance[at]) }

  zeros = List.filled(chance.size, wide.zero)
  Bounds { window, chance, chance_from, start: zeros, end: zeros, duration: zeros }
}

// Takes a start in the window. For each end from the window's youngest year up to that start,
// returns the total chance of the pairs that the two stand for.
pub fn Bounds.chances(self, start: Int) -> List<Wide> {
  starts = @starts_like(start)
  var at_edge = wide.zero
  for year in starts.youngest..=starts.oldest {
    at_edge.add(@chance_between(year - @window.youngest, year))
  }

  var chances: List<Wide> = [at_edge]
  for end in @window.youngest + 1..=start {
    chances.push(@chance_between(starts.youngest - end, starts.oldest - end))
  }

  chances
}

// Adds those same pairs, given the fit for each end.
pub fn Bounds.add(edit self, start: Int, fits: [Wide]) {
  starts = @starts_like(start)
  for year in starts.youngest..=starts.oldest {
    for at in 1..fits.size { @add_pair(year, @window.youngest + at, fits[at]) }
  }

  if start == @window.oldest {
    @add_pairs_around_window(fits[0])
  } else {
    for end in 0..=@window.youngest { @add_pair(start, end, fits[0]) }
  }
}

// Returns the starts that this one stands for.
fn Bounds.starts_like(self, start: Int) -> Span {
  Span { youngest: start, oldest: if start == @window.oldest { @start.size - 1 } else { start } }
}

inline fn Bounds.add_pair(edit self, start: Int, end: Int, fit: Wide) {
  probability = fit.times(@chance[start - end])
  @start[start].add(probability)
  @end[end].add(probability)
  @duration[start - end].add(probability)
}

// Even a small phase has billions of pairs that cover its whole window, so they're added in bulk.
fn Bounds.add_pairs_around_window(edit self, fit: Wide) {
  starts = @starts_like(@window.oldest)
  for start in starts.youngest..=starts.oldest {
    @start[start].add(fit.times(@chance_between(start - @window.youngest, start)))
  }

  for end in 0..=@window.youngest {
    @end[end].add(fit.times(@chance_between(starts.youngest - end, starts.oldest - end)))
  }

  for duration in starts.youngest - @window.youngest..=starts.oldest {
    pair_count =
      min(starts.oldest, @window.youngest + duration) - max(starts.youngest, duration) + 1
    @duration[duration].add(fit.times(@chance[duration]).times(Wide.of(pair_count)))
  }
}

// Chances fall as durations grow, so the difference is never much smaller than the two sums.
inline fn Bounds.chance_between(self, shortest: Int, longest: Int) -> Wide {
  if shortest == longest { return @chance[shortest] }
  @chance_from[shortest].minus(@chance_from[longest + 1])
}

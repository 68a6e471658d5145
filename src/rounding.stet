// Rounds ranges outward, as reports print them. It comes last, so nothing else depends on it.
import ./ranges { Range, Wanted, are_well_formed, covers }

// Ranges are rounded to multiples of this many years.
pub type RoundTo = Int where it == 1 or it == 5 or it == 10, "must be 1, 5 or 10"

// Widens each range to multiples of `step`, but not beyond `youngest` or `oldest`. Where two ranges
// would meet, the ends that face each other stay as they are, so that their peaks aren't joined.
pub fn outward(exact: [Range], step: RoundTo, youngest: Int, oldest: Int) -> List<Range> {
  claim every wanted: Wanted {
    if are_well_formed(exact, youngest, oldest, wanted) {
      are_rounded(result, exact, step, youngest, oldest)
        and are_well_formed(result, youngest, oldest, wanted)
    }
  }

  List.filled_by(exact.size, at => {
    var range = exact[at]
    if at == 0 or stay_apart(exact[at - 1], exact[at], step) {
      range.youngest = max(round_down(range.youngest, step), youngest)
    }

    if at == exact.size - 1 or stay_apart(exact[at], exact[at + 1], step) {
      range.oldest = min(round_up(range.oldest, step), oldest)
    }

    range
  })
}

// Whether a year is still left between the two once they're rounded.
fn stay_apart(younger: Range, older: Range, step: RoundTo) -> Bool {
  round_up(younger.oldest, step) + 1 < round_down(older.youngest, step)
}

fn round_down(year: Int, step: RoundTo) -> Int {
  claim result == multiple_below(year, step)

  year.floor_div(step) * step
}

fn round_up(year: Int, step: RoundTo) -> Int {
  claim result == multiple_above(year, step)

  year.round_up(step)
}

// Whether the ranges are the exact ones rounded outward, and no harm has come of it.
pub spec fn are_rounded(
  rounded: [Range],
  exact: [Range],
  step: RoundTo,
  youngest: Int,
  oldest: Int,
) -> Bool {
  rounded.size == exact.size
    and every at, range in rounded {
      range.probability == exact[at].probability
        and range.youngest
          == if is_narrow_gap(exact, at, step) {
            exact[at].youngest
          } else {
            max(multiple_below(exact[at].youngest, step), youngest)
          }
        and range.oldest
          == if is_narrow_gap(exact, at + 1, step) {
            exact[at].oldest
          } else {
            min(multiple_above(exact[at].oldest, step), oldest)
          }
    }
    and is_harmless(rounded, exact, step)
}

// No year is lost, no range takes in another's years, and a step of 1 changes nothing.
spec fn is_harmless(rounded: [Range], exact: [Range], step: RoundTo) -> Bool {
  every year: Int {
    if covers(exact, year) { covers(rounded, year) }
  }
    and every at, range in rounded {
      every other, peak in exact {
        other == at or peak.oldest < range.youngest or range.oldest < peak.youngest
      }
    }
    and (step != 1 or rounded == exact)
}

// Whether the range at `at` has one before it, and rounding both would leave no year between them.
spec fn is_narrow_gap(exact: [Range], at: Int, step: RoundTo) -> Bool {
  0 < at < exact.size
    and multiple_below(exact[at].youngest, step) - multiple_above(exact[at - 1].oldest, step) < 2
}

spec fn multiple_below(year: Int, step: RoundTo) -> Int { year - year.floor_mod(step) }

spec fn multiple_above(year: Int, step: RoundTo) -> Int { year + (-year).floor_mod(step) }

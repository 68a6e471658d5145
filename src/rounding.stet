// Rounds ranges outward, as reports print them. It comes last, so nothing else depends on it.
import ./ranges { Range }

// Ranges are rounded to multiples of this many years.
pub type RoundTo = Int where it == 1 or it == 5 or it == 10, "must be 1, 5 or 10"

// Widens each range to multiples of `step`, but not beyond `youngest` or `oldest`. Where two ranges
// would meet, the ends that face each other stay as they are, so that their peaks aren't joined.
pub fn outward(exact: [Range], step: RoundTo, youngest: Int, oldest: Int) -> List<Range> {
  List.filled_by(exact.size, at => {
    var range = exact[at]
    if at == 0 or stay_apart(exact[at - 1], exact[at], step) {
      range.youngest = max(round_down(range.youngest, step), youngest)
    }

    if at == exact.size - 1 or stay_apart(exact[at], exact[at + 1], step) {
      range.oldest = min(range.oldest.round_up(step), oldest)
    }

    range
  })
}

// Whether a year is still left between the two once they're rounded.
fn stay_apart(younger: Range, older: Range, step: RoundTo) -> Bool {
  younger.oldest.round_up(step) + 1 < round_down(older.youngest, step)
}

fn round_down(year: Int, step: RoundTo) -> Int { year.floor_div(step) * step }

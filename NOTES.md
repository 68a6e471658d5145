# Notes

## Open questions
- **When is a sequence impossible?** With normal errors, no order has a probability of exactly
  zero. Here it's impossible when no choice of years, one from each sample's 99.99% ranges, is in
  the stated order. An order that's only unlikely is refined like any other, with no warning. The
  99.99% is the same for any number of samples, so 1,000 that truly share a year are refused about
  one time in 60, by the scatter of their measurements alone.
- **Is a sequence impossible if it could only be in order beyond the curve?** Here it is, even if
  its samples were flagged, since no range on the curve would be right. It could have the code
  `off_curve` instead.
- **When does a sample run off the curve?** Here, when its measurement is beyond the curve's value
  at either end, or less than four standard deviations short of it, or when a sequence pushes it
  about that close. It gets a flag, and ranges for the part that's on the curve. If it's more than
  four beyond every year of the curve, any range would be made up, so it's refused with the code
  `off_curve`.
- **May two samples of a sequence share a year?** Here they may, since years are whole and two
  layers can form in one.
- **Does rule 7 cover a call that arrives after a shutdown has begun?** Here it doesn't. A
  connection takes calls until its client has been silent for a tenth of a second. It then sends all
  that it owes, and a `shutting_down` line. A call that has no reply by then wasn't taken.

## Rules that must always hold
1. My ranges are whole years of my curve, and never overlap.
2. My ranges hold at least the probability that I asked for.
3. My ranges are the likeliest years. Separate peaks are never joined across a year that was left
   out.
4. If my sample runs off the curve, I'm told.
5. An impossible sequence is refused, and a possible one isn't.
6. A sequence's ranges come from just the samples that I named, in the order that I stated,
   whichever call arrived first.
7. Every call gets exactly one reply, and a sample never waits for a sequence.

## Other rules that a user would notice
- Years that are equally likely are all in or all out, so a flat stretch of curve is reported whole.
- A refused call uses up its id. Send the corrected call under a new one.
- A repeated id is refused, and the first call with that id stands.
- A sequence is refused as soon as one of its samples is, without waiting for the others.
- A sequence uses its own `probability`, and not its samples'. It may have just one sample.
- The limit of 100,000 ranges applies to a sequence's reply, and also to its samples' 99.99% ranges.
  An impossible sequence with too many of those is refused as `over_limit`.
- A connection's sequences are refined one at a time, in the order that they became complete.
- A probability of 1 gives every year that's more than about 5e-13 times as likely as the likeliest.
- Blank lines are ignored, and the last line before a close needs no line ending.
- A client is disconnected if it stalls for a minute partway through a line, or while its replies
  are backed up. It may send 32 MiB before it reads any.
- A shutdown allows 25 seconds of work. After that no more calls are taken, and each sequence that's
  yet to be refined is refused. A client whose replies are still backed up at 30 seconds is reset.
- Each connection is budgeted 64 MiB, which decides how many fit. One that uses 256 MiB is reset.
- A full server may end a connection that's silent from the start or slow partway through a line. It
  sends none of the replies that it still owes.

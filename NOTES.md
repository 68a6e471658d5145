# Notes

## Open questions
None.

## Rules that must always hold
1. Every list of ranges that I get, for a sample, a sequence or a phase, is the likeliest whole
   years, and holds at least the probability that I asked for. The ranges are within my curve, or
   for a duration within its span. They never overlap, and separate peaks are never joined across a
   year that was left out.
2. Only the rounding that I asked for widens my ranges, and it never loses me a year.
3. I'm told if my sample runs off the curve, or if my phase's start or end is still likely at the
   curve's end.
4. An impossible sequence is refused, and a possible one isn't.
5. My sequence or phase comes from just the samples that I named, in any order that I stated,
   whichever call arrived first. With `samples`, the order in which I name them changes only the
   order in which they're listed.
6. Every call that's taken gets exactly one reply, and a sample never waits for a sequence or a
   phase. If I read within the limits, I get each reply whole, whatever I send afterward.
7. No client can keep a shutdown from ending within 30 seconds.

## Other rules that a user would notice
### Dates
- Years that are equally likely are all in or all out, so a flat stretch of curve is reported whole.
- A probability of 1 gives every year that's more than about 5e-13 times as likely as the likeliest.
- A group uses its own `probability`, and not its samples'. A sequence may have just one sample.
- An order is judged by the same 99.99% ranges for any number of samples. So 1,000 that truly share
  a year are called impossible about one time in 60, by the scatter of their measurements alone.
- An order that could only hold beyond the curve is impossible, even if its samples were flagged.
- An agreement uses the sample's own probability over the whole curve, even in a phase.
- The limit of 100,000 ranges applies to a group's samples' own 99.99% ranges, as well as to its
  reply. With too many of those, even an impossible order is refused as `over_limit`.

### Calls
- A refused call uses up its id. Send the corrected call under a new one.
- A connection's groups are refined one at a time, in the order that they became complete. A phase
  that's too large is refused when its turn comes.
- Blank lines are ignored, and the last line before a close needs no line ending.

### Connections
- A client is disconnected if it stalls for a minute partway through a line.
- A client may send 32 MiB before it reads any reply.
- When a refusal ends a connection, its client is sent what it's owed, then that refusal, then the
  end of the stream. What it sends meanwhile is ignored. Only a shutdown, the limits on unread input
  and memory, or a full server can cut short its hour to read those.
- Each connection is budgeted 64 MiB, which decides how many fit. One that uses 256 MiB is reset.
- A full server may end a connection that's silent from the start or slow partway through a line. It
  sends none of the replies that it still owes. It may also close one that has ended, once the
  client's system has every reply and it has been nearly silent for five seconds.

### Shutdowns
- A connection takes calls until its client has been silent for a tenth of a second. It then sends
  all that it owes, and a `shutting_down` line. A call that has no reply by then wasn't taken.
- A shutdown allows 25 seconds of work. After that no more calls are taken, and each group that's
  yet to be refined is refused. A client whose replies are still backed up at 30 seconds is reset.
- A shutdown waits for each client to close, even an idle one, since the server can't tell whether
  it has read its replies. So one that stays open makes it take nearly all of its 30 seconds.

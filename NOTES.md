# Notes

## Open questions
None.

## Rules that must always hold
1. My ranges are whole years of my curve, and never overlap.
2. My ranges hold at least the probability that I asked for.
3. My ranges are the likeliest years, widened only by the rounding that I asked for. Separate peaks
   are never joined across a year that was left out.
4. If my sample runs off the curve, I'm told.
5. An impossible sequence is refused, and a possible one isn't.
6. A sequence's ranges come from just the samples that I named, in the order that I stated,
   whichever call arrived first.
7. Every call gets exactly one reply, and a sample never waits for a sequence.
8. Every list of ranges in my phase, its duration included, is the likeliest whole years, widened
   only by the rounding that I asked for. It never overlaps, and holds at least the probability that
   I asked for.
9. My phase comes from just the samples that I named, whichever call arrived first. With `samples`,
   the order in which I name them changes only the order in which they're listed.
10. My phase gets exactly one reply, and no sample waits for it.
11. Rounding never loses me a year. Every year that I'd get without `round_to` is in my ranges with
    it.
12. With no `round_to`, or with 1, my reply is just what it would be if there were no rounding.
13. If I read within the limits, I get a whole reply to every call that was taken, whatever I send
    afterward.
14. No client can keep a shutdown from ending within 30 seconds.
15. If my phase's start or end is still likely at the curve's end, I'm told.

## Other rules that a user would notice
- Years that are equally likely are all in or all out, so a flat stretch of curve is reported whole.
- A refused call uses up its id. Send the corrected call under a new one.
- A repeated id is refused, and the first call with that id stands.
- A sequence or a phase is refused as soon as one of its samples is, without waiting for the others.
- An order is judged by the same 99.99% ranges for any number of samples. So 1,000 that truly share
  a year are called impossible about one time in 60, by the scatter of their measurements alone.
- An order that could only hold beyond the curve is impossible, even if its samples were flagged.
- A sequence uses its own `probability`, and not its samples'. It may have just one sample.
- An agreement uses the sample's own probability over the whole curve, even in a phase.
- Rounding may take a phase's sample a few years outside the window.
- The limit of 100,000 ranges applies to the reply to a sequence or to either kind of phase, and
  also to its samples' 99.99% ranges. With too many of those, even an impossible order is refused as
  `over_limit`.
- A connection's sequences and phases are refined one at a time, in the order that they became
  complete. A phase that's too large is refused when its turn comes.
- A probability of 1 gives every year that's more than about 5e-13 times as likely as the likeliest.
- Blank lines are ignored, and the last line before a close needs no line ending.
- A client is disconnected if it stalls for a minute partway through a line.
- A client may send 32 MiB before it reads any reply.
- After a refusal that ends its connection, a client has an hour to read what it's owed, then
  that refusal, then the end of the stream. What it sends meanwhile is ignored. The exceptions are a
  shutdown's 30 seconds, the limits on unread input and memory, and a full server.
- In a shutdown, a connection takes calls until its client has been silent for a tenth of a second.
  It then sends all that it owes, and a `shutting_down` line. A call that has no reply by then
  wasn't taken, and rules 7 and 10 don't cover it.
- A shutdown allows 25 seconds of work. After that no more calls are taken, and each sequence or
  phase that's yet to be refined is refused. A client whose replies are still backed up at 30
  seconds is reset.
- A shutdown waits for each client to close, even an idle one, since the server can't tell whether
  it has read its replies. So one that stays open makes it take nearly all of its 30 seconds.
- Each connection is budgeted 64 MiB, which decides how many fit. One that uses 256 MiB is reset.
- A full server may end a connection that's silent from the start or slow partway through a line. It
  sends none of the replies that it still owes. It may also close one that has ended, once the
  client's system has every reply and it has been nearly silent for five seconds.

# Reviews

## 2027-01-08, after rounding was added
Two bugs, both in delivering replies to a client that reads them late. No date was wrong.

### What was tried
All of it was on the built server.
- About 7,400 random batches on short, wiggly, flat and steep curves, against a separate model in
  25-digit decimals. Samples, sequences, both kinds of phase, agreements and rounding all matched,
  and so did the orders that were called impossible. That model leaves out flags.
- 20,000 damaged lines, odd ids and numbers, and 8 MB lines of points, fields and nesting.
- The longest curve, sequences of 1,000 (21 s at worst), phases of very old samples and 50,000
  waiting groups. Memory peaked at 107 MB. A sample took 20 ms while 12 clients refined phases.
- A full server, a stranger speaking HTTP, a repeated id, a client that leaves with work queued, a
  shutdown while busy, a restart, and clients that send or read slowly.

### Bugs
Both use the curve `[[0,0,10],[2000,2000,10]]` and calls like
`{"id":"s0","call":"sample","age":1000,"error":20}`, each with a new id. The counts vary with the
system's socket buffers.

**1. A client that sends its batch steadily, and reads afterward, is reset and loses its replies.**
- Input: the curve, then 100 samples each second, up to 20,000. Read only when all are sent.
- Right answer: 20,000 sample replies. NOTES.md says that a client "may send 32 MiB before it reads
  any", and rule 7 gives every call a reply. This one sends 1.2 MB, and never pauses for over a
  second. If "stalls" in that note covers such a client, the 32 MiB only holds for about a minute.
- What happened: it was reset after 96 s, having sent 9,600 samples (0.6 MB). It could read 1,028
  replies and half a line, with no refusal. The same happened at 50, 500 and 1,000 a second.
- A steady reader is reset too. One sent 5,000 samples at once and read five replies a second. It
  got 1,180. At 20 a second, it got them all.

**2. After a bad line, one more call can lose the replies to the good calls before it.**
- Input: the curve, 2,000 samples, and `{"id":"n","call":"sample","age":NaN,"error":20}`, which is
  how Python writes a missing age. Four seconds later, send one more sample. A second later, read.
- Right answer: 2,000 sample replies, and then `bad_line`. Those calls were taken, so rule 7 covers
  them, and the client is well within a minute and 32 MiB. It gets just that without the last call.
- What happened: 750 to 771 replies in three runs, then a reset, and no `bad_line`. A client that
  instead went on sending a sample every 10 ms, until a write failed, read 690 and then the end of
  the stream. With 500 samples, nothing was lost.

### For the owner to decide
README.md or NOTES.md names each of these, so they aren't counted as bugs.
- **The curve's end can cut a phase's start short, with no flag.** Take a phase with `samples`
  1062±30, 1031±25 and 987±20. On `[[0,0,10],[1200,1200,10]]` its start is 1011-1188, its duration
  is 0-463 and `off_curve` is empty. On the same line out to 55,000, they're 986-1788 and 0-1191. So
  a laboratory that sends only the nearby part of its curve gets a much surer answer, unwarned.
- **A long sequence that's true can be called impossible.** With 1,000 samples from one year, 2 of
  300 were refused. With 30 or 100, none of 400 was.
- **A phase's sample is never outside the window, whatever probability is asked for.** Three of
  1000±20, at a probability of 1, each get 913-1087 with 1.0. That's just their own 99.99% range.
- **Rounding can leave ends that look exact.** On the curve in README.md's first example, 275±10
  with `round_to` 10 gets 250-297, 303-350 and 650-700. A report would still round those by hand.
- **Anyone who can connect can keep laboratories out.** Here, 188 connections filled the server.
  They kept their places through two minutes of silence, and are allowed an hour.

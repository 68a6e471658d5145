# Reviews

## 2027-01-08, after rounding was added
Two bugs, both in delivering replies to a client that reads them late. No date was wrong.

### What was tried
All of it was on the built server.
- About 7,400 random batches on short, wiggly, flat and steep curves, against a separate model in
  25-digit decimals. Samples, sequences, both kinds of phase, agreements and rounding all matched,
  and so did the orders that were called impossible. That model leaves out flags.
- 20,000 damaged lines, odd ids and numbers, and 8 MB lines of points, fields and nesting.
- The longest curve, sequences of 1,000 (21 s at worst), phases of very old samples and 50,000
  waiting groups. Memory peaked at 107 MB. A sample took 20 ms while 12 clients refined phases.
- A full server, a stranger speaking HTTP, a repeated id, a client that leaves with work queued, a
  shutdown while busy, a restart, and clients that send or read slowly.

### Bugs
Both use the curve `[[0,0,10],[2000,2000,10]]` and calls like
`{"id":"s0","call":"sample","age":1000,"error":20}`, each with a new id. The counts vary with the
system's socket buffers.

**1. A client that sends its batch steadily, and reads afterward, is reset and loses its replies.**
- Input: the curve, then 100 samples each second, up to 20,000. Read only when all are sent.
- Right answer: 20,000 sample replies. NOTES.md says that a client "may send 32 MiB before it reads
  any", and rule 7 gives every call a reply. This one sends 1.2 MB, and never pauses for over a
  second. If "stalls" in that note covers such a client, the 32 MiB only holds for about a minute.
- What happened: it was reset after 96 s, having sent 9,600 samples (0.6 MB). It could read 1,028
  replies and half a line, with no refusal. The same happened at 50, 500 and 1,000 a second.
- A steady reader is reset too. One sent 5,000 samples at once and read five replies a second. It
  got 1,180. At 20 a second, it got them all.

**2. After a bad line, one more call can lose the replies to the good calls before it.**
- Input: the curve, 2,000 samples, and `{"id":"n","call":"sample","age":NaN,"error":20}`, which is
  how Python writes a missing age. Four seconds later, send one more sample. A second later, read.
- Right answer: 2,000 sample replies, and then `bad_line`. Those calls were taken, so rule 7 covers
  them, and the client is well within a minute and 32 MiB. It gets just that without the last call.
- What happened: 750 to 771 replies in three runs, then a reset, and no `bad_line`. A client that
  instead went on sending a sample every 10 ms, until a write failed, read 690 and then the end of
  the stream. With 500 samples, nothing was lost.

### For the owner to decide
README.md or NOTES.md names each of these, so they aren't counted as bugs.
- **The curve's end can cut a phase's start short, with no flag.** Take a phase with `samples`
  1062±30, 1031±25 and 987±20. On `[[0,0,10],[1200,1200,10]]` its start is 1011-1188, its duration
  is 0-463 and `off_curve` is empty. On the same line out to 55,000, they're 986-1788 and 0-1191. So
  a laboratory that sends only the nearby part of its curve gets a much surer answer, unwarned.
- **A long sequence that's true can be called impossible.** With 1,000 samples from one year, 2 of
  300 were refused. With 30 or 100, none of 400 was.
- **A phase's sample is never outside the window, whatever probability is asked for.** Three of
  1000±20, at a probability of 1, each get 913-1087 with 1.0. That's just their own 99.99% range.
- **Rounding can leave ends that look exact.** On the curve in README.md's first example, 275±10
  with `round_to` 10 gets 250-297, 303-350 and 650-700. A report would still round those by hand.
- **Anyone who can connect can keep laboratories out.** Here, 188 connections filled the server.
  They kept their places through two minutes of silence, and are allowed an hour.

## 2027-01-08, a second look
The code is unchanged. One bug, a third way to lose replies, which is close to bug 2 above. No date
or flag broke a stated rule.

### What was tried
All of it was on the built server, and chosen to be what the first review left out.
- Flags, in 53,000 random batches against a separate model of README.md's rules, for samples,
  sequences and both kinds of phase. Half had extreme ages and errors. All matched, with no panic.
- Two made-up curves shaped like IntCal, of 55,000 years. Phases of 3 to 1,000 samples were compared
  with a sum over every start and end, and sequences of up to 150 with a model. Ranges and
  agreements matched, but for years that tie to twelve digits, which the server includes.
- Ties, in 139,000 symmetric samples and 900 groups with a sample on a flat stretch. None was split.
- 2,500 batches on a curve that was cut short, and again on the whole of it.
- 150 laboratories at once, 99,999 samples on a long curve sent before any reply was read, and the
  largest sequence among 98,000 waiting ones (147 MB). Every call got its reply.
- An hour of silence, a minute's stall within a line, a curve sent over 70 s and a last line of
  100,001 points with no ending. Slow senders on a full server kept their places.
- SIGINT, and shutdowns with a backlog of samples, with 360,000 sequences, and with unread replies.

### Bugs
**3. In a shutdown, a client that sends one more call loses the replies to its earlier ones.**
- Input: the curve `[[0,0,10],[2000,2000,10]]` and 2,000 calls like
  `{"id":"s0","call":"sample","age":1000,"error":20}`, each with a new id. Don't read yet. A second
  later, send the server SIGTERM. Four seconds after that, send one more sample. A second later, read.
- Right answer: 2,000 sample replies, and then `shutting_down`. NOTES.md says that a connection
  "sends all that it owes" in a shutdown, and is only reset if its replies are still backed up at 30
  seconds. This client reads at five. It gets just that without the last call, and gets all 2,001
  replies without the SIGTERM.
- What happened: 905 to 1,010 replies in three runs, then a reset, and no `shutting_down`. The server
  exited with 0. A client that instead sent five samples a second was reset 2.4 s after the SIGTERM,
  and could read about 1,000 replies and half a line. With 500 or 20,000 samples, nothing was lost.
  The counts vary with the system's socket buffers.
- Unlike bug 2, it needs no bad line, so a routine restart can do it to a client that made no mistake.

### For the owner to decide
Both follow README.md's rules, so they aren't counted as bugs.
- **A short curve can hide a sample's other peaks, with no flag.** On `[[0,0,5],[300,300,5]]`, 200±10
  gets 178-222 with 0.955899, and `off_curve` is empty. On the curve in README.md's first example,
  which goes on from there, those years hold 0.318633. With modest random wiggles it was rare (2 of
  4,744 unflagged samples changed by over a tenth of their years), but one lost a peak of 17%. The
  server can't see past the curve, and README.md doesn't tell laboratories to send all of it.
- **A modest phase of very old samples is too large.** On `[[0,0,10],[55000,55000,10]]`, 11 samples
  of 40000±1200 get ranges, but 12 are `over_limit`. So are 10 of 40000±1300. Errors of that size are
  usual at that age, and the laboratory can only leave samples out.

# Radiocarbon date batches

This is a TCP server that turns a laboratory's radiocarbon measurements into calendar dates. A
measurement is looked up on a *calibration curve*, which gives the radiocarbon age of each calendar
year. The curve wiggles, so one measurement can fit several separate stretches of time. The server
works out each year's probability, and replies with the likeliest ranges of years.

A laboratory connects, sends its curve, and then asks for any of three things:
- A *sample* is one measurement. It's dated at once.
- A *sequence* states the order of some samples in the ground, which can narrow their ranges.
- A *phase* names the samples from one stretch of activity, such as one occupation of a site. The
  reply says when that began and ended, and which samples don't fit.

Sequences and phases are both called *groups*. A group may be sent before its samples, and is
answered once they've all been dated. Connections share nothing, and nothing is saved. There's no
sign-in or TLS.

## Running it
Build the server and start it. It runs until it gets Ctrl-C or SIGTERM.

    stet build
    tmp/main --listen 127.0.0.1:1950

If it can't start, it says why on standard error. It then exits with 2 if `--listen` is missing or
malformed, and with 1 for any other cause, such as a port that's taken.

In another bash, send a curve, a sequence and its two samples, and read the four replies:

```bash
exec 3<>/dev/tcp/127.0.0.1/1950
cat >&3 <<'END'
{"id":"curve","call":"curve","points":[[0,0,5],[300,300,5],[500,100,5],[900,500,5]]}
{"id":"trench","call":"sequence","deepest_first":["hearth","seed"]}
{"id":"hearth","call":"sample","age":200,"error":10}
{"id":"seed","call":"sample","age":260,"error":10}
END
head -n 4 <&3
exec 3>&-
```

Each sample fits three stretches of this curve, and their order rules out one for each. The replies
are wrapped here, but each is one line.

```json
{"reply":"curve","id":"curve","youngest":0,"oldest":900}
{"reply":"sample","id":"hearth","off_curve":[],"ranges":[
  {"youngest":178,"oldest":222,"probability":0.318633},
  {"youngest":378,"oldest":422,"probability":0.318633},
  {"youngest":578,"oldest":622,"probability":0.318633}]}
{"reply":"sample","id":"seed","off_curve":[],"ranges":[
  {"youngest":238,"oldest":282,"probability":0.318670},
  {"youngest":318,"oldest":362,"probability":0.318670},
  {"youngest":638,"oldest":682,"probability":0.318670}]}
{"reply":"sequence","id":"trench","samples":[
  {"id":"hearth","off_curve":[],"ranges":[
    {"youngest":378,"oldest":422,"probability":0.477935},
    {"youngest":578,"oldest":622,"probability":0.477940}],"agreement":100.0},
  {"id":"seed","off_curve":[],"ranges":[
    {"youngest":238,"oldest":282,"probability":0.478023},
    {"youngest":318,"oldest":362,"probability":0.478019}],"agreement":100.0}]}
```

## The protocol

Each call is a JSON object on one line, with an `id` that's a string no other call on the connection
has. Each gets one reply with that id. The reply to a group can come after those of later calls.

| `call` | Its fields |
|-|-|
| `curve` | `points` is two or more of `[calendar year, radiocarbon age, error]`, in any order. Those are the first three columns of an IntCal file. A connection has one curve, which comes before its samples. |
| `sample` | `age` and `error` are in radiocarbon years. `probability` and `round_to` are optional. |
| `sequence` | `deepest_first` has the ids of sample calls, whether or not they've been sent. `probability` and `round_to` are optional. |
| `phase` | Exactly one of `samples`, if their order is unknown, and `deepest_first`. It has the ids of three or more sample calls, as in a sequence. `probability` and `round_to` are optional. |

- Calendar years are in cal BP, so a larger one is older. They're whole numbers, written as `100`
  and not `100.0`. A range includes both ends, and ranges are listed youngest first. An error is one
  standard deviation.
- `probability` is above 0 and at most 1, and is 0.954 by default. It's rounded up to six places.
- `round_to` is 1, 5 or 10, written as a whole number, and is 1 by default. See Rounding, below.
- `off_curve` lists the ends of the curve, `"young"` or `"old"`, beyond which the sample may lie. An
  end is flagged if a range reaches it, or unless the measurement is more than four standard
  deviations short of its age. The ranges then suppose that the sample is on the curve.
- In a sequence, the old end is also flagged if, given just the samples above, that year is at least
  1/3,000 as likely as the sample's likeliest. So is the young end, given just those below.
- A sample can be in several groups. Each is refined by itself.
- Each sample in a group's reply has an `agreement`, which says how well its refined years fit its
  own measurement. It's 100 if the group changed nothing, and may be higher. **Laboratories distrust
  a sample under 60.** The server never refuses one for that.

A refusal looks like this:

    {"reply":"refused","id":"seed","code":"no_curve","message":"send a curve first"}

| `code` | Why |
|-|-|
| `bad_call`, `bad_curve` | A field is missing, unknown or out of range, a year or a name is repeated, a phase has both lists, or a curve or a group is too short or too long. |
| `duplicate_id` | An earlier call has this id. That call stands. |
| `second_curve`, `no_curve` | The connection already has a curve, or a sample came before it had one. |
| `off_curve` | The measurement is more than four standard deviations beyond every year of the curve. |
| `impossible_sequence` | No choice of years from the samples' 99.99% ranges is in the stated order. |
| `bad_member` | The group names a call that was refused, or isn't a sample. It doesn't wait for its other samples. |
| `incomplete_sequence` | The connection is ending, and a sample that the group names never came. |
| `shutting_down` | The server had to stop before it could refine this group. |
| `over_limit` | A phase is too large, a group has too many ranges, or the connection's groups name too many samples. For a line that's too long or a call too many, it has no id and ends the connection. |
| `bad_line`, `idle`, `shutting_down`, `server_full` | These have no id, and end the connection. A bad line is one that isn't a JSON object with a valid id. |

A client may close its sending side when it's done, and read the rest of its replies. It has an hour
to read each one, whether it's sending, reading slowly or silent, and may then be cut off. The same
goes for a refusal that ends the connection. In a shutdown, it has just under 30 seconds. Close the
connection at the end of the stream, since the server waits for that.

### Send your whole curve
The server can't see past the curve that you send, and shares all of the probability among its
years. So **send the whole curve, and not just the part near your samples.**

An empty `off_curve` only says that nothing points past the ends of what you sent. It can't promise
that the ranges would be the same on a longer curve:
- The curve may turn back beyond its end, and fit the sample again. On `[[0,0,5],[300,300,5]]`,
  200±10 gets 178-222 with 0.955899 and no flag. On the curve in the first example, which goes on
  from there, those years hold 0.318633, and there are two more peaks.
- A small phase's start and end have long tails. The three samples below have no flag on a curve
  that ends at 2000, where their start is 991-1545. On the same line out to 55,000, it's 986-1788.

### Phases
**Choose a phase when the samples come from one stretch of activity,** or when you want to know when
it began and ended, even if you know their order. A sequence supposes that its samples could be
anywhere on the curve, so it spreads a short occupation out: for 30 samples from 50 years, its 95.4%
ranges held the true year 54% of the time. Choose a sequence when order is all that links the
samples, as with a few layers that are far apart in time.

With the server running, this dates a phase of three samples whose order is unknown:

```bash
exec 3<>/dev/tcp/127.0.0.1/1950
cat >&3 <<'END'
{"id":"curve","call":"curve","points":[[0,0,10],[2000,2000,10]]}
{"id":"a","call":"sample","age":1062,"error":30}
{"id":"b","call":"sample","age":1031,"error":25}
{"id":"c","call":"sample","age":987,"error":20}
{"id":"hut","call":"phase","samples":["a","b","c"]}
END
head -n 5 <&3 | tail -n 1
exec 3>&-
```

It prints the last of the five replies, which is the phase's:

```json
{"reply":"phase","id":"hut","off_curve":[],
  "start":[{"youngest":991,"oldest":1545,"probability":0.954076}],
  "end":[{"youngest":498,"oldest":1046,"probability":0.954027}],
  "duration":[{"shortest":0,"longest":912,"probability":0.954136}],
  "samples":[
    {"id":"a","ranges":[{"youngest":991,"oldest":1109,"probability":0.954012}],"agreement":95.4},
    {"id":"b","ranges":[{"youngest":981,"oldest":1078,"probability":0.954071}],"agreement":104.6},
    {"id":"c","ranges":[{"youngest":951,"oldest":1039,"probability":0.954230}],"agreement":95.0}]}
```

- `duration` is the start minus the end, shortest first. Samples are listed as they were named.
- A phase's *window* runs from the youngest to the oldest year in any of its samples' own 99.99%
  ranges. Its samples are within that, but its start and end may be anywhere on the curve. With only
  three or four samples those are loosely held, and a longer curve widens their ranges.
- `off_curve` is for the whole phase. An end of the curve is flagged if the window or a range of
  `start` or `end` reaches it, or unless every measurement is more than four standard deviations
  short of it.
- The old end is also flagged if that year is at least 1/100 as likely as the start's likeliest, and
  the young end if it's at least 1/100 as likely as the end's likeliest. The curve has then cut the
  phase short, and its ranges look surer than they are. That's so for any `probability`.

### Rounding
Reports round ranges outward. With `"round_to":10`, 999-1125 becomes 990-1130, and with 5 it becomes
995-1125. Each `youngest` or `shortest` goes down to a multiple, below zero too, and each `oldest`
or `longest` goes up to one. A group uses its own `round_to`, and not its samples'.

**An end isn't always a multiple,** since ranges still never overlap, join or leave the curve:
- If rounding would make two ranges meet, the two ends that face each other aren't rounded. With 10,
  178-222 and 228-272 become 170-222 and 228-280.
- A range stops at the curve's end, and a duration at the curve's span.

Rounding comes last. All that this page says of probabilities, flags, windows, agreements, limits
and refusals goes by the years before rounding. So a rounded range may reach an end of the curve
with no flag, and a phase's sample may end up a few years outside the window.

### Limits
A curve may span 100,000 years. Years, ages and errors are within a million of 0, and a sample's
error is at least 0.001. An id may have 100 bytes. A group may have 1,000 samples and 100,000
ranges, counting a phase's start, end and duration. A phase's number of samples times the square of
the years in its window may be 1,000,000,000, and a larger one is `over_limit` even if it's also
impossible. A connection's groups may name 100,000 samples in all.

A connection ends at a line of over 8 MiB, or after an hour of silence. It may also make only
100,000 calls with different ids, and any call after the last of those ends it. Until then, calls
that repeat an id don't count toward that limit.

### How long it takes
**Times depend on the machine.** These were measured on one with four cores, where the same call
sometimes took nearly twice as long as at other times.

| Call | The curve's span | Time |
|-|-|-|
| A sample | 55,000 years | about half a millisecond |
| A sequence | 55,000 years | about 4 ms for each sample |
| A small phase | 55,000 years | 0.1 to 0.2 s |
| A phase of 1,000 samples, at the limit | 55,000 years | 8 to 16 s |
| A phase of three, at the limit, such as 38010±30, 30000±30 and 20000±30 | 55,000 years | 13 to 23 s |
| The same phase of three | 100,000 years | 19 to 34 s |
| A sequence of 1,000 samples that each fit every year | 100,000 years | 27 to 35 s |

## The method
The curve's ages and errors are interpolated linearly to every year. A year's probability is
proportional to the normal density of the measurement there, with the sample's and the curve's
variances added. Years are taken from the likeliest down, until they hold the requested probability.

In a sequence, every choice of years in which no sample is older than the one below it starts out as
likely as any other. Each sample's probabilities are summed over all those choices, with no random
sampling, so the same calls always get the same answer.

In a phase, every start and end on the curve, with the start no younger, starts out as likely as any
other pair. Within a pair, so does every choice of years for the samples, or with `deepest_first`
every choice that's in order. Each is weighed by its samples' own probabilities, which count as zero
outside the window, and again they're all summed. In any group, samples may share a year.

An agreement is 100 times the sum over years of the sample's own probability times its refined one,
divided by the sum of its own probability squared. It's rounded to one place. There are no outlier
models or reservoir offsets, and the curve's errors are treated as independent between samples.

## What's proved, and what's tested
A rule that's *proved* is stated in the code as a claim, and the compiler has shown that it holds
for every input. One that's *tested* has only been tried on examples. These two commands check it
all, and take several minutes:

    stet prove --thorough
    stet test --thorough --scripts

The proofs begin with a call that has been parsed and is within the connection's limit on calls, and
end with a reply that's ready to be written. They take each year's probability as given. So **the
way that ranges are chosen is proved, but the probabilities and the networking are only tested.**

### Ranges
- It's proved that the ranges in every reply are within the curve, and never overlap or touch. A
  phase's durations are from 0 to the curve's span. Before rounding, its samples are within its
  window.
- It's proved that each list of ranges holds at least the probability that its own call asked for,
  and that its stated probabilities add up to at least that. Rounding the request up to six places
  is only tested, and so is each range's own share.
- It's proved that, before rounding, every year in a range is likelier than every year that's left
  out, and that none is included once the likelier ones suffice. So peaks aren't joined across
  excluded years.
- It's proved that each list is rounded as described above, by its own call's `round_to`. That loses
  no year, joins no two ranges, and changes no probability, flag or agreement. With 1, it changes
  nothing. It's only tested that 1 is the default, and that anything but 1, 5 or 10 is refused.

### Curves and samples
- It's proved that a curve runs from its youngest point to its oldest, and that a connection uses
  the first good one that it sent. Which curves are refused is only tested.
- It's proved that a well-formed sample with a new id gets the ranges of its own measurement,
  without waiting for any other call. It's refused exactly when there's no curve, or it's over four
  standard deviations beyond every year. It's only tested that a sample isn't held up while a group
  is being refined.

### Flags
- For a sample, alone or in a sequence, it's proved that an end of the curve is flagged in exactly
  three cases. A range reaches it before rounding, the measurement is at most four standard
  deviations short of its age, or the sequence was found to push the sample there. The rule of
  1/3,000, which finds that push, is only tested.
- For a phase, it's proved that the window is as described under Phases, and that an end is flagged
  exactly when one of the rules there says so, including the rule of 1/100.

### Groups
- It's proved that a group is dated from just the samples that it names, whichever call came first.
  With `deepest_first`, they go into its sums in the stated order. It's only tested that the sums
  obey that order, so that no sample is older than the one below it.
- It's proved that each sample of a sequence gets its own ranges and agreement, under its own id.
  For a phase, that's only tested.
- It's proved that the order in which a phase names its `samples` changes only the order in which
  they're listed.
- It's proved that a group with `deepest_first` only gets ranges if its order fits its samples'
  99.99% ranges on the curve, and is only called impossible if it doesn't. Which sample the message
  blames is only tested.
- It's proved that a phase never gets ranges if it's too large, or its reply would have too many.
  One that's too large, or has no stated order, is never called impossible. It's only tested that
  every other group with too many ranges is refused, and that the largest phase finishes in time.
- Apart from a shutdown, it's proved that a well-formed group with a new id is only refused if its
  order is impossible, it repeats a name, it names a call that isn't a dated sample, it's over a
  limit, or it still lacks a sample when the server stops waiting. It's only tested which calls are
  well formed, which groups a shutdown refuses, and that the server waits until the connection ends.
- It's proved that a group stops waiting as soon as all of its samples are dated, or a call that it
  names is refused or isn't a sample. It's only tested that complete groups are then refined, in
  order.

### Replies
It's proved that each call is given or owed exactly one reply, which has its id, and that a call
that repeats an id changes nothing. It's only tested that each reply is then delivered, once, even
to a client that reads late or goes on sending, and that a shutdown ends within 30 seconds.

Generated batches on two connections at once are compared with a slow, plain model, reply by reply.
Others are sent with and without `round_to`, and may differ only by the model's rounding. Others
again are interrupted by a shutdown, and have to get a reply to each call that was taken. Generated
clients also send, read and wait at random for up to an hour, before and after their connection
ends, and have to get every reply. That hour is simulated. On real sockets, the scripts wait up to 8
minutes.

### Probabilities
Each year's probability is worked out in floating point, and rounded to about twelve digits of the
likeliest year's. The proofs wouldn't notice a slip in the interpolation, the density, a step of a
sequence's sums, any of a phase's sums or the formula for agreement. Those are tested against known
answers, and against the plain model for sequences of up to 98 samples and phases of up to 16. With
three samples, the server and the model are both tested against a sum over every choice of years.

### Panics
The proofs cover calls that return. They don't rule out a panic, which would reset that connection.
Indexes and arithmetic that the compiler can't prove safe are checked at run time, and so is the
floating point. A test tries the most extreme numbers that a client may send.

## The code
The program is in src/, and starts in `main`. NOTES.md has the rules that it must always keep.
- **The mathematics.** `curve` is the calibration curve, `dating` dates one sample, and `ranges`
  picks the likeliest years. `sequence` and `phase` refine the two kinds of group, `group_rules` has
  what they share, and `order` decides whether an order is possible. A phase's probabilities come
  from `phase_sums` and `bounds`, in the numbers of `wide`. `rounding` widens the ranges for a
  reply.
- **Calls and replies.** `protocol` has the messages, `batch` has one connection's calls and the
  rules for answering them, and `group` makes the reply to a sequence or a phase that's complete.
- **Connections.** Only these modules and `main` ever wait. `talk` runs a connection, `refiner`
  works on its groups in the background, `shutdown` watches for SIGTERM, and `closing` keeps a
  connection open until its client is done.

The files that end in `_spec` define the terms that the claims use, and src/model.tests is the plain
model. Both check the code by saying it again, so never merge them with it.

The tests are in four places:
- A module's own tests are in the .tests file beside it, and they share src/helpers.tests.
- src/scenes/ runs the whole server on a simulated network and clock, with a file for each subject.
  Start with lab.tests, which has the client that they all use.
- The scripts in test/ try the built server at its limits, by way of harness.stet. That folder also
  has calls.stet and curves.stet, which build calls and curves for the other tests too.
- The script in slow/ takes 8 minutes, so it's run by hand, as its first lines say.

# Radiocarbon date batches

A TCP server that converts radiocarbon measurements into calendar ranges. A laboratory connects,
supplies its calibration curve and sends its samples, each of which is answered at once. It can also
state the order of some samples in the ground, even before it has sent them, and gets refined ranges
for that group once they've all been dated.

    stet build
    tmp/main --listen 127.0.0.1:1950

Then, in another bash:

```bash
exec 3<>/dev/tcp/127.0.0.1/1950
cat >&3 <<'END'
{"id":"curve","call":"curve","points":[[0,0,5],[300,300,5],[500,100,5],[900,500,5]]}
{"id":"trench","call":"sequence","deepest_first":["hearth","seed"]}
{"id":"hearth","call":"sample","age":200,"error":10}
{"id":"seed","call":"sample","age":260,"error":10}
END
head -n 4 <&3
```

Each sample fits three stretches of this curve, and their order rules out one for each. The replies
are wrapped here, but each is one line.

```json
{"reply":"curve","id":"curve","youngest":0,"oldest":900}
{"reply":"sample","id":"hearth","off_curve":[],"ranges":[
  {"youngest":178,"oldest":222,"probability":0.318633},
  {"youngest":378,"oldest":422,"probability":0.318633},
  {"youngest":578,"oldest":622,"probability":0.318633}]}
{"reply":"sample","id":"seed","off_curve":[],"ranges":[
  {"youngest":238,"oldest":282,"probability":0.318670},
  {"youngest":318,"oldest":362,"probability":0.318670},
  {"youngest":638,"oldest":682,"probability":0.318670}]}
{"reply":"sequence","id":"trench","samples":[
  {"id":"hearth","off_curve":[],"ranges":[
    {"youngest":378,"oldest":422,"probability":0.477935},
    {"youngest":578,"oldest":622,"probability":0.477940}]},
  {"id":"seed","off_curve":[],"ranges":[
    {"youngest":238,"oldest":282,"probability":0.478023},
    {"youngest":318,"oldest":362,"probability":0.478019}]}]}
```

Connections share nothing, and nothing is saved. There's no sign-in or TLS.

## The protocol

Each call is a JSON object on one line, with an `id` that's a string no other call on the connection
has. Each gets one reply with that id. A sequence's reply can come after those of later calls.

| `call` | Its fields |
|-|-|
| `curve` | `points` is two or more of `[calendar year, radiocarbon age, error]`, in any order. Those are the first three columns of an IntCal file. A connection has one curve, which comes before its samples. |
| `sample` | `age` and `error` are in radiocarbon years. `probability` is optional. |
| `sequence` | `deepest_first` has the ids of sample calls, whether or not they've been sent. `probability` is optional. |

- Calendar years are in cal BP, so a larger one is older. They're whole numbers, written as `100` and
  not `100.0`. A range includes both ends, and ranges are listed youngest first. An error is one
  standard deviation.
- `probability` is above 0 and at most 1, and is 0.954 by default. It's rounded up to six places.
- `off_curve` lists the ends of the curve, `"young"` or `"old"`, beyond which the sample may lie. An
  end is flagged if a range reaches it, or unless the measurement is more than four standard
  deviations short of its age. The ranges then suppose that the sample is on the curve.
- In a sequence, the old end is also flagged if, given just the samples above, that year is at least
  1/3,000 as likely as the sample's likeliest. So is the young end, given just those below.
- A sample can be in several sequences. Each is refined by itself.

A refusal looks like `{"reply":"refused","id":"seed","code":"no_curve","message":"send a curve first"}`.

| `code` | Why |
|-|-|
| `bad_call`, `bad_curve` | A field is missing, unknown or out of range, a year or a name is repeated, or a curve or a sequence is too long. |
| `duplicate_id`, `second_curve`, `no_curve` | As they say. |
| `off_curve` | The measurement is more than four standard deviations beyond every year of the curve. |
| `impossible_sequence` | No choice of years from the samples' 99.99% ranges is in the stated order. |
| `bad_member` | The sequence names a call that was refused, or isn't a sample. |
| `incomplete_sequence` | The connection is ending, and a sample that the sequence names never came. |
| `shutting_down` | The server had to stop before it could refine this sequence. |
| `over_limit` | A sequence has too many ranges, or the connection's sequences name too many samples. For a line that's too long or a call too many, it has no id and ends the connection. |
| `bad_line`, `idle`, `shutting_down`, `server_full` | These have no id, and end the connection. A bad line is one that isn't a JSON object with a valid id. |

A client may close its sending side when it's done, and read the rest of its replies.

### Limits
A curve may span 100,000 years. Years, ages and errors are within a million of 0, and a sample's
error is at least 0.001. An id may have 100 bytes. A sequence may have 1,000 samples and 100,000
ranges, and a connection's sequences may name 100,000 samples in all. A connection ends at a line of
over 8 MiB, at its 100,001st call, or after an hour of silence.

On a curve of 55,000 years, a sample takes about half a millisecond, and a sequence about 4 ms for
each of its samples.

## The method
The curve's ages and errors are interpolated linearly to every year. A year's probability is
proportional to the normal density of the measurement there, with the sample's and the curve's
variances added. Years are taken from the likeliest down, until they hold the requested probability.

In a sequence, every choice of years in which no sample is older than the one below it starts out as
likely as any other. Each sample's probabilities are summed over all those choices, with no random
sampling, so the same calls always get the same answer. There are no phase boundaries, outlier
models or reservoir offsets, and the curve's errors are treated as independent between samples.

## What's proved, and what's tested
The proofs run from a call that has been parsed to a reply that's ready to be written. Two things
around them are only tested.

**Each year's probability** is worked out in floating point, and rounded to about twelve digits of
the likeliest year's. The proofs take those probabilities as given, so they wouldn't notice a slip in
the interpolation, the density or a step of a sequence's sums. Those are tested against known
answers, and against a plain model for sequences of up to 98 samples. The model is itself tested
against a sum over every ordered choice of years.

**The connection** reads and writes JSON, passes groups to a helper thread and sends the replies.
Generated batches on two connections at once are compared with the model, reply by reply. Others are
interrupted by a shutdown, and have to get a reply to each call that was taken.

| Proved | Only tested |
|-|-|
| A curve runs from its youngest point to its oldest. A connection uses the first good one that it sent. | Which curves are refused. |
| The ranges in a reply, for a sample or a sequence, are within the curve and never overlap or touch. | |
| They hold at least the probability that their own call asked for, and their stated probabilities add up to at least that. | Rounding the request up to six places, and each range's own share. |
| Every year in a range is likelier than every year left out, and none is included once the likelier ones suffice. So peaks aren't joined across excluded years. | |
| A well-formed sample with a new id gets the ranges of its own measurement, without waiting for any other call. It's refused just if there's no curve, or it's over four standard deviations beyond every year. | That it isn't held up while a sequence is being refined. |
| An end is flagged, for a sample or a member of a sequence, just if a range reaches it, the measurement is beyond it or within four standard deviations, or the sequence was found to push the sample there. | Finding that push. |
| A sequence is refined from just the samples that it names, in the stated order, whichever call came first. Each gets its own ranges under its own id, and working in blocks doesn't change them. | |
| A sequence only gets ranges if its order fits its samples' 99.99% ranges on the curve, and is only called impossible if it doesn't. | Which sample the message blames. |
| A well-formed sequence with a new id is otherwise only refused if it repeats a name, names a call that isn't a dated sample, is over a limit, or lacks a sample when the waiting ones are given up. | That they're only given up when the connection ends, and that too many ranges are always refused. |
| A sequence stops waiting as soon as all of its samples are dated, or it names a call that arrived and wasn't. | That groups are then refined, in order. |
| Each call within the connection's limit adds exactly one reply, made or owed, and that has its id. A repeated id changes nothing else. | That each reply is delivered, once. |

The proofs cover calls that return. They don't rule out a panic, which would reset that connection:
indexes and arithmetic that the compiler can't prove safe are checked at run time, and so is the
floating point. A test tries the most extreme numbers that a client may send.

## The code
In src/, `curve`, `dating`, `ranges`, `order` and `sequence` are the mathematics. `protocol` has the
messages, `batch` has one connection's calls and the rules for answering them, and `group` is a
sequence that's complete. Only three modules ever wait: `talk` runs a connection, `refiner` works on
its groups in the background, and `shutdown` watches for SIGTERM. `batch_spec` and `sequence_spec`
define the terms that the claims use, and model.tests is the plain model. The scripts in test/ try
the built server at its limits.

# Radiocarbon date batches

A TCP server that converts radiocarbon measurements into calendar ranges. A laboratory connects,
supplies its calibration curve and sends its samples, each of which is answered at once. It can also
state the order of some samples in the ground, even before it has sent them, and gets refined ranges
for that group once they've all been dated.

    stet build
    tmp/main --listen 127.0.0.1:1950

Then, in another bash:

```bash
exec 3<>/dev/tcp/127.0.0.1/1950
cat >&3 <<'END'
{"id":"curve","call":"curve","points":[[0,0,5],[300,300,5],[500,100,5],[900,500,5]]}
{"id":"trench","call":"sequence","deepest_first":["hearth","seed"]}
{"id":"hearth","call":"sample","age":200,"error":10}
{"id":"seed","call":"sample","age":260,"error":10}
END
head -n 4 <&3
```

Each sample fits three stretches of this curve, and their order rules out one for each. The replies
are wrapped here, but each is one line.

```json
{"reply":"curve","id":"curve","youngest":0,"oldest":900}
{"reply":"sample","id":"hearth","off_curve":[],"ranges":[
  {"youngest":178,"oldest":222,"probability":0.318633},
  {"youngest":378,"oldest":422,"probability":0.318633},
  {"youngest":578,"oldest":622,"probability":0.318633}]}
{"reply":"sample","id":"seed","off_curve":[],"ranges":[
  {"youngest":238,"oldest":282,"probability":0.318670},
  {"youngest":318,"oldest":362,"probability":0.318670},
  {"youngest":638,"oldest":682,"probability":0.318670}]}
{"reply":"sequence","id":"trench","samples":[
  {"id":"hearth","off_curve":[],"ranges":[
    {"youngest":378,"oldest":422,"probability":0.477935},
    {"youngest":578,"oldest":622,"probability":0.477940}]},
  {"id":"seed","off_curve":[],"ranges":[
    {"youngest":238,"oldest":282,"probability":0.478023},
    {"youngest":318,"oldest":362,"probability":0.478019}]}]}
```

Connections share nothing, and nothing is saved. There's no sign-in or TLS.

## The protocol

Each call is a JSON object on one line, with an `id` that's a string no other call on the connection
has. Each gets one reply with that id. A sequence's reply can come after those of later calls.

| `call` | Its fields |
|-|-|
| `curve` | `points` is two or more of `[calendar year, radiocarbon age, error]`, in any order. Those are the first three columns of an IntCal file. A connection has one curve, which comes before its samples. |
| `sample` | `age` and `error` are in radiocarbon years. `probability` is optional. |
| `sequence` | `deepest_first` has the ids of sample calls, whether or not they've been sent. `probability` is optional. |

- Calendar years are whole numbers in cal BP, so a larger one is older. A range includes both ends,
  and ranges are listed youngest first. An error is one standard deviation.
- `probability` is above 0 and at most 1, and is 0.954 by default. It's rounded up to six places.
- `off_curve` lists the ends of the curve, `"young"` or `"old"`, beyond which the sample may lie. An
  end is flagged if a range reaches it, or unless the measurement is more than four standard
  deviations short of its age. The ranges then suppose that the sample is on the curve.
- A sample can be in several sequences. Each is refined by itself.

A refusal looks like `{"reply":"refused","id":"seed","code":"no_curve","message":"send a curve first"}`.

| `code` | Why |
|-|-|
| `bad_call`, `bad_curve` | A field is missing, unknown or out of range, or a year or a name is repeated. |
| `duplicate_id`, `second_curve`, `no_curve` | As they say. |
| `off_curve` | The measurement is more than four standard deviations beyond every year of the curve. |
| `impossible_sequence` | No choice of years from the samples' 99.99% ranges is in the stated order. |
| `bad_member` | The sequence names a call that was refused, or isn't a sample. |
| `incomplete_sequence` | The connection is ending, and a sample that the sequence names never came. |
| `over_limit` | See the limits below. |
| `bad_line`, `idle`, `shutting_down`, `server_full` | These have no id, and end the connection. A bad line is one that isn't a JSON object with an id. |

A client may close its sending side when it's done, and read the rest of its replies.

### Limits
A curve may span 100,000 years. Years, ages and errors are within a million of 0, and a sample's
error is at least 0.001. An id may have 100 bytes. A sequence may have 1,000 samples and 100,000
ranges, and a connection's sequences may name 100,000 samples in all. A connection ends at a line of
over 8 MiB, at its 100,001st call, or after an hour of silence.

On a curve of 55,000 years, a sample takes about half a millisecond, and a sequence about 4 ms for
each of its samples.

## The method
The curve's ages and errors are interpolated linearly to every year. A year's probability is
proportional to the normal density of the measurement there, with the sample's and the curve's
variances added. Years are taken from the likeliest down, until they hold the requested probability.

In a sequence, every choice of years in which no sample is older than the one below it starts out as
likely as any other. Each sample's probabilities are summed over all those choices, with no random
sampling, so the same calls always get the same answer. There are no phase boundaries, outlier
models or reservoir offsets, and the curve's errors are treated as independent between samples.

## What's proved, and what's tested
Each year's probability is worked out in floating point, and rounded to about twelve digits of the
likeliest year's. That part is only tested: against known answers, and for sequences against a sum
over every ordered choice of years. The proofs take those probabilities as given.

| Proved | Only tested |
|-|-|
| Ranges never overlap or touch. A single sample's are within the curve. | That a sequence's are within the curve. |
| Ranges hold at least the requested probability, and their stated probabilities add up to at least that. | Reading and rounding the request, and each range's own share. |
| Every year in a range is likelier than every year left out, and none is included once the likelier ones suffice. So peaks aren't joined across excluded years. | |
| The rule for flags marks each end of the curve that a range reaches. | That replies carry those flags, and the rules about four standard deviations. |
| The check on a sequence's order passes exactly when some choice of years from the ranges that it's given is in order. | That it's given the 99.99% ranges, and that failing it leads to a refusal. |
| A group counts as complete exactly when all its samples are dated, and has those samples in the stated order. | That it's looked at again as each sample arrives. |
| Each call within the connection's limit adds exactly one to the number of replies that are made or owed. | That each has the right id and is delivered, and that samples don't wait for a sequence. |

Indexes and arithmetic that the compiler can't prove safe are checked at run time.

## The code
In src/, `curve`, `dating`, `ranges`, `order` and `sequence` are the mathematics. `protocol` has the
messages, `batch` has one connection's calls and the rules for answering them, and `group` is a
sequence that's complete. Only `talk`, which runs a connection, and `refiner`, which works on its
groups in the background, ever wait. test/run.stet tries the built server at its limits.

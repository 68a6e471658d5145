import ./curve { Age, SampleError }
import ./protocol { CurveRequest, Names, PhaseNames }
import /test/curves { straight }

fn with_curve() -> Batch {
  var batch = Batch()
  request = CurveRequest { points: straight(0, 100) }
  _ = batch.receive(Call { id: "curve", content: :valid(:curve(request)) })
  batch
}

fn sample(id: Id, age: Age) -> Call {
  Call { id, content: :valid(:sample(SampleRequest { age, error: 2.0 })) }
}

fn sequence(id: Id, deepest_first: Names) -> Call {
  Call { id, content: :valid(:sequence(SequenceRequest { deepest_first })) }
}

fn phase(id: Id, samples: PhaseNames) -> Call {
  Call { id, content: :valid(:phase(PhaseRequest { samples })) }
}

fn summary(reply: Reply) -> Text {
  kind = match reply.answer {
    :curve(_) => "curve"
    :sample(_) => "sample"
    :sequence(_) => "sequence"
    :phase(_) => "phase"
    :refused(refusal) => refusal.code.name
  }

  "{reply.id else "-"} {kind}"
}

// Receives the call and refines every group that's ready.
fn Batch.play(edit self, call: Call) -> List<Text> {
  var replies = @receive(call)
  while @next_group() is some(complete) { replies.push(complete.refine()) }
  replies.map(summary)
}

test "a sequence's reply is the same wherever it comes among its samples" {
  var calls: List<Call> = [sample("a", 51.0), sample("b", 50.0), sample("c", 52.0)]
  var usual = with_curve()
  for call in calls + [sequence("s", ["a", "b", "c"])] { _ = usual.receive(call) }

  calls.swap(0, each(0..3))
  calls.insert(each(0..4), sequence("s", ["a", "b", "c"]))
  var shuffled = with_curve()
  for call in calls {
    expect shuffled.next_group() is none
    _ = shuffled.receive(call)
  }

  expect shuffled.ready[0].refine() == usual.ready[0].refine()
}

test "one sample can complete several sequences" {
  var batch = with_curve()
  expect batch.play(sequence("s", ["a", "b"])) == []
  expect batch.play(sequence("t", ["b", "a"])) == []
  expect batch.play(sample("a", 70.0)) == ["a sample"]
  expect batch.play(sample("b", 30.0)) == ["b sample", "s sequence", "t impossible_sequence"]
}

test "a refused sample spoils its sequence at once, and only once" {
  var batch = with_curve()
  expect batch.play(sequence("s", ["a", "b"])) == []
  refused = each(sample("b", 900.0), Call { id: "b", content: :malformed("no age") })
  expect batch.play(refused)[1..] == ["s bad_member"]
  expect batch.play(sample("a", 70.0)) == ["a sample"]
  expect batch.play(sequence("t", ["a", "b"])) == ["t bad_member"]
}

test "a sequence can't name itself, another sequence, the curve or one sample twice" {
  var batch = with_curve()
  expect batch.play(sequence("s", [each("s", "curve")])) == ["s bad_member"]
  expect batch.play(sequence("t", ["u"])) == []
  expect batch.play(sequence("u", ["t"])) == ["u bad_member", "t bad_member"]
  expect batch.play(sequence("v", ["a", "a"])) == ["v bad_call"]
}

test "a repeated id doesn't replace the first call" {
  var batch = with_curve()
  _ = batch.play(sample("a", 70.0))
  expect batch.play(sequence("s", ["a", "b"])) == []
  expect batch.play(sample("a", 10.0)) == ["a duplicate_id"]
  expect batch.play(sequence("s", ["b", "a"])) == ["s duplicate_id"]
  expect batch.play(sample("b", 50.0)) == ["b sample", "s sequence"]
}

test "sequences may name only so many samples" {
  var batch = Batch { ..with_curve(), name_count: max_names - 2 }
  expect batch.play(sequence("s", ["a", "b", "c"])) == ["s over_limit"]
  expect batch.play(sequence("t", ["a", "b"])) == []
  expect batch.play(sequence("u", ["a"])) == ["u over_limit"]
}

test "phases and sequences share the limit on names" {
  var batch = Batch { ..with_curve(), name_count: max_names - 5 }
  expect batch.play(sequence("s", ["a", "b"])) == []
  expect batch.play(phase("p", ["a", "b", "c", "d"])) == ["p over_limit"]
  expect batch.play(phase("q", ["a", "b", "a"])) == ["q bad_call"]
  expect batch.play(phase("r", ["a", "b", "c"])) == []
  expect batch.play(sequence("t", ["a"])) == ["t over_limit"]
}

test "phases and sequences take their turns together" {
  var batch = with_curve()
  for call in [
    phase("p", ["a", "b", "c"]),
    sequence("s", ["a", "c"]),
    phase("q", ["c", "b", "a"]),
    sample("a", 52.0),
    sample("b", 51.0),
  ] {
    _ = batch.receive(call)
  }

  expect batch.play(sample("c", 50.0)) == ["c sample", "p phase", "s sequence", "q phase"]
  expect batch.play(phase("r", ["a", "b", each("p", "r", "s")])) == ["r bad_member"]
  expect batch.play(sequence("t", ["p"])) == ["t bad_member"]
}

type Name = a | b | c | d | e | f
type DrawnAge = Int where 0 <= it <= 120
type Step = measure(Name, DrawnAge) | link(Name, below: Name, above: Name) | garble(Name)

test "every call gets exactly one reply" (steps: [Step]) {
  calls = steps.map(step => match step {
    :measure(id, age) => sample(id.name, F64(age))
    :link(id, below, above) => sequence(id.name, [below.name, above.name])
    :garble(id) => Call { id: id.name, content: :malformed("garbled") }
  })

  var batch = with_curve(), replies = List<Text>()
  for call in calls { replies += batch.play(call) }
  replies += batch.refuse_waiting().map(summary)

  for id in Name.all {
    expect replies.count(reply => reply.starts_with(id.name))
      == calls.count(call => call.id == id.name)
  }
}

test "a bad curve says what's wrong, and leaves room for a good one" {
  var batch = Batch()
  repeated = CurveRequest { points: [(5, 1.0, 1.0), (5, 2.0, 1.0)] }
  expect batch.receive(Call { id: "a", content: :valid(:curve(repeated)) })
    == [protocol.refuse("a", :bad_curve, "the year 5 has more than one point")]

  long = CurveRequest { points: [(0, 1.0, 1.0), (100_001, 2.0, 1.0)] }
  expect batch.receive(Call { id: "b", content: :valid(:curve(long)) })
    == [protocol.refuse("b", :bad_curve, "a curve may span 100000 years")]

  good = CurveRequest { points: [(5, 1.0, 1.0), (6, 2.0, 1.0)] }
  expect batch.play(Call { id: "c", content: :valid(:curve(good)) }) == ["c curve"]
}

const extreme_ages: List<Age> = [-1e6, -333_333.3, 0.0, 0.002, 400_000.0, 1e6]
const extreme_errors: List<SampleError> = [0.001, 1.0, 1e6]

// Positions in those two lists.
type AgeAt = Int where 0 <= it < 6
type ErrorAt = Int where 0 <= it < 3

// The claims only cover calls that return, and can't rule out a panic in the floating point.
test "the most extreme numbers that a client may send are answered" (
  readings: [(AgeAt, ErrorAt?); 4],
  samples: [(AgeAt, ErrorAt); 3],
) {
  points = List<Point>.filled_by(readings.size, at => {
    (age, error) = readings[at]
    (1_000_000 - at * at, extreme_ages[age], if error is some(e) { extreme_errors[e] } else { 0.0 })
  })

  var batch = Batch()
  _ = batch.receive(Call { id: "curve", content: :valid(:curve(CurveRequest { points })) })

  var dated = List<Id>()
  for at, (age, error) in samples {
    id: Id = "{at}"
    request = SampleRequest { age: extreme_ages[age], error: extreme_errors[error] }
    :sample(alone) =
      batch.receive(Call { id, content: :valid(:sample(request)) })[0].answer else continue

    expect batch.receive(sequence("only {id}", [id])) == []
    only = batch.next_group() else panic("its sample is dated")
    expect only.refine().answer is :sequence(dates) and dates.samples[0].ranges == alone.ranges
    dated.push(id)
  }

  if dated.is_empty() { return }
  replies = batch.play(sequence("all", dated))
  expect replies == ["all sequence"] or replies == ["all impossible_sequence"]

  if dated.size < 3 { return }
  expect batch.play(phase("p", dated)) == ["p phase"]
  ordered = Call { id: "q", content: :valid(:phase(PhaseRequest { deepest_first: dated })) }
  expect batch.play(ordered)
    == [if replies == ["all sequence"] { "q phase" } else { "q impossible_sequence" }]
}

// A connection's curve, ids and limits, which no other connection shares.
import tasks
import server/scenarios
import ./lab { Lab, usual_curve, with_server }
import ./replies { Heard, curve_reply, id_of, numbered_reply, refusal }
import /test/calls { curve_call, phase_call, sample_call, sequence_call }
import /test/curves { straight }

test "each connection takes one curve" with scenarios {
  with_server(() => {
    var lab = Lab()
    expect lab.ask(["", usual_curve + "\r"]) == [curve_reply]
    expect lab.ask([curve_call(straight(0, 2000), id: "d")])
      == [refusal("d", "second_curve", "this connection already has a curve")]

    var other = Lab()
    expect other.ask([usual_curve]) == [curve_reply]
  })
}

test "a refused call leaves the connection open" with scenarios {
  with_server(() => {
    var lab = Lab()
    expect lab.ask([`{"id":"a","call":"curve","points":[]}`])
      == [refusal("a", "bad_curve", "a curve needs at least two points")]
    expect lab.ask([`{"id":"b","call":"curve"}`])
      == [refusal("b", "bad_call", `\"points\": is needed`)]
    expect lab.ask([usual_curve, usual_curve])
      == [curve_reply, refusal("curve", "duplicate_id", "an earlier call has this id")]
  })
}

test "a refused call uses up its id" with scenarios {
  with_server(() => {
    var lab = Lab()
    expect lab.ask([
      sample_call("a", 1000, 20),
      curve_call(straight(0, 2000, error: 10)),
      sample_call("a", 1000, 20),
      sample_call("s0", 1000, 20),
      sequence_call("t", ["s0", "a"]),
    ])
      == [
        refusal("a", "no_curve", "send a curve first"),
        curve_reply,
        refusal("a", "duplicate_id", "an earlier call has this id"),
        numbered_reply(0),
        refusal("t", "bad_member", "a was refused, or isn't a sample"),
      ]
  })
}

test "an id may have 100 bytes, and a sequence 1 to 1,000 names" with scenarios {
  longest = "é".repeat(50)
  with_server(() => {
    var lab = Lab()
    _ = lab.ask([curve_call(straight(0, 2000, error: 10))])
    dated = Heard(lab.ask([sample_call(longest, 1000, 20)])[0])
    expect dated.reply == "sample" and dated.id == longest

    refused = lab.ask([
      sequence_call("s", [longest + "x"]),
      sequence_call("t", []),
      sequence_call("u", List.filled_by(1001, at => "{at}")),
    ])
    expect refused.map(line => Heard(line).code) == ["bad_call", "bad_call", "bad_call"]

    last = lab.ask([sample_call(longest + "x", 1000, 20)])
    expect Heard(last[0]).code == "bad_line" and last[1..] == ["closed"]
  })
}

test "a sequence and a phase are each told of the limit on names in their own words"
    with scenarios {
  names = List.filled_by(1000, at => "{at}")
  with_server(() => {
    var lab = Lab()
    expect lab.ask(List.filled_by(100, at => phase_call("p{at}", "samples", names))) == []
    expect lab.ask([sequence_call("s", ["a"]), phase_call("p", "samples", ["a", "b", "c"])]) == [
      refusal("s", "over_limit", "sequences may name 100000 samples in all"),
      refusal("p", "over_limit", "phases and sequences may name 100000 samples in all"),
    ]
  })
}

test "calls that repeat an id don't count toward the limit on calls" with scenarios {
  set_time_limit(120s)
  repeated = curve_call(straight(0, 2000, error: 10))
  duplicate = refusal("curve", "duplicate_id", "an earlier call has this id")
  with_server(() => {
    var lab = Lab()
    replies = lab.ask(List.filled(100_501, repeated) + [sample_call("s0", 1000, 20)])
    expect replies.size == 100_502
    expect replies[0] == curve_reply and replies.last() == numbered_reply(0)
    expect replies[1..=100_500].all(reply => reply == duplicate)
  })
}

test "laboratories that use the same ids at once each get their own replies, once" with scenarios {
  with_server(() => {
    batches = simulate(only: [], () => tasks.map_index(3, number => {
      var lab = Lab()
      replies = lab.ask([
        usual_curve,
        sequence_call("s", ["a", "b"]),
        sequence_call("t", ["a"]),
        sample_call("b", 300, 50),
        sample_call("a", 1000 + number, 50),
        sample_call("d", 500, 50),
      ])
      (replies + lab.read()).sorted_by(id_of)
    }))

    for number, replies in batches {
      expect replies.map(id_of) == ["a", "b", "curve", "d", "s", "t"]
      expect replies.filter(reply => reply.contains(`"youngest":` + "{900 + number},")).map(id_of)
        == ["a", "s", "t"]
    }
  })
}

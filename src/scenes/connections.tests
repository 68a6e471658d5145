// A connection's curve and ids, which no other connection shares.
import tasks
import server/scenarios
import ./lab { Lab, usual_curve, with_server }
import ./replies { curve_reply, id_of, refusal }
import /test/calls { curve_call, sample_call, sequence_call }
import /test/curves { straight }

test "each connection takes one curve" with scenarios {
  with_server(() => {
    var lab = Lab()
    expect lab.ask(["", usual_curve + "\r"]) == [curve_reply]
    expect lab.ask([curve_call(straight(0, 2000), id: "d")])
      == [refusal("d", "second_curve", "this connection already has a curve")]

    var other = Lab()
    expect other.ask([usual_curve]) == [curve_reply]
  })
}

test "a refused call leaves the connection open" with scenarios {
  with_server(() => {
    var lab = Lab()
    expect lab.ask([`{"id":"a","call":"curve","points":[]}`])
      == [refusal("a", "bad_curve", "a curve needs at least two points")]
    expect lab.ask([`{"id":"b","call":"curve"}`])
      == [refusal("b", "bad_call", `\"points\": is needed`)]
    expect lab.ask([usual_curve, usual_curve])
      == [curve_reply, refusal("curve", "duplicate_id", "an earlier call has this id")]
  })
}

test "laboratories that use the same ids at once each get their own replies, once" with scenarios {
  with_server(() => {
    batches = simulate(only: [], () => tasks.map_index(3, number => {
      var lab = Lab()
      replies = lab.ask([
        usual_curve,
        sequence_call("s", ["a", "b"]),
        sequence_call("t", ["a"]),
        sample_call("b", 300, 50),
        sample_call("a", 1000 + number, 50),
        sample_call("d", 500, 50),
      ])
      (replies + lab.read()).sorted_by(id_of)
    }))

    for number, replies in batches {
      expect replies.map(id_of) == ["a", "b", "curve", "d", "s", "t"]
      expect replies.filter(reply => reply.contains(`"youngest":` + "{900 + number},")).map(id_of)
        == ["a", "s", "t"]
    }
  })
}

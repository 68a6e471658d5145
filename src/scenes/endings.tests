// What ends a connection, apart from a shutdown, and what its client is told.
import server/listener
import server/scenarios { becomes_true, wait }
import ../talk
import ./lab { Lab, usual_curve, with_server }
import ./replies { curve_reply, refusal }
import /test/calls { nan_line, sample_call, sequence_call }

test "a line with no id closes the connection" with scenarios {
  line = each("hello", "[]", `{"call":"curve"}`, `{"id":7}`, `{"id":""}`)
  with_server(() => {
    var lab = Lab()
    replies = lab.ask([line, usual_curve])
    expect replies[0].starts_with(`{"reply":"refused","code":"bad_line"`)
    expect replies[1..] == ["closed"]
  })
}

test "the calls before a bad line are still answered" with scenarios {
  with_server(() => {
    var lab = Lab()
    replies = lab.ask([usual_curve, sample_call("a", 500, 50), sequence_call("s", ["a"]), "oops"])
    expect replies[2].starts_with(`{"reply":"sequence","id":"s"`)
    expect replies[3].contains("bad_line")
    expect replies[4..] == ["closed"]
  })
}

const idle_reply =
  `{"reply":"refused","code":"idle","message":"the connection was silent for too long"}`

test "a sequence waits through an hour of silence, and is then refused" with scenarios {
  with_server(() => {
    var lab = Lab()
    _ = lab.ask([usual_curve, sequence_call("s", ["a"])])
    wait(59m)
    expect lab.read() == []
    wait(2m)
    expect lab.read()
      == [refusal("s", "incomplete_sequence", "never received a"), idle_reply, "closed"]
  })
}

test "every waiting sequence is refused when a client falls silent" with scenarios {
  with_server(() => {
    var lab = Lab()
    _ = lab.ask([usual_curve, sequence_call("s", ["a"]), sequence_call("t", ["a"])])
    lab.send_text(each("", `{"id":"a",`))
    wait(61m)
    replies = lab.read()
    expect replies[..2]
      == ["s", "t"].map(id => refusal(id, "incomplete_sequence", "never received a"))
    expect replies[2].contains(`"code":"idle"`) and replies[3..] == ["closed"]
  })
}

test "a client that stalls partway through a line is dropped after a minute" with scenarios {
  with_server(() => {
    var lab = Lab()
    _ = lab.ask([usual_curve, sequence_call("s", ["a"])])
    lab.send_text(`{"id":"a",`)
    wait(56s)
    expect lab.read() == []
    wait(10s)
    expect lab.read()
      == [refusal("s", "incomplete_sequence", "never received a"), idle_reply, "closed"]
  })
}

const full_reply = `{"reply":"refused","code":"server_full","message":"try again later"}`

fn serve_one_at_a_time() -> u8 {
  _ = listener.serve(
    "127.0.0.1",
    scenarios.port,
    listener.Options { ..talk.options, max_connections: 1 },
    _ => {},
    connection => talk.handle_connection(edit connection),
    talk.send_goodbye,
  )
  0
}

test "a full server takes a refused client's place, once its replies are delivered" with scenarios {
  scenarios.run(serve_one_at_a_time, () => {
    wait(1s)
    var lab = Lab.with_samples(1000)
    lab.send([nan_line])
    wait(10m)
    var early = Lab()
    expect early.ask([usual_curve]) == [full_reply, "closed"]

    // It reads everything, but doesn't close.
    expect lab.read_to_end(1000) == ["bad_line"]
    wait(15s)
    var late = Lab()
    expect late.ask([usual_curve]) == [curve_reply]
    lab.close()
  })
}

test "a full server ends a client that's slow partway through a line, with no reply that it owes"
    with scenarios {
  scenarios.run(serve_one_at_a_time, () => {
    wait(1s)
    var lab = Lab()
    expect lab.ask([usual_curve, sequence_call("s", ["a"])]) == [curve_reply]
    lab.send_text(`{"id":`)

    // It sends a byte now and then, until a newcomer gets its place.
    expect becomes_true(3m, () => {
      wait(10s)
      var newcomer = Lab()
      if newcomer.ask([usual_curve]) == [curve_reply] { return true }
      lab.send_text(" ")
      false
    })

    expect lab.read() == [full_reply, "closed"]
  })
}

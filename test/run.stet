// Tries the built server on what a simulation can't show: work that takes time, a client that
// closes only its sending side, and the largest sizes.
//
// It's run with the program's path in PROGRAM and a free port in PORT.
import exec
import json
import net
import settings
import streams
import tasks

type Client { socket: net.Conn, lines: streams.LineReader }

fn Client.new(port: net.Port) -> Client {
  Client { socket: net.connect("127.0.0.1", port), lines: streams.LineReader.new(1 << 24) }
}

fn Client.send(self, calls: [Text]) { @socket.add((calls.join("\n") + "\n").bytes) }

// Returns the next reply's id, and its kind or its refusal's code.
fn Client.next(edit self) -> Text {
  if not @socket.next_line(edit @lines) { return "closed" }
  reply = json.parse(@lines.line())
  kind = reply.at("code").opt_text() else reply.at("reply").text()
  "{reply.at("id").opt_text() else "-"} {kind}"
}

fn Client.must_receive(edit self, expected: [Text]) {
  for wanted in expected {
    received = @next()
    if received != wanted { panic("expected {wanted}, but received {received}") }
  }
}

// A wiggly curve with a point for every year.
fn curve_call(span: Size) -> Text {
  points = List.filled_by(span + 1, year => (year, F64(year) + 60 * (F64(year) / 40).sin(), 15))
  `{"id":"c","call":"curve","points":` + json.encode(points) + `}`
}

fn sample_call(id: Str, age: Int) -> Text {
  `{"id":"` + id + `","call":"sample","error":30,"age":` + "{age}" + `}`
}

fn sequence_call(id: Str, names: List<Text>) -> Text {
  `{"id":"` + id + `","call":"sequence","deepest_first":` + json.encode(names) + `}`
}

fn check_half_close(port: net.Port) {
  var client = Client(port)
  client.send([curve_call(2000), sequence_call("s", ["a"]), sequence_call("t", ["lost"])])
  client.socket.add(sample_call("a", 1000).bytes)  // This has no line ending.
  Net.shutdown(client.socket)

  client.must_receive(["c curve", "a sample"])
  sequences: List<Text> = [client.next(), client.next()]
  if sequences.sorted() != ["s sequence", "t incomplete_sequence"] { panic("received {sequences}") }
  client.must_receive(["closed"])
}

// The client sends every call before it reads any reply.
fn check_most_calls(port: net.Port) {
  ids = List.filled_by(99_999, at => at.zero_pad(100))
  var client = Client(port)
  client.send([curve_call(200)])
  client.send(ids.map(id => sample_call(id, 100)) + [sample_call("one too many", 100)])
  client.must_receive(["c curve"])
  client.must_receive(ids.map(id => "{id} sample") + ["- over_limit", "closed"])
}

fn check_longest_line(port: net.Port) {
  var client = Client(port)
  client.send([curve_call(200).pad_end(8 << 20), sample_call("a", 100).pad_end((8 << 20) + 1)])
  client.must_receive(["c curve", "- over_limit", "closed"])
}

// Returns a client whose sequence "s" is still being refined, on the longest curve allowed.
fn start_sequence(port: net.Port, sample_count: Size) -> Client {
  ids = List.filled_by(sample_count, at => "layer-{at}")
  var client = Client(port)
  client.send([curve_call(100_000), sequence_call("s", ids)])
  client.send(List.filled_by(sample_count, at => sample_call(ids[at], 95_000 - 90 * at)))
  client.must_receive(["c curve"])
  client.must_receive(ids.map(id => "{id} sample"))
  client
}

// Returns a client whose samples, and then a sequence "s", have arrived and are being answered.
fn start_batch(port: net.Port, ids: [Text]) -> Client {
  var client = Client(port)
  client.send([curve_call(100_000)])
  client.must_receive(["c curve"])
  client.send((["first"] + ids).map(id => sample_call(id, 5000)) + [sequence_call("s", ["first"])])
  client.must_receive(["first sample"])
  client
}

fn check_sample_overtakes_largest_sequence(port: net.Port) {
  var client = start_sequence(port, 1000)
  client.send([sample_call("late", 5000)])
  client.must_receive(["late sample", "s sequence"])
}

fn main() {
  program = Env.get("PROGRAM") else panic("PROGRAM isn't set")
  port = settings.port("PORT") else panic("PORT isn't set")
  command = exec.any_program(program, ["--listen", "127.0.0.1:{port}"])
  :started(server) = exec.start(command, exec.Start { output: :pipe, error: :inherit })
    else panic("the server didn't start")
  if Exec.stream(server, :output)?.next() is none { panic("the server didn't start") }

  check_half_close(port)
  check_most_calls(port)
  check_longest_line(port)
  check_sample_overtakes_largest_sequence(port)

  // A shutdown lets a sequence finish, and a batch that has arrived.
  var refining = start_sequence(port, 100)
  ids = List.filled_by(300, at => "sample-{at}")
  var dating = start_batch(port, ids)
  (_, stopped) = tasks.all(
    () => {
      dating.must_receive(ids.map(id => "{id} sample"))
      dating.must_receive(["s sequence", "- shutting_down", "closed"])
      refining.must_receive(["s sequence", "- shutting_down", "closed"])
    },
    () => exec.stop(server, :term, 40s),
  )
  if stopped is not :exited(0) { panic("the server didn't stop cleanly") }
}

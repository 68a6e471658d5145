// Tries the built server on what a simulation can't show: work that takes time, a client that
// closes only its sending side, and the largest sizes.
import exec
import net
import tasks
import ./calls {
  curve_call, phase_call, sample_call, sequence_call, with_probability, with_round_to,
}
import ./curves { straight, wiggly, zigzag }
import ./harness { Client }

fn check_half_close(port: net.Port) {
  var client = Client(port)
  client.send([curve_call(wiggly(2000)), sequence_call("s", ["a"]), sequence_call("t", ["lost"])])
  client.socket.add(sample_call("a", 1000, 30).bytes)  // This has no line ending.
  Net.shutdown(client.socket)

  client.must_receive(["curve curve", "a sample"])
  sequences: List<Text> = [client.next(), client.next()]
  if sequences.sorted() != ["s sequence", "t incomplete_sequence"] { panic("received {sequences}") }
  client.must_receive(["closed"])
}

fn check_half_close_with_phase(port: net.Port) {
  var client = Client(port)
  client.send([curve_call(wiggly(2000)), sample_call("a", 1062, 30), sample_call("b", 1031, 30)])
  client.send([phase_call("p", "samples", ["a", "b", "lost"])])
  client.must_receive(["curve curve", "a sample", "b sample"])
  Net.shutdown(client.socket)
  client.must_receive(["p incomplete_sequence", "closed"])
}

// The client sends every call before it reads any reply.
fn check_most_calls(port: net.Port) {
  ids = List.filled_by(99_999, at => at.zero_pad(100))
  var client = Client(port)
  client.send([curve_call(wiggly(200))])
  client.send(ids.map(id => sample_call(id, 100, 30)) + [sample_call("one too many", 100, 30)])
  client.must_receive(["curve curve"])
  client.must_receive(ids.map(id => "{id} sample") + ["- over_limit", "closed"])
}

fn check_longest_line(port: net.Port) {
  var client = Client(port)
  client.send([
    curve_call(wiggly(200)).pad_end(8 << 20),
    sample_call("a", 100, 30).pad_end((8 << 20) + 1),
  ])
  client.must_receive(["curve curve", "- over_limit", "closed"])
}

// Each sample fits every other year, so the sequence has 100,000 ranges and no room between them.
fn check_rounding_most_ranges(port: net.Port) {
  calls: List<Text> = [
    sample_call("a", 0, 30),
    sample_call("b", 0, 30),
    sequence_call("s", ["a", "b"]),
  ]
  var client = Client(port)
  client.send([curve_call(zigzag(100_000))])
  client.send(calls.map(call => with_round_to(with_probability(call, "1"), "10")))
  client.must_receive(["curve curve", "a sample", "b sample", "s sequence"])
}

// Returns a client whose sequence "s" is still being refined, on the longest curve allowed.
fn start_sequence(port: net.Port, sample_count: Size) -> Client {
  ids = List.filled_by(sample_count, at => "layer-{at}")
  var client = Client(port)
  client.send([curve_call(wiggly(100_000)), sequence_call("s", ids)])
  client.send(List.filled_by(sample_count, at => sample_call(ids[at], 95_000 - 90 * at, 30)))
  client.must_receive(["curve curve"])
  client.must_receive(ids.map(id => "{id} sample"))
  client
}

// Returns a client whose samples, and then a sequence "s", have arrived and are being answered.
fn start_batch(port: net.Port, ids: [Text]) -> Client {
  var client = Client(port)
  client.send([curve_call(wiggly(100_000))])
  client.must_receive(["curve curve"])
  client.send(
    (["first"] + ids).map(id => sample_call(id, 5000, 30)) + [sequence_call("s", ["first"])]
  )
  client.must_receive(["first sample"])
  client
}

fn check_sample_overtakes_largest_sequence(port: net.Port) {
  var client = start_sequence(port, 1000)
  client.send([sample_call("late", 5000, 30)])
  client.must_receive(["late sample", "s sequence"])
}

// Checks that the window is the largest allowed, by trying one that's a year longer too. On this
// curve, a sample with an error of 10 has 39 years each way in its 99.99% range.
fn check_sample_overtakes_largest_phase(port: net.Port, field: Str, count: Size, window: Size) {
  ids = List.filled_by(count, at => "layer-{at}")
  spread = window - 79
  var client = Client(port)
  client.send([curve_call(straight(0, 55_000))])
  client.send([sample_call("older", 30_001, 10), phase_call("p", field, ids)])
  client.send(
    List.filled_by(count, at => sample_call(ids[at], 30_000 - spread * at / (count - 1), 10))
  )
  client.must_receive(["curve curve", "older sample"] + ids.map(id => "{id} sample"))

  began = Clock.monotonic()
  client.send([phase_call("q", field, ["older"] + ids[1..]), sample_call("late", 5000, 30)])
  client.must_receive(["late sample", "p phase", "q over_limit"])
  if Clock.monotonic() - began > 1m { panic("a phase of {count} samples took over a minute") }
}

fn main() {
  (server, port) = harness.start_server()
  check_half_close(port)
  check_half_close_with_phase(port)
  check_most_calls(port)
  check_longest_line(port)
  check_rounding_most_ranges(port)
  check_sample_overtakes_largest_sequence(port)
  check_sample_overtakes_largest_phase(port, "samples", 3, 18_257)
  check_sample_overtakes_largest_phase(port, "deepest_first", 1000, 1000)

  // A shutdown lets a sequence finish, and a batch that has arrived.
  var refining = start_sequence(port, 100)
  ids = List.filled_by(300, at => "sample-{at}")
  var dating = start_batch(port, ids)
  (_, stopped) = tasks.all(
    () => {
      dating.must_receive(ids.map(id => "{id} sample"))
      dating.must_receive(["s sequence", "- shutting_down", "closed"])
      refining.must_receive(["s sequence", "- shutting_down", "closed"])
    },
    () => exec.stop(server, :term, 40s),
  )
  if stopped is not :exited(0) { panic("the server didn't stop cleanly") }
}

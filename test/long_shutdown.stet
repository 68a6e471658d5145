// Shuts the built server down when it has many minutes of work left. A simulation can't show that,
// since work takes no time there.
import exec
import net
import tasks
import ./harness { Client, curve_call, sample_call, sequence_call }

// Returns a client whose sequences, "s0" and so on, have all been taken and are ready to refine.
fn queue_sequences(port: net.Port, count: Size, sample_count: Size) -> Client {
  names = List.filled_by(sample_count, at => "layer-{at}")
  var client = Client(port)
  client.send([curve_call(100_000)] + List.filled_by(count, at => sequence_call("s{at}", names)))
  client.send(names.map(name => sample_call(name, 5000)))
  client.must_receive(["c curve"])
  client.must_receive(names.map(name => "{name} sample"))
  client
}

// The first of the sequences are refined, and all the rest are refused.
fn must_settle_sequences(edit client: Client, count: Size) {
  var refined_count = 0, received = client.next()
  while received == "s{refined_count} sequence" {
    refined_count += 1
    received = client.next()
  }

  if refined_count == 0 or received != "s{refined_count} shutting_down" {
    panic("received {received} after {refined_count} sequences")
  }

  for at in refined_count + 1..count { client.must_receive(["s{at} shutting_down"]) }
}

fn main() {
  (server, port) = harness.start_server()
  var queued = queue_sequences(port, 1000, 100)

  (_, stopped) = tasks.all(
    () => {
      must_settle_sequences(edit queued, 1000)
      queued.must_receive(["- shutting_down", "closed"])
    },
    () => exec.stop(server, :term, 40s),
  )
  if stopped is not :exited(0) { panic("the server didn't stop cleanly") }
}

// Shuts the built server down when it has many minutes of work left. A simulation can't show that,
// since work takes no time there.
import exec
import net
import tasks
import ./calls { curve_call, phase_call, sample_call, sequence_call }
import ./curves { wiggly }
import ./harness { Client }

type Kind = sequence | phase

fn with_curve(port: net.Port) -> Client {
  var client = Client(port)
  client.send([curve_call(wiggly(100_000))])
  client.must_receive(["curve curve"])
  client
}

// Returns a client whose groups, "s0" and so on, have all been taken and are ready to refine.
fn queue_groups(port: net.Port, kind: Kind, count: Size, sample_count: Size) -> Client {
  names = List.filled_by(sample_count, at => "layer-{at}")
  var client = with_curve(port)
  client.send(List.filled_by(count, at => match kind {
    :sequence => sequence_call("s{at}", names)
    :phase => phase_call("s{at}", "samples", names)
  }))

  client.send(names.map(name => sample_call(name, 5000, 30)))
  client.must_receive(names.map(name => "{name} sample"))
  client
}

// The first of the groups are refined, and all the rest are refused.
fn must_settle_groups(edit client: Client, kind: Kind, count: Size) {
  var refined_count = 0, received = client.next()
  while received == "s{refined_count} {kind.name}" {
    refined_count += 1
    received = client.next()
  }

  if refined_count == 0 or received != "s{refined_count} shutting_down" {
    panic("received {received} after {refined_count} groups")
  }

  for at in refined_count + 1..count { client.must_receive(["s{at} shutting_down"]) }
}

// The first of the samples "0" and so on are answered, and then the client is told why no more are.
fn must_answer_first_samples(edit client: Client) {
  client.must_receive(["0 sample"])
  var dated_count = 1, received = client.next()
  while received == "{dated_count} sample" {
    dated_count += 1
    received = client.next()
  }

  if received != "- shutting_down" { panic("received {received} after {dated_count} samples") }
  client.must_receive(["closed"])
}

// Each client keeps the server busy in a different way.
fn main() {
  (server, port) = harness.start_server()
  var queued = queue_groups(port, :sequence, 1000, 100)
  var phases = queue_groups(port, :phase, 10_000, 3)

  var half_closed = queue_groups(port, :sequence, 50_000, 2)
  Net.shutdown(half_closed.socket)

  // A sample is slowest when it fits every year.
  var backed_up = with_curve(port)
  backed_up.send(List.filled_by(20_000, at => sample_call("{at}", 5000, error: 1_000_000)))

  (_, stopped) = tasks.all(
    () => {
      must_answer_first_samples(edit backed_up)
      must_settle_groups(edit queued, :sequence, 1000)
      queued.must_receive(["- shutting_down", "closed"])
      must_settle_groups(edit phases, :phase, 10_000)
      phases.must_receive(["- shutting_down", "closed"])
      must_settle_groups(edit half_closed, :sequence, 50_000)
      half_closed.must_receive(["closed"])
    },
    () => exec.stop(server, :term, 40s),
  )
  if stopped is not :exited(0) { panic("the server didn't stop cleanly") }
}

// Reads replies minutes late, which tries the real system's socket buffers and timers. It's too
// slow for the gate, so run it by hand:
//
//     stet build && PROGRAM=tmp/main PORT=1951 stet run slow/late_readers.stet
import exec
import net
import tasks
import ../test/calls { nan_line, numbered_samples, overlong_line }
import ../test/harness { Client, pause, replies_to_samples }

fn check_steady_sender(port: net.Port) {
  var client = Client.with_samples(port, 0)
  for second in 0..150 {
    client.send(numbered_samples(100 * second, 100))
    pause(1s)
  }

  Net.shutdown(client.socket)
  client.must_receive(replies_to_samples(15_000) + ["closed"])
}

fn check_slow_reader(port: net.Port) {
  var client = Client.with_samples(port, 5000)
  expected = replies_to_samples(5000)
  for batch in expected[..750].chunks(5) {
    client.must_receive(batch)
    pause(1s)
  }

  client.must_receive(expected[750..])
}

fn check_silent_client(port: net.Port) {
  var client = Client.with_samples(port, 20_000)
  pause(130s)
  client.must_receive(replies_to_samples(20_000))
}

fn check_call_long_after_bad_line(port: net.Port) {
  var client = Client.with_samples(port, 2000)
  client.send([nan_line])
  pause(40s)
  client.send(numbered_samples(2000, 1))
  pause(1s)
  client.must_receive(replies_to_samples(2000) + ["- bad_line", "closed"])
}

// Linux gives up on a closed socket's output after about six minutes, which no simulation shows.
// So this tries each way for the server to finish before a client that can send no more has read.
fn check_half_closes(port: net.Port) {
  endings: List<(Text, List<Text>)> = [
    ("", []),
    (nan_line, ["- bad_line"]),
    (overlong_line(), ["- over_limit"]),
  ]
  _ = tasks.map(endings, ((last_line, refusals)) => {
    var client = Client.with_samples(port, 2000)
    client.send([last_line])
    Net.shutdown(client.socket)
    pause(8m)
    client.must_receive(replies_to_samples(2000) + refusals + ["closed"])
  })
}

fn main() {
  (server, port) = harness.start_server()
  _ = tasks.all(
    () => check_steady_sender(port),
    () => check_slow_reader(port),
    () => check_silent_client(port),
    () => check_call_long_after_bad_line(port),
    () => check_half_closes(port),
  )
  if exec.stop(server, :term, 30s) is not :exited(0) { panic("the server didn't stop cleanly") }
}

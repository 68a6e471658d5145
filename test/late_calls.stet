// Sends calls after the built server has stopped taking them, with replies still unread. On a real
// socket, a reset would discard those.
import exec
import net
import tasks
import ./calls { nan_line, numbered_samples, overlong_line }
import ./harness { Client, pause, replies_to_samples }

// Sends a sample after each pause, and then reads the replies to the first 2,000.
fn check_late_calls(take client: Client, pauses: [Duration], code: Str) {
  for at, time in pauses {
    pause(time)
    client.send(numbered_samples(2000 + at, 1))
  }

  pause(1s)
  client.must_receive(replies_to_samples(2000) + ["- {code}", "closed"])
}

fn check_refusal(port: net.Port, line: Str, code: Str) {
  patterns: List<List<Duration>> = [[4s], List.filled(2000, 10ms)]
  _ = tasks.map(patterns, pauses => {
    client = Client.with_samples(port, 2000)
    client.send([line])
    check_late_calls(client, pauses, code)
  })
}

fn check_shutdown(port: net.Port, pauses: [Duration]) {
  check_late_calls(Client.with_samples(port, 2000), pauses, "shutting_down")
}

fn main() {
  (server, port) = harness.start_server()
  _ = tasks.all(
    () => check_refusal(port, nan_line, "bad_line"),
    () => check_refusal(port, overlong_line(), "over_limit"),
  )

  // The SIGTERM comes after a second. One client neither reads nor closes.
  deaf = Client.with_samples(port, 20_000)
  (_, _, stopped) = tasks.all(
    () => check_shutdown(port, [5s]),
    () => check_shutdown(port, [1.5s] + List.filled(19, 200ms)),
    () => {
      pause(1s)
      exec.stop(server, :term, 30s)
    },
  )
  if stopped is not :exited(0) { panic("the server didn't stop cleanly") }
  Net.close(deaf.socket)
}

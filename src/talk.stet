// Handles one connection: it reads each call, and sends the replies.
import net
import tasks
import server/listener
import ./batch { Batch }
import ./protocol { Refusal }

const max_line_size = 8 << 20  // The longest curve fits, with a point for every year.

pub const options: listener.Options = listener.Options {
  idle_timeout: 1h,  // A laboratory may send each sample as it's measured.
  read_timeout: 60s,
  shutdown_timeout: 10s,
  files_per_connection: 0,
  memory_per_connection: 64 << 20,
  limits: tasks.Limits { cpu: :per_slice(10s), memory: 256 << 20 },
}

pub fn handle_connection(edit connection: listener.Connection) {
  var calls = Batch()
  loop {
    connection.mark_idle()  // A shutdown doesn't wait for a connection that is between calls.
    line = connection.read_line(max_line_size)
    if line.trim().is_empty() { continue }

    // A bad line closes the connection, since the client may be speaking some other protocol.
    replies = calls.receive(protocol.parse_call(line)) catch refusal {
      return connection.send(protocol.goodbye(refusal).line())
    }

    for reply in replies { connection.send(reply.line()) }
    while calls.next_group() is some(group) { connection.send(group.refine().line()) }
  }
}

// The listener calls this whenever a connection ends, unless handle_connection returned normally.
pub fn send_goodbye(socket: net.Conn, reason: listener.EndReason) {
  refusal = match reason {
    :full => Refusal { code: :server_full, message: "try again later" }
    :too_long => Refusal { code: :over_limit, message: "a line may have {max_line_size} bytes" }
    :draining | :idle | :stopped(_) | :closed | :aborted => return
  }

  _ = Net.write(socket, protocol.goodbye(refusal).line())
}

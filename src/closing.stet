// Ends a connection without losing the replies that its client has yet to read.
//
// A reply that has been written may still be in either system's buffers. If the socket were closed,
// the client's next call would cause a reset, which can discard them. Even without one, the
// system gives up on a closed socket's output within minutes.
import net
import tasks
import server/listener { Connection }

// A client has this long to read a reply.
pub const time_to_read = 1h

// Nothing wakes a task when its output has been delivered, so it looks this often.
const check_interval = 100ms

const chunk_size = 64 << 10

// Call this after the last reply. It ends the stream, and ignores any more input. It returns once
// the client has closed and its system has every reply, or when its time or a shutdown's is up. A
// full server can also end the wait, but only once the client's system has every reply.
pub fn wait_for_client(edit connection: Connection) {
  Net.shutdown(connection.socket)
  tasks.limit_waits(time_to_read, () => {
    wait_for_delivery(connection.socket)

    // A client that has been sent everything mustn't keep a newcomer out of a full server.
    connection.evict_when_full = :any_idle
    wait_for_close(edit connection)
  })

  hand_back(edit connection)
}

// Tells the listener that no reply is half sent, so that it sends any goodbye of its own and
// doesn't reset the connection. Call this last, since a shutdown cancels an idle connection at
// once.
pub fn hand_back(edit connection: Connection) { connection.mark_idle() }

fn wait_for_delivery(socket: net.Conn) {
  while Net.unacked_bytes(socket) > 0 and Net.peek(socket) is not :broken {
    var ignored = List<u8>()
    match tasks.limit_waits(check_interval, () => Net.read(socket, edit ignored, chunk_size)) {
      :ok(_) | :timed_out => {}

      // This client can't cause a reset, and the system keeps trying for longer than a shutdown.
      :closed => if listener.is_stopping() or tasks.sleep(check_interval) is not :woke { return }
      :canceled | :malformed => return
    }
  }
}

fn wait_for_close(edit connection: Connection) {
  connection.idle_timeout = forever
  connection.read_timeout = forever
  loop {
    _ = connection.read_some(chunk_size) catch _ { return }
  }
}

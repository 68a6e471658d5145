// Ends a connection without losing the replies that its client has yet to read.
//
// A reply that has been written may still be in either system's buffers. If the socket were closed,
// the client's next call would cause a reset, which can discard them.
import net
import tasks
import server/listener { Connection }

// A client has this long to read a reply.
pub const time_to_read = 1h

const chunk_size = 64 << 10

// Call this after the last reply. It ends the stream, and ignores the client's input until that
// ends too, or until the time to read or a shutdown's time is up.
pub fn wait_for_client(edit connection: Connection) {
  Net.shutdown(connection.socket)
  tasks.limit_waits(time_to_read, () => wait_for_close(edit connection))

  // A shutdown cancels an idle connection at once, so it isn't marked as one before now.
  connection.mark_idle()
}

fn wait_for_close(edit connection: Connection) {
  connection.idle_timeout = forever
  connection.read_timeout = forever
  loop {
    _ = connection.read_some(chunk_size) catch _ { return }
  }
}

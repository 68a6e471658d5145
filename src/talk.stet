// Handles one connection: it reads each call, and sends the replies.
import net
import tasks
import server/listener { Connection, EndReason }
import ./batch { Batch }
import ./protocol { Refusal, Reply }
import ./refiner { Refiner }

const max_line_size = 8 << 20  // The longest curve fits, with a point for every year.

// A client may send this much of its batch before it reads any reply.
const max_unread_size = 32 << 20

pub const options: listener.Options = listener.Options {
  idle_timeout: 1h,  // A laboratory may send each sample as it's measured.
  read_timeout: 60s,
  shutdown_timeout: 10s,
  files_per_connection: 0,
  memory_per_connection: 64 << 20,
  limits: tasks.Limits { cpu: :per_slice(120s), memory: 256 << 20 },
}

pub fn handle_connection(edit connection: Connection) {
  with Refiner = refiner.new() {
    tasks.cancel_when(() => answer_calls(edit connection), () => refiner.work())
  }
}

fn answer_calls(edit connection: Connection) {
  var calls = Batch()
  loop {
    pass_groups_on(edit connection, edit calls)
    connection.mark_idle()  // A shutdown doesn't wait for a connection that is between calls.
    line = connection.read_line_or(max_line_size, Refiner.changed(), () => Refiner.has_reply())
      else continue
    if line.trim().is_empty() { continue }

    // A bad line closes the connection, since the client may be speaking some other protocol.
    replies = calls.receive(protocol.parse_call(line)) catch refusal {
      return send(edit connection, protocol.goodbye(refusal))
    }

    for reply in replies { send(edit connection, reply) }
  }
}

// Sends the refiner's reply if it has one, and gives it the next group if it's free.
fn pass_groups_on(edit connection: Connection, edit calls: Batch) {
  if Refiner.collect() is some(reply) { send(edit connection, reply) }
  if Refiner.is_free() and calls.next_group() is some(group) { Refiner.assign(group) }
}

fn send(edit connection: Connection, reply: Reply) {
  connection.send_while_reading(reply.line(), max_unread_size)
}

// The listener calls this whenever a connection ends, unless handle_connection returned normally.
pub fn send_goodbye(socket: net.Conn, reason: EndReason) {
  refusal = match reason {
    :full => Refusal { code: :server_full, message: "try again later" }
    :too_long => Refusal { code: :over_limit, message: "a line may have {max_line_size} bytes" }
    :draining | :idle | :stopped(_) | :closed | :aborted => return
  }

  _ = Net.write(socket, protocol.goodbye(refusal).line())
}

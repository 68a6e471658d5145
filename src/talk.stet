// Handles one connection: it reads each call, and sends the replies.
import net
import tasks
import server/listener { Connection, EndReason }
import ./batch { Batch }
import ./closing
import ./protocol { Refusal, Reply }
import ./refiner { Refiner }
import ./shutdown { Shutdown }

const max_line_size = 8 << 20  // The longest curve fits, with a point for every year.

// A client may send this much of its batch before it reads any reply.
const max_unread_size = 32 << 20

// In a shutdown, a client that's silent for this long is taken to have sent all of its calls.
const pause_in_shutdown = 100ms

pub const options: listener.Options = listener.Options {
  idle_timeout: 1h,  // A laboratory may send each sample as it's measured.
  read_timeout: 60s,
  write_timeout: closing.time_to_read,
  shutdown_timeout: shutdown.time_to_exit,
  files_per_connection: 0,
  memory_per_connection: 64 << 20,  // about what the largest sequence or phase needs
  limits: tasks.Limits { cpu: :per_slice(120s), memory: 256 << 20 },
}

pub fn handle_connection(edit connection: Connection) {
  with Refiner = refiner.new(), Shutdown = shutdown.new() {
    tasks.cancel_when(() => serve_batch(edit connection), () => answer_groups())
  }

  closing.wait_for_client(edit connection)
}

// Refines groups until a shutdown runs out of time, and then refuses them.
fn answer_groups() {
  tasks.cancel_when(() => refiner.work(), () => shutdown.watch(Refiner.changed()))
  refiner.refuse_the_rest()
}

// However the calls end, a client that can still be reached gets the replies that it's owed.
fn serve_batch(edit connection: Connection) {
  var calls = Batch()
  refusal: Refusal? = answer_calls(edit connection, edit calls) catch reason {
    match reason {
      :closed | :idle | :draining | :too_long => refusal_for(reason)
      :full | :aborted | :stopped(_) => {
        connection.mark_idle()  // Otherwise the listener would reset it, and send no goodbye.
        fail reason
      }
    }
  }

  finish(edit connection, edit calls)
  if refusal is some(last) { send(edit connection, protocol.goodbye(last)) }
}

// Answers calls until the input ends, or returns the reason to stop at a line. A line that isn't a
// call is one, since the client may be speaking some other protocol.
fn answer_calls(edit connection: Connection, edit calls: Batch) -> Refusal {
  loop {
    pass_groups_on(edit connection, edit calls)
    line = next_line(edit connection) else continue
    if line.trim().is_empty() { continue }

    replies = calls.receive(protocol.parse_call(line)) catch refusal { return refusal }
    for reply in replies { send(edit connection, reply) }
  }
}

// Returns none if the refiner has a reply first, or a shutdown reaches another stage. The last line
// doesn't need a line ending.
fn next_line(edit connection: Connection) -> List<u8>? {
  stage = Shutdown.stage()
  match stage {
    :not_begun => {}
    :begun => {
      connection.idle_timeout = pause_in_shutdown
      connection.read_timeout = pause_in_shutdown
    }
    :out_of_time => fail EndReason.draining
  }

  connection.read_line_or(
    max_line_size,
    Refiner.changed(),
    () => Refiner.has_reply() or Shutdown.stage() != stage,
  ) catch reason {
    match reason {
      :closed if connection.buffered_size() > 0 => connection.read_some(max_line_size)
      :idle if stage is :begun => fail EndReason.draining
      else => fail reason
    }
  }
}

// Refuses the groups that can't be completed now, and refines the rest.
fn finish(edit connection: Connection, edit calls: Batch) {
  for reply in calls.refuse_waiting() { send(edit connection, reply) }
  loop {
    pass_groups_on(edit connection, edit calls)
    if Refiner.is_free() { break }
    _ = connection.wait_for(Refiner.changed(), forever, () => Refiner.has_reply())
  }
}

// Sends the refiner's reply if it has one, and gives it the next group if it's free.
fn pass_groups_on(edit connection: Connection, edit calls: Batch) {
  if Refiner.collect() is some(reply) { send(edit connection, reply) }
  if Refiner.is_free() and calls.next_group() is some(group) { Refiner.assign(group) }
}

fn send(edit connection: Connection, reply: Reply) {
  connection.send_while_reading(reply.line(), max_unread_size)
}

// The listener calls this for a connection that it turns away or ends itself.
pub fn send_goodbye(socket: net.Conn, reason: EndReason) {
  refusal = refusal_for(reason) else return
  _ = Net.write(socket, protocol.goodbye(refusal).line())
}

fn refusal_for(reason: EndReason) -> Refusal? {
  match reason {
    :full => Refusal { code: :server_full, message: "try again later" }
    :too_long => Refusal { code: :over_limit, message: "a line may have {max_line_size} bytes" }
    :draining => Refusal { code: :shutting_down, message: "the server is shutting down" }
    :idle => Refusal { code: :idle, message: "the connection was silent for too long" }
    :stopped(_) | :closed | :aborted => none
  }
}

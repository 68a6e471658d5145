// Handles one connection: it reads each call, and sends the replies.
//
// Whatever stops its calls becomes an `Ending`. The client is then sent the replies that it's owed
// and any goodbye, and `closing` waits for it to read them. A connection that's cut off skips that.
import net
import tasks
import server/listener { Connection, EndReason }
import ./batch { Batch }
import ./closing
import ./protocol { Code, Refusal, Reply }
import ./refiner { Refiner }
import ./shutdown { Shutdown }

const max_line_size = 8 << 20  // The longest curve fits, with a point for every year.

// A client may send this much of its batch before it reads any reply.
const max_unread_size = 32 << 20

// In a shutdown, a client that's silent for this long is taken to have sent all of its calls.
const pause_in_shutdown = 100ms

pub const options: listener.Options = listener.Options {
  idle_timeout: 1h,  // A laboratory may send each sample as it's measured.
  read_timeout: 60s,
  write_timeout: closing.time_to_read,
  shutdown_timeout: shutdown.time_to_exit,
  files_per_connection: 0,
  memory_per_connection: 64 << 20,  // about what the largest sequence or phase needs
  limits: tasks.Limits { cpu: :per_slice(120s), memory: 256 << 20 },
}

data Ending {
  goodbye: Refusal?,              // This tells the client why no more calls are taken.
  cut_off_by: EndReason? = none,  // This is set if there can be no waiting for the client.
}

fn ending_for(reason: EndReason) -> Ending {
  match reason {
    :closed => Ending { goodbye: none }
    :idle => refused(:idle, "the connection was silent for too long")
    :draining => refused(:shutting_down, "the server is shutting down")
    :too_long => refused(:over_limit, "a line may have {max_line_size} bytes")
    :full => Ending { ..refused(:server_full, "try again later"), cut_off_by: reason }
    :aborted | :stopped(_) => Ending { goodbye: none, cut_off_by: reason }
  }
}

fn refused(code: Code, message: Str) -> Ending { Ending { goodbye: Refusal { code, message } } }

pub fn handle_connection(edit connection: Connection) {
  with Refiner = refiner.new(), Shutdown = shutdown.new() {
    tasks.cancel_when(() => serve_batch(edit connection), () => answer_groups())
  }

  closing.wait_for_client(edit connection)
}

// Refines groups until a shutdown runs out of time, and then refuses them.
fn answer_groups() {
  tasks.cancel_when(() => refiner.work(), () => shutdown.watch(Refiner.changed()))
  refiner.refuse_the_rest()
}

// Fails if the connection is cut off, and the listener then calls `send_goodbye`.
fn serve_batch(edit connection: Connection) {
  var calls = Batch()
  ending = answer_calls(edit connection, edit calls)
  if ending.cut_off_by is some(reason) {
    closing.hand_back(edit connection)
    fail reason
  }

  send_owed_replies(edit connection, edit calls)
  if ending.goodbye is some(refusal) { send(edit connection, protocol.goodbye(refusal)) }
}

fn answer_calls(edit connection: Connection, edit calls: Batch) -> Ending {
  loop {
    answer_next(edit connection, edit calls) catch cause {
      return match cause {
        Refusal(goodbye) => Ending { goodbye }
        EndReason(reason) => ending_for(reason)
      }
    }
  }
}

// Fails with a Refusal at a call too many, or at a line that isn't a call, since that client may be
// speaking some other protocol.
fn answer_next(edit connection: Connection, edit calls: Batch) fails Refusal | EndReason {
  pass_groups_on(edit connection, edit calls)
  line = next_line_in_time(edit connection) else return
  if line.trim().is_empty() { return }

  for reply in calls.receive(protocol.parse_call(line)) { send(edit connection, reply) }
}

// A shutdown takes calls until the client pauses, or until its time for work is up.
fn next_line_in_time(edit connection: Connection) -> List<u8>? {
  match Shutdown.stage() {
    :not_begun => next_line(edit connection)
    :begun => {
      connection.idle_timeout = pause_in_shutdown
      connection.read_timeout = pause_in_shutdown
      next_line(edit connection) catch :idle { fail EndReason.draining }
    }
    :out_of_time => fail EndReason.draining
  }
}

// Returns none if the refiner has a reply first, or a shutdown reaches another stage. The last line
// doesn't need a line ending.
fn next_line(edit connection: Connection) -> List<u8>? {
  stage = Shutdown.stage()
  connection.read_line_or(
    max_line_size,
    Refiner.changed(),
    () => Refiner.has_reply() or Shutdown.stage() != stage,
  ) catch :closed {
    if connection.buffered_size() == 0 { fail EndReason.closed }
    connection.read_some(max_line_size)
  }
}

// Refuses the groups that can't be completed now, and refines the rest.
fn send_owed_replies(edit connection: Connection, edit calls: Batch) {
  for reply in calls.refuse_waiting() { send(edit connection, reply) }
  loop {
    pass_groups_on(edit connection, edit calls)
    if Refiner.is_free() { break }
    _ = connection.wait_for(Refiner.changed(), forever, () => Refiner.has_reply())
  }
}

// Sends the refiner's reply if it has one, and gives it the next group if it's free.
fn pass_groups_on(edit connection: Connection, edit calls: Batch) {
  if Refiner.collect() is some(reply) { send(edit connection, reply) }
  if Refiner.is_free() and calls.next_group() is some(group) { Refiner.assign(group) }
}

fn send(edit connection: Connection, reply: Reply) {
  connection.send_while_reading(reply.line(), max_unread_size)
}

// The listener calls this for a connection that it turns away or ends itself.
pub fn send_goodbye(socket: net.Conn, reason: EndReason) {
  refusal = ending_for(reason).goodbye else return
  _ = Net.write(socket, protocol.goodbye(refusal).line())
}

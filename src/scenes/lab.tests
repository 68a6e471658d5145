// What every scene uses. A scene runs the real main on a simulated network and clock, and talks to
// it as a laboratory would.
import net
import random
import tasks
import server/scenarios { wait }
import ../curve { Point }
import ../main
import ./replies { Heard, curve_reply, numbered_reply }
import /test/calls { curve_call, numbered_samples }
import /test/curves { straight }

pub fn with_server(scene: fn()) {
  scenarios.run(main.main, settings: ["--listen", "127.0.0.1:{scenarios.port}"], scene)
}

// On this curve, a radiocarbon age is its calendar year, with no error.
pub const usual_curve = curve_call(straight(0, 2000))

// One connection to the server, which is closed when it's dropped. Most scenes only need `ask`.
pub type Lab {
  socket: net.Conn,
  pub readonly sample_count: Size = 0,   // how many `send_samples` has sent
  pub readonly received: List<u8> = [],  // what has been read, but not yet returned
}

pub fn Lab.new() -> Lab { Lab { socket: net.connect("127.0.0.1", scenarios.port) } }

// Sends the lines, and reads the replies that they get at once.
pub fn Lab.ask(edit self, lines: [Text]) -> List<Text> {
  @send(lines)
  @read()
}

pub fn Lab.send(self, lines: [Text]) { @send_text(lines.map(line => line + "\n").join("")) }

pub fn Lab.send_text(self, text: Str) { expect Net.write(@socket, text) is :sent }

// Waits up to a second for a reply, and returns the lines that arrive before a short pause. If the
// stream has ended, the last is "closed".
pub fn Lab.read(edit self) -> List<Text> { @read_until_pause(1s, 100ms) }

fn Lab.read_until_pause(edit self, first_wait: Duration, pause: Duration) -> List<Text> {
  var outcome = tasks.limit_waits(first_wait, () => Net.read(@socket, edit @received, 1 << 16))
  while outcome is :ok(_) {
    outcome = tasks.limit_waits(pause, () => Net.read(@socket, edit @received, 1 << 16))
  }

  // The connection wasn't reset, and no reply was cut short.
  expect outcome is :closed | :timed_out
  expect @received.is_empty() or @received.ends_with("\n")

  text = replace(edit @received, []).utf8_lossy()
  var lines = text.lines().map(line => copy line)
  if outcome is :closed { lines.push("closed") }
  lines
}

// Closes just the sending side.
pub fn Lab.stop_sending(self) { Net.shutdown(@socket) }

pub fn Lab.close(self) { Net.close(@socket) }

// Sends a blank line, and returns whether the server had dropped the connection.
pub fn Lab.is_cut_off(self) -> Bool { Net.write(@socket, "\n") is :closed }

// Sends a curve and then the calls on a new connection, and returns the replies to the calls.
pub fn replies_on(points: List<Point>, calls: [Text]) -> List<Heard> {
  var lab = Lab()
  lab.ask([curve_call(points)] + calls)[1..].map(line => Heard(line))
}

// The rest of this file is for scenes in which a large batch is read late.

// Sends a curve and this many samples, and reads nothing. A simulated connection holds about 500
// replies, so a larger batch makes the server's writes wait.
pub fn Lab.with_samples(count: Size) -> Lab {
  var lab = Lab()
  lab.send([curve_call(straight(0, 2000, error: 10))])
  lab.send_samples(count)
  lab
}

// The same, for a batch that may or may not fit in the connection.
pub fn Lab.with_drawn_samples(edit rng: random.Rng) -> Lab {
  Lab.with_samples(rng.between(1, if rng.chance(0.5) { 400 } else { 1200 }))
}

pub fn Lab.send_samples(edit self, count: Size) {
  @send(numbered_samples(@sample_count, count))
  @sample_count += count
}

// Sends a sample after each of these pauses.
pub fn Lab.send_samples_after(edit self, pauses: [Duration]) {
  for pause in pauses {
    wait(pause)
    @send_samples(1)
  }
}

// Reads what has arrived, up to about this many replies, and keeps it for `read_to_end`.
pub fn Lab.read_some(edit self, count: Size) {
  expect Net.read_some(@socket, edit @received, count * numbered_reply(0).size) is not :broken
}

// Sends, reads and waits at random, and takes exactly this long.
pub fn Lab.dawdle(edit self, edit rng: random.Rng, time: Duration) {
  var seconds_left = time.seconds()
  for _ in 0..rng.below(6) {
    if rng.chance(0.5) { @send_samples(rng.between(1, 400)) }
    if rng.chance(0.5) { @read_some(rng.between(1, 100)) }
    seconds = rng.between(0, seconds_left)
    wait(Duration.from_seconds(seconds), jumps: 10)
    seconds_left -= seconds
  }

  wait(Duration.from_seconds(seconds_left), jumps: 10)
}

// Reads to the end of the stream, which has to have the replies to the curve and to the first
// `count` samples. Returns the codes of the replies that follow those.
pub fn Lab.read_to_end(edit self, count: Size) -> List<Text> {
  lines = @read_until_pause(1m, 1m)
  expect lines.size > count + 1 and lines[0] == curve_reply and lines.last() == "closed"
  for number in 0..count { expect lines[number + 1] == numbered_reply(number) }
  lines[count + 1..lines.size - 1].map(line => Heard(line).code)
}

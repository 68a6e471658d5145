// Starts the built server and talks to it, for the scripts in this folder. They're run with the
// program's path in PROGRAM and a free port in PORT.
import exec
import json
import net
import settings
import streams
import tasks
import ./calls { curve_call, numbered_samples }
import ./curves { straight }

pub fn start_server() -> (exec.Child, net.Port) {
  program = Env.get("PROGRAM") else panic("PROGRAM isn't set")
  port = settings.port("PORT") else panic("PORT isn't set")
  command = exec.any_program(program, ["--listen", "127.0.0.1:{port}"])
  :started(server) = exec.start(command, exec.Start { output: :pipe, error: :inherit })
    else panic("the server didn't start")
  if Exec.stream(server, :output)?.next() is none { panic("the server didn't start") }
  (server, port)
}

pub type Client { pub socket: net.Conn, lines: streams.LineReader }

pub fn Client.new(port: net.Port) -> Client {
  Client { socket: net.connect("127.0.0.1", port), lines: streams.LineReader.new(1 << 24) }
}

// A busy server may take over the usual 30 seconds to get to more of a batch of slow samples.
pub fn Client.send(self, lines: [Text]) {
  tasks.idle_write_timeout(3m, () => @socket.add((lines.join("\n") + "\n").bytes))
}

// Returns the next reply's id, and its kind or its refusal's code. At the end of the stream it
// closes the connection, since a shutdown waits for that.
pub fn Client.next(edit self) -> Text {
  if not @socket.next_line(edit @lines) {
    Net.close(@socket)
    return "closed"
  }

  reply = json.parse(@lines.line())
  kind = reply.at("code").opt_text() else reply.at("reply").text()
  "{reply.at("id").opt_text() else "-"} {kind}"
}

pub fn Client.must_receive(edit self, expected: [Text]) {
  for wanted in expected {
    received = @next()
    if received != wanted { panic("expected {wanted}, but received {received}") }
  }
}

// Returns a client that has sent a short, straight curve and this many samples, and read nothing.
pub fn Client.with_samples(port: net.Port, count: Size) -> Client {
  client = Client(port)
  client.send([curve_call(straight(0, 2000, error: 10))])
  if count > 0 { client.send(numbered_samples(0, count)) }
  client
}

// The replies to a curve and that many of those samples.
pub fn replies_to_samples(count: Size) -> List<Text> {
  ["curve curve"] + List.filled_by(count, at => "s{at} sample")
}

pub fn pause(time: Duration) { _ = tasks.sleep(time) }

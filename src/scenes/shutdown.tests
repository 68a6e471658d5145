// What clients get after a SIGTERM, and how long the server takes to exit.
import random
import tasks
import server/scenarios { checkpoint, send_sigterm, wait }
import ./drawn_calls { draw_calls }
import ./lab { Lab, usual_curve, with_server }
import ./replies { curve_reply, id_of, refusal, shutdown_reply }
import /test/calls { nan_line, phase_call, sample_call, sequence_call }

// Runs the client's steps after a SIGTERM, and returns how long the server took to exit cleanly.
fn during_shutdown(steps: fn()) -> Duration {
  since = checkpoint()
  (_, exited) = tasks.all(steps, () => {
    send_sigterm()
    checkpoint()
  })

  expect since.exit_codes() == [0]
  Duration.from_ms(exited.at - since.at)
}

test "a shutdown tells an idle client at once, and ends when that closes" with scenarios {
  with_server(() => {
    var lab = Lab()
    expect lab.ask([usual_curve]) == [curve_reply]
    elapsed = during_shutdown(() => {
      expect lab.read() == [shutdown_reply, "closed"]
      lab.close()
    })

    expect elapsed < 1s
  })
}

test "every group that's waiting at a shutdown is told what it lacked" with scenarios {
  names: List<Text> = ["a", "b", "d"]
  first = each(
    sequence_call("s", names),
    phase_call("s", "samples", names),
    phase_call("s", "deepest_first", names),
  )
  has_second = each(false, true)
  with_server(() => {
    var lab = Lab()
    _ = lab.ask([usual_curve, first, sample_call("b", 500, 50)])
    var expected: List<Text> = [refusal("s", "incomplete_sequence", "never received a, d")]
    if has_second {
      _ = lab.ask([sequence_call("t", ["e"])])
      expected.push(refusal("t", "incomplete_sequence", "never received e"))
    }

    send_sigterm()
    expect lab.read() == expected + [shutdown_reply, "closed"]
  })
}

// Sends the lines after a delay, and returns all that arrives until the connection ends.
fn Lab.send_last(edit self, delay_ms: Int, lines: [Text]) -> List<Text> {
  _ = tasks.sleep(Duration.from_ms(delay_ms))
  received = @ask(lines)
  if received.has("closed") { received } else { received + @read() }
}

test "a client whose sample crosses a shutdown is told of the shutdown" with scenarios {
  with_server(() => {
    var lab = Lab()
    _ = lab.ask([usual_curve])
    (replies, _) = simulate(
      only: [],
      () => tasks.all(() => lab.send_last(2, [sample_call("a", 500, 50)]), () => send_sigterm()),
    )

    expect replies.last_items(2) == [shutdown_reply, "closed"]
  })
}

test "whenever a shutdown comes, each call that was taken is answered before the goodbye" (
  seed: u32,
) with scenarios {
  var rng = random.new(seed)
  calls = draw_calls(edit rng)
  lines = calls.map(call => call.line())
  early_count = rng.between(0, calls.size)
  sent_count = min(early_count + rng.below(3), calls.size)
  delay_ms = rng.below(6)

  with_server(() => {
    var lab = Lab()
    early = lab.ask([usual_curve] + lines[..early_count])[1..]
    (late, _) = simulate(
      only: [],
      () => tasks.all(
        () => lab.send_last(delay_ms, lines[early_count..sent_count]),
        () => send_sigterm(),
      ),
    )

    expect late.last_items(2) == [shutdown_reply, "closed"]
    answered = (early + late[..late.size - 2]).map(id_of)
    expect early_count <= answered.size <= sent_count
    expect answered.sorted() == calls[..answered.size].map(call => call.id).sorted()
  })
}

// These replies all fit in a simulated connection, so the server is done before the late call.
test "a call that's too late for a shutdown gets no reply, and costs none" with scenarios {
  pauses: List<Duration> = each([4s], [500ms] + List.filled(19, 200ms))
  with_server(() => {
    var lab = Lab.with_samples(400)
    wait(1s)
    _ = during_shutdown(() => {
      lab.send_samples_after(pauses)
      wait(1s)
      expect lab.read_to_end(400) == ["shutting_down"]
    })
  })
}

test "a client that neither reads nor closes can't hold up a shutdown" with scenarios {
  count = each(1, 20_000)
  with_server(() => {
    var lab = Lab.with_samples(count)
    wait(1s)
    expect during_shutdown(() => {}) <= 30s
    lab.close()
  })
}

test "whatever a client does in a shutdown, it gets its replies, and the server exits in time" (
  seed: u32,
) with scenarios {
  var rng = random.new(seed)
  is_refused = rng.chance(0.3)
  closes = rng.chance(0.5)
  delay = Duration.from_seconds(rng.between(1, 24))
  with_server(() => {
    var lab = Lab.with_drawn_samples(edit rng)
    count = lab.sample_count
    if is_refused { lab.send([nan_line]) }
    wait(1s)

    elapsed = during_shutdown(() => {
      lab.dawdle(edit rng, delay)
      codes = lab.read_to_end(count)
      if is_refused {
        expect codes == ["bad_line"]
      } else {
        // A later sample may have been taken too, and its reply has no code.
        expect codes.last() == "shutting_down" and codes.count(code => code != "") == 1
      }

      if closes { lab.close() }
    })

    expect elapsed <= if closes { delay + 1s } else { 30s }
  })
}

// A client has an hour to read each reply, before or after its connection ends.
import random
import server/scenarios { wait }
import ./lab { Lab, with_server }
import ./replies { numbered_reply }
import /test/calls { nan_line, overlong_line }

test "a client that sends steadily, and reads afterward, gets every reply" with scenarios {
  with_server(() => {
    var lab = Lab.with_samples(0)
    for _ in 0..150 {
      lab.send_samples(100)
      wait(1s)
    }

    lab.stop_sending()
    expect lab.read_to_end(15_000) == []
  })
}

test "a client that reads slowly, or only after a silence, gets every reply" with scenarios {
  (count, pace, seconds) = each((5000, 5, 150), (20_000, 0, 130))
  with_server(() => {
    var lab = Lab.with_samples(count)
    for _ in 0..seconds {
      wait(1s)
      lab.read_some(pace)
    }

    lab.stop_sending()
    expect lab.read_to_end(count) == []
  })
}

test "however a client sends, reads and waits, it has an hour to read every reply" (seed: u32)
    with scenarios {
  var rng = random.new(seed)
  with_server(() => {
    var lab = Lab.with_drawn_samples(edit rng)
    lab.dawdle(edit rng, 3599s)
    lab.stop_sending()
    expect lab.read_to_end(lab.sample_count) == []
  })
}

test "a client whose replies are backed up for over an hour is cut off" with scenarios {
  with_server(() => {
    var lab = Lab.with_samples(1000)
    wait(62m)
    expect lab.is_cut_off()
  })
}

test "calls after a line that ends the connection are ignored, and cost no reply" with scenarios {
  set_time_limit(120s)
  count = each(400, 2000)
  (line, code) = each((nan_line, "bad_line"), (overlong_line(), "over_limit"))
  pauses: List<Duration> = each([4s], [40s], List.filled(2000, 10ms))
  with_server(() => {
    var lab = Lab.with_samples(count)
    lab.send([line])
    lab.send_samples_after(pauses)
    wait(1s)
    expect lab.read_to_end(count) == [code]
  })
}

type Ending = half_close | bad_line | overlong_line | stall | silence

test "however a connection ends, its client has an hour to read all that it's owed" (seed: u32)
    with scenarios {
  var rng = random.new(seed)
  ending = Ending.all[rng.below(Ending.all.size)]
  with_server(() => {
    var lab = Lab.with_drawn_samples(edit rng)
    count = lab.sample_count

    // The server only notices a silence once it has written every reply.
    if ending is :stall | :silence {
      wait(1s)
      while lab.received.size < (count - 400) * numbered_reply(count).size {
        lab.read_some(100)
        wait(10ms)
      }
    }

    codes: List<Text> = match ending {
      :half_close => {
        lab.stop_sending()
        []
      }
      :bad_line => {
        lab.send([nan_line])
        ["bad_line"]
      }
      :overlong_line => {
        lab.send([overlong_line()])
        ["over_limit"]
      }
      :stall => {
        lab.send_text(`{"id":`)
        wait(61s)
        ["idle"]
      }
      :silence => {
        wait(3601s)
        ["idle"]
      }
    }

    if ending is :half_close { wait(3590s) } else { lab.dawdle(edit rng, 3590s) }
    expect lab.read_to_end(count) == codes
  })
}

test "a refused client that never closes is cut off after its hour" with scenarios {
  with_server(() => {
    var lab = Lab.with_samples(0)
    lab.send([nan_line])
    for _ in 0..62 {
      _ = lab.is_cut_off()
      wait(1m)
    }

    expect lab.is_cut_off()
  })
}

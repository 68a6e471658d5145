// Known answers for phases.
import server/scenarios
import ../helpers { years_of }
import ../model { Dated }
import ../ranges { Range }
import ./lab { Lab, replies_on, with_server }
import ./replies { Heard, id_of, refusal }
import /test/calls { curve_call, phase_call, sample_call, with_probability, with_round_to }
import /test/curves { straight }

test "a phase that's sent before its samples is answered after them" with scenarios {
  with_server(() => {
    var lab = Lab()
    expect lab.ask([
      curve_call(straight(0, 2000, error: 10)),
      phase_call("p", "samples", ["e", "d", "c", "b", "a"]),
      sample_call("a", 1062, 30),
      sample_call("b", 1031, 25),
      sample_call("c", 1043, 35),
      sample_call("d", 1004, 30),
    ]).map(id_of) == ["curve", "a", "b", "c", "d"]

    [sample, phase] = lab.ask([sample_call("e", 987, 20)]) else panic("two replies are due")
    expect id_of(sample) == "e"
    expect phase.starts_with(`{"reply":"phase","id":"p","off_curve":[],`)
    expect phase.contains(`"start":[{"youngest":998,"oldest":1180,"probability":0.9545`)
    expect phase.contains(`"end":[{"youngest":871,"oldest":1040,"probability":0.9544`)
    expect phase.contains(`"duration":[{"shortest":0,"longest":278,"probability":0.9543`)
    expect phase.contains(`"samples":[{"id":"e","ranges":[{"youngest":961,"oldest":1041,`)
    expect phase.contains(`"agreement":111.0},{"id":"c",`)
  })
}

test "a phase that's too large is refused under its own id, and the connection goes on"
    with scenarios {
  with_server(() => {
    var lab = Lab()
    replies = lab.ask([
      curve_call(straight(0, 50_000, error: 10)),
      sample_call("a", 30_000, 100),
      sample_call("b", 20_000, 100),
      sample_call("c", 10_000, 100),
      phase_call("p", "samples", ["a", "b", "c"]),
    ])

    message = "the window is 9609 to 30391, and a phase's samples times the square of its window's "
      + "years may be 1000000000"
    expect replies[4..] == [refusal("p", "over_limit", message)]
    expect lab.ask([sample_call("d", 500, 50)])[0].starts_with(`{"reply":"sample","id":"d"`)
  })
}

test "at a probability of 1, a phase's samples get just its window" with scenarios {
  ids: List<Text> = ["a", "b", "c"]
  calls = ids.map(id => sample_call(id, 1000, 20)) + [phase_call("p", "samples", ids)]
  with_server(() => {
    replies =
      replies_on(straight(0, 2000, error: 10), calls.map(call => with_probability(call, "1")))
    expect years_of(replies[0].ranges) == [(832, 1168)]

    phase = replies[3]
    expect phase.samples.flat_map(member => copy member.ranges)
      == List.filled(3, Range { youngest: 913, oldest: 1087, probability: 1 })
    expect phase.start == [Range { youngest: 913, oldest: 2000, probability: 1 }]
    expect phase.end == [Range { youngest: 0, oldest: 1087, probability: 1 }]
    expect phase.durations() == [Range { youngest: 0, oldest: 2000, probability: 1 }]
    expect phase.off_curve == ["young", "old"]
  })
}

// Returns the reply to a phase of "0", "1" and so on, whose samples repeat these three
// measurements. None of the samples is flagged by itself.
fn phase_between(youngest: Int, oldest: Int, call: Str, count: Size = 3) -> Heard {
  measurements: List<Dated> = [(1062, 30), (1031, 25), (987, 20)]
  samples = List.filled_by(count, at => {
    (age, error) = measurements[at % 3]
    sample_call("{at}", age, error)
  })

  replies = replies_on(straight(youngest, oldest, error: 10), samples + [call])
  expect replies[..count].all(reply => reply.reply == "sample" and reply.off_curve == [])
  replies[count]
}

fn Heard.summary(self) -> Text {
  "{@off_curve.join(",")}: start {years_of(@start)}, end {years_of(@end)}"
}

test "a phase is flagged if its start or end is still likely where the curve stops" with scenarios {
  call = phase_call("p", "samples", ["0", "1", "2"])
  with_server(() => {
    expect phase_between(0, 1200, call).summary() == "old: start [(1011, 1188)], end [(657, 1046)]"
    expect phase_between(800, 2000, call).summary()
      == "young: start [(991, 1420)], end [(827, 1031)]"
    expect phase_between(800, 1200, call).summary()
      == "young,old: start [(1008, 1184)], end [(837, 1034)]"

    narrow = phase_between(0, 1200, with_round_to(with_probability(call, "0.683"), "10"))
    expect narrow.off_curve == ["old"] and years_of(narrow.start) == [(1020, 1130)]

    ordered = phase_between(0, 1200, phase_call("p", "deepest_first", ["0", "1", "2"]))
    expect ordered.off_curve == ["old"] and years_of(ordered.start) == [(1023, 1194)]
  })
}

test "a phase is flagged at 1/59 as likely, but not at 1/131 or with more samples" with scenarios {
  call = phase_call("p", "samples", ["0", "1", "2"])
  with_server(() => {
    expect phase_between(0, 1700, call).off_curve == ["old"]
    expect phase_between(0, 2000, call).off_curve == []

    ids = List.filled_by(12, at => "{at}")
    twelve = phase_between(0, 1200, phase_call("p", "samples", ids), count: 12)
    expect twelve.off_curve == [] and years_of(twelve.start) == [(1012, 1103)]
  })
}

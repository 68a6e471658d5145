// These tests run the real main on a simulated network and clock.
import tasks
import server/scenarios
import ./helpers { years_of }
import ./model { Dated }
import ./ranges { Range }
import ./scenes/lab { Lab, replies_on, usual_curve, with_server }
import ./scenes/replies { Heard, curve_reply, id_of, refusal }
import /test/calls {
  curve_call, phase_call, sample_call, sequence_call, with_probability, with_round_to,
}
import /test/curves { straight, three_peaks }

test "each connection takes one curve" with scenarios {
  with_server(() => {
    var lab = Lab()
    expect lab.ask(["", usual_curve + "\r"]) == [curve_reply]
    expect lab.ask([curve_call(straight(0, 2000), id: "d")])
      == [refusal("d", "second_curve", "this connection already has a curve")]

    var other = Lab()
    expect other.ask([usual_curve]) == [curve_reply]
  })
}

test "a sample is answered at once, if there's a curve" with scenarios {
  with_server(() => {
    var lab = Lab()
    expect lab.ask([`{"id":"a","call":"sample","age":1000,"error":50}`, usual_curve])
      == [refusal("a", "no_curve", "send a curve first"), curve_reply]
    expect lab.ask([`{"id":"b","call":"sample","age":1000,"error":50}`]) == [
      `{"reply":"sample","id":"b","off_curve":[],`
        + `"ranges":[{"youngest":900,"oldest":1100,"probability":0.955572}]}`,
    ]
  })
}

test "a sample that runs off the curve is flagged, and one that misses it has no ranges"
    with scenarios {
  with_server(() => {
    var lab = Lab()
    replies = lab.ask([
      usual_curve,
      sample_call("a", 30, 50),
      sample_call("b", 2100, 50),
      sample_call("d", 2500, 50),
    ])
    expect replies[1].contains(`"off_curve":["young"],"ranges":[{"youngest":0,`)
    expect replies[2].contains(`"off_curve":["old"]`) and replies[2].contains(`"oldest":2000,`)
    expect replies[3]
      == refusal("d", "off_curve", "the sample is wholly beyond the curve's old end")
  })
}

test "a curve that stops before a sample's other peaks can't flag them" with scenarios {
  with_server(() => {
    calls: List<Text> = [sample_call("a", 200, 10)]
    short = replies_on(straight(0, 300, error: 5), calls)[0]
    expect short.ranges == [Range { youngest: 178, oldest: 222, probability: 0.955899 }]
    expect short.off_curve == []

    whole = replies_on(three_peaks, calls)[0]
    expect whole.ranges[0] == Range { youngest: 178, oldest: 222, probability: 0.318633 }
  })
}

test "a sample that's very far from both of the years beside it is still answered" with scenarios {
  with_server(() => {
    var lab = Lab()
    expect lab.ask([
      `{"id":"c","call":"curve","points":[[0,-1000000,0],[1,1000000,0]]}`,
      `{"id":"a","call":"sample","age":0,"error":0.001}`,
    ])[1..]
      == [
        `{"reply":"sample","id":"a","off_curve":["young","old"],`
          + `"ranges":[{"youngest":0,"oldest":1,"probability":1.000000}]}`,
      ]
  })
}

test "a sequence is answered when its last sample arrives, and keeps their flags" with scenarios {
  with_server(() => {
    var lab = Lab()
    expect lab.ask([usual_curve, sequence_call("s", ["a", "b"])]) == [curve_reply]
    expect lab.ask([sample_call("b", 30, 50)]).size == 1
    expect lab.ask([sample_call("a", 1000, 50)])[1..] == [
      `{"reply":"sequence","id":"s","samples":[`
        + `{"id":"a","off_curve":[],`
        + `"ranges":[{"youngest":900,"oldest":1100,"probability":0.955572}],"agreement":100.0},`
        + `{"id":"b","off_curve":["young"],`
        + `"ranges":[{"youngest":0,"oldest":122,"probability":0.955896}],"agreement":100.0}]}`,
    ]
    expect lab.ask([sequence_call("t", ["b", "a"])])
      == [refusal("t", "impossible_sequence", "a is too old to lie above the samples before it")]
  })
}

test "a sample that its sequence pushes to the curve's end is flagged there" with scenarios {
  with_server(() => {
    var lab = Lab()
    alone = lab.ask([usual_curve, sample_call("a", 1790, 50), sample_call("b", 2150, 50)])
    expect alone[1].contains(`"id":"a","off_curve":[]`)
    expect lab.ask([sequence_call("s", ["a", "b"])])[0].contains(`"id":"a","off_curve":["old"]`)
  })
}

test "a sample that's pushed off the curve is flagged, though its range stops short"
    with scenarios {
  with_server(() => {
    var lab = Lab()

    // If the curve went on, the range of a would be 1861 to 2005.
    _ = lab.ask([usual_curve, sample_call("a", 1790, 50), sample_call("b", 2060, 50)])
    expect lab.ask([sequence_call("s", ["a", "b"])])[0]
      .contains(`"id":"a","off_curve":["old"],"ranges":[{"youngest":1869,"oldest":1997,`)
  })
}

// A probability, and the range that it gives an age of 1000 on the straight curve. Each holds the
// normal distribution's area to half a year beyond its ends, and a year less each way falls short.
// The third is rounded up to 0.687513, which the second's range just misses.
const ranges_at: List<(Text, Text)> = [
  ("0.000001", `[{"youngest":1000,"oldest":1000,"probability":0.007978}]`),
  ("0.683", `[{"youngest":950,"oldest":1050,"probability":0.687512}]`),
  ("0.6875121", `[{"youngest":949,"oldest":1051,"probability":0.696998}]`),
  ("0.997", `[{"youngest":852,"oldest":1148,"probability":0.997022}]`),
]

test "a sample is answered at the probability that it asks for" with scenarios {
  with_server(() => {
    var lab = Lab()
    _ = lab.ask([usual_curve])
    for (probability, ranges) in ranges_at {
      expect lab.ask([with_probability(sample_call(probability, 1000, 50), probability)])
        == [`{"reply":"sample","id":"` + probability + `","off_curve":[],"ranges":` + ranges + `}`]
    }
  })
}

test "a sequence is answered at its own probability, and not at its sample's" with scenarios {
  with_server(() => {
    var lab = Lab()
    cases = ranges_at + [("none", `[{"youngest":900,"oldest":1100,"probability":0.955572}]`)]
    sequences = cases.map(((probability, _)) => {
      call = sequence_call(probability, ["a"])
      if probability == "none" { call } else { with_probability(call, probability) }
    })

    sample = with_probability(sample_call("a", 1000, 50), "0.5")
    calls = if each(true, false) { sequences + [sample] } else { [sample] + sequences }
    expect lab.ask([usual_curve] + calls)[2..] == cases.map(((id, ranges)) => {
      `{"reply":"sequence","id":"`
        + id
        + `","samples":[`
        + `{"id":"a","off_curve":[],"ranges":`
        + ranges
        + `,"agreement":100.0}]}`
    })
  })
}

test "a phase that's sent before its samples is answered after them" with scenarios {
  with_server(() => {
    var lab = Lab()
    expect lab.ask([
      curve_call(straight(0, 2000, error: 10)),
      phase_call("p", "samples", ["e", "d", "c", "b", "a"]),
      sample_call("a", 1062, 30),
      sample_call("b", 1031, 25),
      sample_call("c", 1043, 35),
      sample_call("d", 1004, 30),
    ]).map(id_of) == ["curve", "a", "b", "c", "d"]

    [sample, phase] = lab.ask([sample_call("e", 987, 20)]) else panic("two replies are due")
    expect id_of(sample) == "e"
    expect phase.starts_with(`{"reply":"phase","id":"p","off_curve":[],`)
    expect phase.contains(`"start":[{"youngest":998,"oldest":1180,"probability":0.9545`)
    expect phase.contains(`"end":[{"youngest":871,"oldest":1040,"probability":0.9544`)
    expect phase.contains(`"duration":[{"shortest":0,"longest":278,"probability":0.9543`)
    expect phase.contains(`"samples":[{"id":"e","ranges":[{"youngest":961,"oldest":1041,`)
    expect phase.contains(`"agreement":111.0},{"id":"c",`)
  })
}

test "a phase that's too large is refused under its own id, and the connection goes on"
    with scenarios {
  with_server(() => {
    var lab = Lab()
    replies = lab.ask([
      curve_call(straight(0, 50_000, error: 10)),
      sample_call("a", 30_000, 100),
      sample_call("b", 20_000, 100),
      sample_call("c", 10_000, 100),
      phase_call("p", "samples", ["a", "b", "c"]),
    ])

    message = "the window is 9609 to 30391, and a phase's samples times the square of its window's "
      + "years may be 1000000000"
    expect replies[4..] == [refusal("p", "over_limit", message)]
    expect lab.ask([sample_call("d", 500, 50)])[0].starts_with(`{"reply":"sample","id":"d"`)
  })
}

fn printed(ranges: [Range]) -> Text {
  ranges
    .map(range => "{range.youngest} to {range.oldest} ({F64(range.probability).to_fixed(5)})")
    .join(", ")
}

test "a sample's ranges are rounded outward, and keep their probability" with scenarios {
  with_server(() => {
    replies = replies_on(straight(0, 2000, error: 10), [
      with_round_to(sample_call("a", 1062, 30), "10"),
      with_round_to(sample_call("b", 1062, 30), "5"),
      with_round_to(sample_call("c", 1062, 30), "1"),
      sample_call("d", 1062, 30),
      with_round_to(sample_call("e", 1033, 30), "10"),
      with_round_to(sample_call("f", 1057, 30), "10"),
    ])

    expect replies.flat_map(reply => years_of(reply.ranges))
      == [(990, 1130), (995, 1125), (999, 1125), (999, 1125), (970, 1100), (990, 1120)]
    expect replies[..4].all(reply => F64(reply.ranges[0].probability).is_near(0.95537, 1e-5))
    expect replies.all(reply => reply.off_curve == [])
  })
}

test "each peak is rounded, but never into the next" with scenarios {
  with_server(() => {
    [apart, close] = replies_on(three_peaks, [
      with_round_to(sample_call("a", 200, 10), "10"),
      with_round_to(sample_call("b", 275, 10), "10"),
    ]) else panic("two replies are due")

    expect printed(apart.ranges)
      == "170 to 230 (0.31863), 370 to 430 (0.31863), 570 to 630 (0.31863)"
    expect years_of(close.ranges) == [(250, 297), (303, 350), (650, 700)]
    expect apart.off_curve + close.off_curve == []
  })
}

test "years below zero are rounded outward too" with scenarios {
  with_server(() => {
    replies = replies_on(
      [(-200, 0.0, 5.0), (300, 500.0, 5.0)],
      [
        with_round_to(sample_call("a", 165, 10), "10"),
        with_round_to(sample_call("b", 195, 10), "10"),
      ],
    )

    expect replies.flat_map(reply => years_of(reply.ranges)) == [(-60, -10), (-30, 20)]
    expect replies.all(reply => reply.off_curve == [])
  })
}

test "rounding stops at the curve's ends, and reaching one that way raises no flag" with scenarios {
  with_server(() => {
    replies = replies_on(straight(3, 97), [
      with_round_to(sample_call("a", 10, 1), "10"),
      with_round_to(sample_call("b", 90, 1), "10"),
      with_round_to(sample_call("c", 4, 1), "10"),
    ])

    expect replies.flat_map(reply => years_of(reply.ranges)) == [(3, 20), (80, 97), (3, 10)]
    expect replies.map(reply => reply.off_curve.join(",")) == ["", "", "young"]
  })
}

test "a sequence is rounded by its own round_to, and not by its samples'" with scenarios {
  with_server(() => {
    [a, b, c, rounded, exact] = replies_on(straight(0, 2000, error: 10), [
      with_round_to(sample_call("a", 1100, 30), "10"),
      with_round_to(sample_call("b", 1190, 25), "10"),
      with_round_to(sample_call("c", 1010, 30), "10"),
      with_round_to(sequence_call("s", ["a", "b", "c"]), "5"),
      sequence_call("t", ["a", "b", "c"]),
    ]) else panic("five replies are due")

    expect years_of(a.ranges + b.ranges + c.ranges) == [(1030, 1170), (1130, 1250), (940, 1080)]
    expect rounded.samples.map(member => printed(member.ranges))
      == ["1115 to 1205 (0.95486)", "1100 to 1190 (0.95430)", "945 to 1075 (0.95553)"]
    expect rounded.samples.map(member => member.agreement) == [33.8, 49.2, 100.0]
    expect exact.samples.flat_map(member => years_of(member.ranges))
      == [(1117, 1204), (1104, 1188), (947, 1073)]
    expect ([a, b, c] + rounded.samples + exact.samples).all(date => date.off_curve == [])
  })
}

test "every list of ranges in a phase is rounded" with scenarios {
  with_server(() => {
    phase = replies_on(straight(0, 2000, error: 10), [
      sample_call("a", 1062, 30),
      sample_call("b", 1031, 25),
      sample_call("c", 987, 20),
      with_round_to(phase_call("p", "samples", ["a", "b", "c"]), "10"),
    ])[3]

    expect printed(phase.start) == "990 to 1550 (0.95408)"
    expect printed(phase.end) == "490 to 1050 (0.95403)"
    expect printed(phase.durations()) == "0 to 920 (0.95414)"
    expect phase.samples.flat_map(member => years_of(member.ranges))
      == [(990, 1110), (980, 1080), (950, 1040)]
    expect phase.samples.map(member => member.agreement) == [95.4, 104.6, 95.0]
    expect phase.off_curve == []
  })
}

test "a phase is rounded beyond its window, but not beyond the curve or its span" with scenarios {
  field = each("samples", "deepest_first")
  with_server(() => {
    ids: List<Text> = ["a", "b", "c"]
    call = with_round_to(with_probability(phase_call("p", field, ids), "1"), "10")
    calls = ids.map(id => sample_call(id, 50, 1)) + [call]
    phase = replies_on(straight(3, 97), calls)[3]

    // The window is 46 to 54.
    expect phase.samples.flat_map(member => years_of(member.ranges)) == List.filled(3, (40, 60))
    expect years_of(phase.start + phase.end) == [(40, 97), (3, 60)]
    expect years_of(phase.durations()) == [(0, 94)]
  })
}

// Returns the reply to a phase of "0", "1" and so on, whose samples repeat these three
// measurements. None of the samples is flagged by itself.
fn phase_between(youngest: Int, oldest: Int, call: Str, count: Size = 3) -> Heard {
  measurements: List<Dated> = [(1062, 30), (1031, 25), (987, 20)]
  samples = List.filled_by(count, at => {
    (age, error) = measurements[at % 3]
    sample_call("{at}", age, error)
  })

  replies = replies_on(straight(youngest, oldest, error: 10), samples + [call])
  expect replies[..count].all(reply => reply.reply == "sample" and reply.off_curve == [])
  replies[count]
}

fn Heard.summary(self) -> Text {
  "{@off_curve.join(",")}: start {years_of(@start)}, end {years_of(@end)}"
}

test "a phase is flagged if its start or end is still likely where the curve stops" with scenarios {
  call = phase_call("p", "samples", ["0", "1", "2"])
  with_server(() => {
    expect phase_between(0, 1200, call).summary() == "old: start [(1011, 1188)], end [(657, 1046)]"
    expect phase_between(800, 2000, call).summary()
      == "young: start [(991, 1420)], end [(827, 1031)]"
    expect phase_between(800, 1200, call).summary()
      == "young,old: start [(1008, 1184)], end [(837, 1034)]"

    narrow = phase_between(0, 1200, with_round_to(with_probability(call, "0.683"), "10"))
    expect narrow.off_curve == ["old"] and years_of(narrow.start) == [(1020, 1130)]

    ordered = phase_between(0, 1200, phase_call("p", "deepest_first", ["0", "1", "2"]))
    expect ordered.off_curve == ["old"] and years_of(ordered.start) == [(1023, 1194)]
  })
}

test "a phase is flagged at 1/59 as likely, but not at 1/131 or with more samples" with scenarios {
  call = phase_call("p", "samples", ["0", "1", "2"])
  with_server(() => {
    expect phase_between(0, 1700, call).off_curve == ["old"]
    expect phase_between(0, 2000, call).off_curve == []

    ids = List.filled_by(12, at => "{at}")
    twelve = phase_between(0, 1200, phase_call("p", "samples", ids), count: 12)
    expect twelve.off_curve == [] and years_of(twelve.start) == [(1012, 1103)]
  })
}

test "a call with a bad round_to is refused, and spoils a sequence that names it" with scenarios {
  round_to = each("0", "2", "-5", "100", "2.5", `"10"`, "null")
  with_server(() => {
    replies = replies_on(straight(0, 2000, error: 10), [
      with_round_to(sample_call("a", 1062, 50), round_to),
      with_round_to(sequence_call("s", ["x"]), round_to),
      with_round_to(phase_call("p", "samples", ["x", "y", "z"]), round_to),
      sequence_call("t", ["a"]),
    ])

    expect replies.map(reply => reply.code) == ["bad_call", "bad_call", "bad_call", "bad_member"]
  })
}

test "laboratories that use the same ids at once each get their own replies, once" with scenarios {
  with_server(() => {
    batches = simulate(only: [], () => tasks.map_index(3, number => {
      var lab = Lab()
      replies = lab.ask([
        usual_curve,
        sequence_call("s", ["a", "b"]),
        sequence_call("t", ["a"]),
        sample_call("b", 300, 50),
        sample_call("a", 1000 + number, 50),
        sample_call("d", 500, 50),
      ])
      (replies + lab.read()).sorted_by(id_of)
    }))

    for number, replies in batches {
      expect replies.map(id_of) == ["a", "b", "curve", "d", "s", "t"]
      expect replies.filter(reply => reply.contains(`"youngest":` + "{900 + number},")).map(id_of)
        == ["a", "s", "t"]
    }
  })
}

test "a refused call leaves the connection open" with scenarios {
  with_server(() => {
    var lab = Lab()
    expect lab.ask([`{"id":"a","call":"curve","points":[]}`])
      == [refusal("a", "bad_curve", "a curve needs at least two points")]
    expect lab.ask([`{"id":"b","call":"curve"}`])
      == [refusal("b", "bad_call", `\"points\": is needed`)]
    expect lab.ask([usual_curve, usual_curve])
      == [curve_reply, refusal("curve", "duplicate_id", "an earlier call has this id")]
  })
}

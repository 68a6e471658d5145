// Known answers for round_to.
import server/scenarios
import ../helpers { years_of }
import ../ranges { Range }
import ./lab { replies_on, with_server }
import /test/calls { phase_call, sample_call, sequence_call, with_probability, with_round_to }
import /test/curves { straight, three_peaks }

fn printed(ranges: [Range]) -> Text {
  ranges
    .map(range => "{range.youngest} to {range.oldest} ({F64(range.probability).to_fixed(5)})")
    .join(", ")
}

test "a sample's ranges are rounded outward, and keep their probability" with scenarios {
  with_server(() => {
    replies = replies_on(straight(0, 2000, error: 10), [
      with_round_to(sample_call("a", 1062, 30), "10"),
      with_round_to(sample_call("b", 1062, 30), "5"),
      with_round_to(sample_call("c", 1062, 30), "1"),
      sample_call("d", 1062, 30),
      with_round_to(sample_call("e", 1033, 30), "10"),
      with_round_to(sample_call("f", 1057, 30), "10"),
    ])

    expect replies.flat_map(reply => years_of(reply.ranges))
      == [(990, 1130), (995, 1125), (999, 1125), (999, 1125), (970, 1100), (990, 1120)]
    expect replies[..4].all(reply => F64(reply.ranges[0].probability).is_near(0.95537, 1e-5))
    expect replies.all(reply => reply.off_curve == [])
  })
}

test "each peak is rounded, but never into the next" with scenarios {
  with_server(() => {
    [apart, close] = replies_on(three_peaks, [
      with_round_to(sample_call("a", 200, 10), "10"),
      with_round_to(sample_call("b", 275, 10), "10"),
    ]) else panic("two replies are due")

    expect printed(apart.ranges)
      == "170 to 230 (0.31863), 370 to 430 (0.31863), 570 to 630 (0.31863)"
    expect years_of(close.ranges) == [(250, 297), (303, 350), (650, 700)]
    expect apart.off_curve + close.off_curve == []
  })
}

test "years below zero are rounded outward too" with scenarios {
  with_server(() => {
    replies = replies_on(
      [(-200, 0.0, 5.0), (300, 500.0, 5.0)],
      [
        with_round_to(sample_call("a", 165, 10), "10"),
        with_round_to(sample_call("b", 195, 10), "10"),
      ],
    )

    expect replies.flat_map(reply => years_of(reply.ranges)) == [(-60, -10), (-30, 20)]
    expect replies.all(reply => reply.off_curve == [])
  })
}

test "rounding stops at the curve's ends, and reaching one that way raises no flag" with scenarios {
  with_server(() => {
    replies = replies_on(straight(3, 97), [
      with_round_to(sample_call("a", 10, 1), "10"),
      with_round_to(sample_call("b", 90, 1), "10"),
      with_round_to(sample_call("c", 4, 1), "10"),
    ])

    expect replies.flat_map(reply => years_of(reply.ranges)) == [(3, 20), (80, 97), (3, 10)]
    expect replies.map(reply => reply.off_curve.join(",")) == ["", "", "young"]
  })
}

test "a sequence is rounded by its own round_to, and not by its samples'" with scenarios {
  with_server(() => {
    [a, b, c, rounded, exact] = replies_on(straight(0, 2000, error: 10), [
      with_round_to(sample_call("a", 1100, 30), "10"),
      with_round_to(sample_call("b", 1190, 25), "10"),
      with_round_to(sample_call("c", 1010, 30), "10"),
      with_round_to(sequence_call("s", ["a", "b", "c"]), "5"),
      sequence_call("t", ["a", "b", "c"]),
    ]) else panic("five replies are due")

    expect years_of(a.ranges + b.ranges + c.ranges) == [(1030, 1170), (1130, 1250), (940, 1080)]
    expect rounded.samples.map(member => printed(member.ranges))
      == ["1115 to 1205 (0.95486)", "1100 to 1190 (0.95430)", "945 to 1075 (0.95553)"]
    expect rounded.samples.map(member => member.agreement) == [33.8, 49.2, 100.0]
    expect exact.samples.flat_map(member => years_of(member.ranges))
      == [(1117, 1204), (1104, 1188), (947, 1073)]
    expect ([a, b, c] + rounded.samples + exact.samples).all(date => date.off_curve == [])
  })
}

test "every list of ranges in a phase is rounded" with scenarios {
  with_server(() => {
    phase = replies_on(straight(0, 2000, error: 10), [
      sample_call("a", 1062, 30),
      sample_call("b", 1031, 25),
      sample_call("c", 987, 20),
      with_round_to(phase_call("p", "samples", ["a", "b", "c"]), "10"),
    ])[3]

    expect printed(phase.start) == "990 to 1550 (0.95408)"
    expect printed(phase.end) == "490 to 1050 (0.95403)"
    expect printed(phase.durations()) == "0 to 920 (0.95414)"
    expect phase.samples.flat_map(member => years_of(member.ranges))
      == [(990, 1110), (980, 1080), (950, 1040)]
    expect phase.samples.map(member => member.agreement) == [95.4, 104.6, 95.0]
    expect phase.off_curve == []
  })
}

test "a phase is rounded beyond its window, but not beyond the curve or its span" with scenarios {
  field = each("samples", "deepest_first")
  with_server(() => {
    ids: List<Text> = ["a", "b", "c"]
    call = with_round_to(with_probability(phase_call("p", field, ids), "1"), "10")
    calls = ids.map(id => sample_call(id, 50, 1)) + [call]
    phase = replies_on(straight(3, 97), calls)[3]

    // The window is 46 to 54.
    expect phase.samples.flat_map(member => years_of(member.ranges)) == List.filled(3, (40, 60))
    expect years_of(phase.start + phase.end) == [(40, 97), (3, 60)]
    expect years_of(phase.durations()) == [(0, 94)]
  })
}

test "a call with a bad round_to is refused, and spoils a sequence that names it" with scenarios {
  round_to = each("0", "2", "-5", "100", "2.5", `"10"`, "null")
  with_server(() => {
    replies = replies_on(straight(0, 2000, error: 10), [
      with_round_to(sample_call("a", 1062, 50), round_to),
      with_round_to(sequence_call("s", ["x"]), round_to),
      with_round_to(phase_call("p", "samples", ["x", "y", "z"]), round_to),
      sequence_call("t", ["a"]),
    ])

    expect replies.map(reply => reply.code) == ["bad_call", "bad_call", "bad_call", "bad_member"]
  })
}

// Known answers for samples and sequences.
import server/scenarios
import ../curve { Point }
import ../helpers { years_of }
import ../ranges { Range }
import ./lab { Lab, replies_on, usual_curve, with_server }
import ./replies { curve_reply, refusal }
import /test/calls { sample_call, sequence_call, with_probability }
import /test/curves { straight, three_peaks }

test "a sample is answered at once, if there's a curve" with scenarios {
  with_server(() => {
    var lab = Lab()
    expect lab.ask([`{"id":"a","call":"sample","age":1000,"error":50}`, usual_curve])
      == [refusal("a", "no_curve", "send a curve first"), curve_reply]
    expect lab.ask([`{"id":"b","call":"sample","age":1000,"error":50}`]) == [
      `{"reply":"sample","id":"b","off_curve":[],`
        + `"ranges":[{"youngest":900,"oldest":1100,"probability":0.955572}]}`,
    ]
  })
}

test "a flat stretch of curve is reported whole" with scenarios {
  flat: List<Point> = [(0, 0.0, 10.0), (400, 400.0, 10.0), (600, 400.0, 10.0), (1000, 800.0, 10.0)]
  with_server(() => {
    [narrow, usual] = replies_on(flat, [
      with_probability(sample_call("a", 400, 20), "0.1"),
      sample_call("b", 400, 20),
    ]) else panic("two replies are due")

    expect narrow.ranges == [Range { youngest: 400, oldest: 600, probability: 0.785003 }]
    expect usual.ranges == [Range { youngest: 372, oldest: 628, probability: 0.955688 }]
    expect narrow.off_curve + usual.off_curve == []
  })
}

test "a sample that runs off the curve is flagged, and one that misses it has no ranges"
    with scenarios {
  with_server(() => {
    var lab = Lab()
    replies = lab.ask([
      usual_curve,
      sample_call("a", 30, 50),
      sample_call("b", 2100, 50),
      sample_call("d", 2500, 50),
    ])
    expect replies[1].contains(`"off_curve":["young"],"ranges":[{"youngest":0,`)
    expect replies[2].contains(`"off_curve":["old"]`) and replies[2].contains(`"oldest":2000,`)
    expect replies[3]
      == refusal("d", "off_curve", "the sample is wholly beyond the curve's old end")
  })
}

test "a curve that stops before a sample's other peaks can't flag them" with scenarios {
  with_server(() => {
    calls: List<Text> = [sample_call("a", 200, 10)]
    short = replies_on(straight(0, 300, error: 5), calls)[0]
    expect short.ranges == [Range { youngest: 178, oldest: 222, probability: 0.955899 }]
    expect short.off_curve == []

    whole = replies_on(three_peaks, calls)[0]
    expect whole.ranges[0] == Range { youngest: 178, oldest: 222, probability: 0.318633 }
  })
}

test "a sample that's very far from both of the years beside it is still answered" with scenarios {
  with_server(() => {
    var lab = Lab()
    expect lab.ask([
      `{"id":"c","call":"curve","points":[[0,-1000000,0],[1,1000000,0]]}`,
      `{"id":"a","call":"sample","age":0,"error":0.001}`,
    ])[1..]
      == [
        `{"reply":"sample","id":"a","off_curve":["young","old"],`
          + `"ranges":[{"youngest":0,"oldest":1,"probability":1.000000}]}`,
      ]
  })
}

test "a sequence is answered when its last sample arrives, and keeps their flags" with scenarios {
  with_server(() => {
    var lab = Lab()
    expect lab.ask([usual_curve, sequence_call("s", ["a", "b"])]) == [curve_reply]
    expect lab.ask([sample_call("b", 30, 50)]).size == 1
    expect lab.ask([sample_call("a", 1000, 50)])[1..] == [
      `{"reply":"sequence","id":"s","samples":[`
        + `{"id":"a","off_curve":[],`
        + `"ranges":[{"youngest":900,"oldest":1100,"probability":0.955572}],"agreement":100.0},`
        + `{"id":"b","off_curve":["young"],`
        + `"ranges":[{"youngest":0,"oldest":122,"probability":0.955896}],"agreement":100.0}]}`,
    ]
    expect lab.ask([sequence_call("t", ["b", "a"])])
      == [refusal("t", "impossible_sequence", "a is too old to lie above the samples before it")]
  })
}

test "a sample that its sequence pushes to the curve's end is flagged there" with scenarios {
  with_server(() => {
    var lab = Lab()
    alone = lab.ask([usual_curve, sample_call("a", 1790, 50), sample_call("b", 2150, 50)])
    expect alone[1].contains(`"id":"a","off_curve":[]`)
    expect lab.ask([sequence_call("s", ["a", "b"])])[0].contains(`"id":"a","off_curve":["old"]`)
  })
}

test "a sample that's pushed off the curve is flagged, though its range stops short"
    with scenarios {
  with_server(() => {
    var lab = Lab()

    // If the curve went on, the range of a would be 1861 to 2005.
    _ = lab.ask([usual_curve, sample_call("a", 1790, 50), sample_call("b", 2060, 50)])
    expect lab.ask([sequence_call("s", ["a", "b"])])[0]
      .contains(`"id":"a","off_curve":["old"],"ranges":[{"youngest":1869,"oldest":1997,`)
  })
}

test "an order that could only hold beyond the curve is impossible" with scenarios {
  short: List<Point> = [(0, 800.0, 5.0), (200, 1000.0, 5.0), (500, 700.0, 5.0)]
  calls: List<Text> = [
    sample_call("a", 1000, 10),
    sample_call("b", 740, 10),
    sequence_call("s", ["a", "b"]),
  ]
  with_server(() => {
    [a, b, refused] = replies_on(short, calls) else panic("three replies are due")
    expect years_of(a.ranges) == [(178, 222)] and a.off_curve == ["old"]
    expect years_of(b.ranges) == [(438, 482)] and b.off_curve == ["young", "old"]
    expect refused.code == "impossible_sequence"

    [deeper, higher] = replies_on(short + [(1000, 1200.0, 5.0)], calls)[2].samples
      else panic("the sequence has two samples")
    expect years_of(deeper.ranges) == [(778, 822)] and deeper.off_curve == []
    expect years_of(higher.ranges) == [(438, 482), (518, 562)] and higher.off_curve == ["young"]
    expect deeper.agreement == 100 and higher.agreement == 100
  })
}

// A probability, and the range that it gives an age of 1000 on the straight curve. Each holds the
// normal distribution's area to half a year beyond its ends, and a year less each way falls short.
// The third is rounded up to 0.687513, which the second's range just misses.
const ranges_at: List<(Text, Text)> = [
  ("0.000001", `[{"youngest":1000,"oldest":1000,"probability":0.007978}]`),
  ("0.683", `[{"youngest":950,"oldest":1050,"probability":0.687512}]`),
  ("0.6875121", `[{"youngest":949,"oldest":1051,"probability":0.696998}]`),
  ("0.997", `[{"youngest":852,"oldest":1148,"probability":0.997022}]`),
]

test "a sample is answered at the probability that it asks for" with scenarios {
  with_server(() => {
    var lab = Lab()
    _ = lab.ask([usual_curve])
    for (probability, ranges) in ranges_at {
      expect lab.ask([with_probability(sample_call(probability, 1000, 50), probability)])
        == [`{"reply":"sample","id":"` + probability + `","off_curve":[],"ranges":` + ranges + `}`]
    }
  })
}

test "a sequence is answered at its own probability, and not at its sample's" with scenarios {
  with_server(() => {
    var lab = Lab()
    cases = ranges_at + [("none", `[{"youngest":900,"oldest":1100,"probability":0.955572}]`)]
    sequences = cases.map(((probability, _)) => {
      call = sequence_call(probability, ["a"])
      if probability == "none" { call } else { with_probability(call, probability) }
    })

    sample = with_probability(sample_call("a", 1000, 50), "0.5")
    calls = if each(true, false) { sequences + [sample] } else { [sample] + sequences }
    expect lab.ask([usual_curve] + calls)[2..] == cases.map(((id, ranges)) => {
      `{"reply":"sequence","id":"`
        + id
        + `","samples":[`
        + `{"id":"a","off_curve":[],"ranges":`
        + ranges
        + `,"agreement":100.0}]}`
    })
  })
}

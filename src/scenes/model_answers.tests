// Compares the replies to drawn batches with the plain model.
import random
import tasks
import server/scenarios
import ../curve { Point }
import ../helpers { points_of }
import ../model { Dated }
import ../protocol { DurationRange }
import ./drawn_calls { DrawnCall, draw_calls }
import ./lab { Lab, replies_on, with_server }
import ./replies { Heard }
import /test/calls { curve_call, with_round_to }

// Checks the reply to a call that was the first with its id. `firsts` has all such calls.
fn Heard.expect_answers(self, call: DrawnCall, firsts: Map<Text, DrawnCall>, curve: [Dated]) {
  wanted = call.probability else 0.954
  match call.ask {
    :garbled => expect @code == "bad_call"
    :sample(sample) if model.misses(curve, sample) => expect @code == "off_curve"
    :sample(sample) => {
      expect @reply == "sample"
      model.expect_likeliest(@ranges, model.alone(curve, sample), wanted)
      expect @off_curve == model.flags(curve, sample, @ranges, [])
    }
    :group(kind, names) => {
      arrived = names.filter_map(name => firsts.get(name)?.ask)
      dated = arrived.filter_map(ask => {
        if ask is :sample(sample) and not model.misses(curve, sample) { sample } else { none }
      })

      if Set.of(names).size < names.size or (kind is :phase(_) and names.size < 3) {
        expect @code == "bad_call"
      } else if dated.size < arrived.size {
        expect @code == "bad_member"
      } else if dated.size < names.size {
        expect @code == "incomplete_sequence"
      } else if kind is not :phase(:unknown) and not model.is_possible(curve, dated) {
        expect @code == "impossible_sequence"
      } else {
        expect @samples.map(member => member.id) == names
        match kind {
          :sequence => @expect_sequence(curve, dated, wanted)
          :phase(order) => @expect_phase(curve, dated, order is :deepest_first, wanted)
        }
      }
    }
  }
}

fn Heard.expect_sequence(self, curve: [Dated], dated: [Dated], wanted: F64) {
  expect @reply == "sequence"
  for at, probabilities in model.in_sequence(curve, dated) {
    member = @samples[at]
    model.expect_likeliest(member.ranges, probabilities, wanted)
    model.expect_agreement(member.agreement, model.alone(curve, dated[at]), probabilities)
    pushed = model.pushed_off(curve, dated, at)
    expect member.off_curve == model.flags(curve, dated[at], member.ranges, pushed)
  }
}

fn Heard.expect_phase(self, curve: [Dated], dated: [Dated], is_ordered: Bool, wanted: F64) {
  expect @reply == "phase"

  expected = model.in_phase(curve, dated, is_ordered)
  expect @off_curve == model.phase_flags(curve, dated, expected, @start + @end)
  model.expect_likeliest(@start, expected.start, wanted)
  model.expect_likeliest(@end, expected.end, wanted)
  model.expect_likeliest(@durations(), expected.duration, wanted)
  for at, member in @samples {
    model.expect_likeliest(member.ranges, expected.samples[at], wanted)
    model.expect_agreement(member.agreement, model.alone(curve, dated[at]), expected.samples[at])
  }
}

test "two laboratories at once get the model's reply to each call, once" (seed: u32)
    with scenarios {
  var rng = random.new(seed)
  batches = List.filled_by(2, _ => {
    curve = List.filled_by(40, year => (4 * year + rng.below(50), rng.below(8)))
    (curve, draw_calls(edit rng))
  })

  with_server(() => {
    received = tasks.map(batches, ((curve, calls)) => {
      var lab = Lab()

      // The bad line ends the connection, which settles the sequences that are still waiting.
      lab.ask([curve_call(points_of(curve))] + calls.map(call => call.line()) + ["end"])
    })

    for at, (curve, calls) in batches {
      lines = received[at]
      expect lines.size == calls.size + 3 and lines.last() == "closed"
      replies = lines[1..=calls.size].map(line => Heard(line))

      var firsts = Map<Text, DrawnCall>()
      for call in calls { _ = firsts.get_or_insert(call.id, call) }
      for id, call in firsts {
        own = replies.filter(reply => reply.id == id)
        expect own.size == calls.count(other => other.id == id)
        answers = own.filter(reply => reply.code != "duplicate_id")
        expect answers.size == 1
        answers[0].expect_answers(call, firsts, curve)
      }
    }
  })
}

// The same reply, with each list of ranges rounded by the model.
fn Heard.rounded(self, step: Int, youngest: Int, oldest: Int) -> Heard {
  duration = model.rounded(@durations(), step, 0, oldest - youngest).map(range => {
    DurationRange {
      shortest: range.youngest,
      longest: range.oldest,
      probability: range.probability,
    }
  })

  Heard {
    ..self,
    ranges: model.rounded(@ranges, step, youngest, oldest),
    start: model.rounded(@start, step, youngest, oldest),
    end: model.rounded(@end, step, youngest, oldest),
    duration,
    samples: @samples.map(member => member.rounded(step, youngest, oldest)),
  }
}

test "round_to changes only the ends of its own call's ranges, as the model does" (seed: u32)
    with scenarios {
  var rng = random.new(seed)
  youngest = rng.between(-60, 20)
  oldest = youngest + rng.between(30, 50)
  points = List<Point>.filled_by(oldest - youngest + 1, at => {
    (youngest + at, F64(4 * at + rng.below(50)), 3.0)
  })

  calls = draw_calls(edit rng)
  steps = calls.map(_ => [1, 5, 10][rng.below(3)])
  plain = calls.map(call => call.line())
  rounding = List.filled_by(calls.size, at => with_round_to(plain[at], "{steps[at]}"))

  with_server(() => {
    exact = replies_on(points, plain)
    rounded = replies_on(points, rounding)
    expected = exact.map(reply => {
      first = calls.find_where(call => call.id == reply.id) else panic("a reply has a call's id")
      reply.rounded(steps[first], youngest, oldest)
    })

    expect rounded.sorted_by(reply => (reply.id[..], reply.code[..]))
      == expected.sorted_by(reply => (reply.id[..], reply.code[..]))
  })
}

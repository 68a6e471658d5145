// All that one connection has sent, and the rules for answering it. Nothing here waits.
import ./curve { Curve, Measurement, Point, max_span }
import ./dating
import ./protocol {
  Answer, Call, Content, CurveSpan, Id, Refusal, Reply, SampleDate, SampleRequest,
}

pub const max_calls = 100_000

pub type Batch { curve: Curve? = none, ids: Set<Id> = Set() }

pub fn Batch.new() -> Batch { Batch {} }

// Returns the call's reply. Fails if the batch can take no more calls.
pub fn Batch.receive(edit self, call: Call) -> Reply fails Refusal {
  if @ids.size >= max_calls {
    fail Refusal { code: :over_limit, message: "a connection may make {max_calls} calls" }
  }

  if not @ids.add(call.id) {
    refusal = Refusal { code: :duplicate_id, message: "an earlier call has this id" }
    return Reply { id: call.id, answer: :refused(refusal) }
  }

  Reply { id: call.id, answer: @answer(call.content) catch refusal { :refused(refusal) } }
}

fn Batch.answer(edit self, content: Content) -> Answer fails Refusal {
  match content {
    :valid(:curve(request)) => :curve(@set_curve(request.points))
    :valid(:sample(request)) => :sample(@date_sample(request))
    :malformed(reason) => fail Refusal { code: :bad_call, message: reason }
  }
}

// A batch has one curve, so that a sequence never mixes dates from two.
fn Batch.set_curve(edit self, points: [Point]) -> CurveSpan fails Refusal {
  if @curve is not none {
    fail Refusal { code: :second_curve, message: "this connection already has a curve" }
  }

  supplied = Curve(points) catch flaw {
    message: Text = match flaw {
      :too_few_points => "a curve needs at least two points"
      :repeated_year(year) => "the year {year} has more than one point"
      :too_long => "a curve may span {max_span} years"
    }

    fail Refusal { code: :bad_curve, message }
  }

  span = CurveSpan { youngest: supplied.youngest, oldest: supplied.oldest() }
  @curve = supplied
  span
}

fn Batch.date_sample(self, request: SampleRequest) -> SampleDate fails Refusal {
  calibration = @curve else fail Refusal { code: :no_curve, message: "send a curve first" }
  measurement = Measurement { age: request.age, error: request.error }
  if calibration.end_missed(measurement) is some(end) {
    fail Refusal {
      code: :off_curve,
      message: "the sample is wholly beyond the curve's {end.name} end",
    }
  }

  alone = dating.calibrate(calibration, measurement)
  SampleDate {
    off_curve: calibration.ends_run_off(measurement),
    ranges: alone.likeliest(protocol.wanted(request.probability)),
  }
}

// The calls and the replies. Each is a JSON object on a line of its own.
import format { Flat }
import json { Json }
import ./curve { Age, End, Point, SampleError }
import ./order { Order }
import ./ranges { Agreement, Probability, Range, Wanted }
import ./rounding { RoundTo }

// The name that a client gives a call.
pub type Id = Text where 1 <= it.size <= 100, "must be 1 to 100 bytes"

// The ids of a sequence's sample calls.
pub type Names = List<Id> where 1 <= it.size <= 1000, "must name 1 to 1000 samples"

// The ids of a phase's sample calls.
pub type PhaseNames = List<Id> where 3 <= it.size <= 1000, "must name 3 to 1000 samples"

// A probability as a client sends it, with any number of digits.
pub type Fraction = F64 where 0 < it <= 1, "must be above 0 and at most 1"

const two_sigma: Fraction = 0.954

pub type Request =
  | curve(CurveRequest)
  | sample(SampleRequest)
  | sequence(SequenceRequest)
  | phase(PhaseRequest)

pub Request is Json { tag = :member("call") }

pub data CurveRequest { points: List<Point> }

pub data SampleRequest {
  age: Age,
  error: SampleError,
  probability: Fraction = two_sigma,
  round_to: RoundTo = 1,
}

pub data SequenceRequest {
  deepest_first: Names,
  probability: Fraction = two_sigma,
  round_to: RoundTo = 1,
}

pub data PhaseRequest {
  samples: PhaseNames? = none,
  deepest_first: PhaseNames? = none,
  probability: Fraction = two_sigma,
  round_to: RoundTo = 1,
} where (samples is none) != (deepest_first is none), "needs just one of samples and deepest_first"

pub PhaseRequest is Json { null_is_none = false }

// What a sequence call or a phase call asks for.
pub data GroupRequest { kind: GroupKind, names: List<Id>, probability: Fraction, round_to: RoundTo }
pub type GroupKind = sequence | phase(Order)

pub type Answer =
  | curve(CurveSpan)
  | sample(SampleDate)
  | sequence(SequenceDates)
  | phase(PhaseDates)
  | refused(Refusal)

pub Answer is Json { tag = :member("reply") }

pub data CurveSpan { youngest: Int, oldest: Int }
pub data SampleDate { off_curve: List<End>, ranges: List<Range> }
pub data SequenceDates { samples: List<DateInSequence> }
pub data DateInSequence { id: Id, off_curve: List<End>, ranges: List<Range>, agreement: Agreement }

pub data PhaseDates {
  off_curve: List<End>,
  start: List<Range>,
  end: List<Range>,
  duration: List<DurationRange>,
  samples: List<DateInPhase>,
}

pub data DurationRange { shortest: Int, longest: Int, probability: Probability }
pub data DateInPhase { id: Id, ranges: List<Range>, agreement: Agreement }

// The code is for programs, and the message is for people.
pub data Refusal { code: Code, message: Text }

pub type Code =
  | bad_line
  | bad_call
  | duplicate_id
  | over_limit
  | server_full
  | shutting_down
  | idle
  | bad_curve
  | second_curve
  | no_curve
  | off_curve
  | bad_member
  | incomplete_sequence
  | impossible_sequence

// A call that's malformed apart from its id can still be answered.
pub data Call { id: Id, content: Content }
pub type Content = valid(Request) | malformed(reason: Text)

// A reply with no id is about the whole connection.
pub data Reply { id: Id?, answer: Answer }

data IdOnly is Json { id: Id }
data CallLine is Json { id: Id, request: Flat<Request> }
data ReplyLine is Json { id: Id?, answer: Flat<Answer> }

// Fails if the line isn't a JSON object with an id.
pub fn parse_call(line: [u8]) -> Call fails Refusal {
  call = json.decode_strict<CallLine>(line) catch flaw {
    named = json.decode_strict<IdOnly>(line, ignores_unknown_names: true) catch e {
      fail Refusal { code: :bad_line, message: "{e}" }
    }

    return Call { id: named.id, content: :malformed("{flaw}") }
  }

  Call { id: call.id, content: :valid(call.request.value) }
}

pub fn SequenceRequest.group(self) -> GroupRequest {
  GroupRequest {
    kind: :sequence,
    names: @deepest_first,
    probability: @probability,
    round_to: @round_to,
  }
}

pub fn PhaseRequest.group(self) -> GroupRequest {
  order: Order = if @samples is none { :deepest_first } else { :unknown }
  names = @samples else @deepest_first else panic("a phase has one of the two")
  GroupRequest { kind: :phase(order), names, probability: @probability, round_to: @round_to }
}

pub fn GroupKind.noun(self) -> Str {
  match self {
    :sequence => "sequence"
    :phase(_) => "phase"
  }
}

// Rounds up, so that ranges never hold less than the client asked for.
pub fn wanted(probability: Fraction) -> Wanted {
  Probability.from_float(probability, :ceiling) else panic("it's at most 1")
}

pub fn Reply.line(self) -> Text {
  json.encode(ReplyLine { id: @id, answer: Flat(@answer) }) + "\n"
}

pub fn refuse(id: Id, code: Code, message: Str) -> Reply {
  Reply { id, answer: :refused(Refusal { code, message }) }
}

// The reply that says why a connection is being closed.
pub fn goodbye(refusal: Refusal) -> Reply { Reply { id: none, answer: :refused(refusal) } }

// A sequence call whose samples have all been dated. It holds all that its reply depends on.
import ./curve { Curve, Measurement }
import ./dating
import ./protocol { Answer, Id, RefinedDate, Refusal, Reply, SequenceDates }
import ./ranges { Wanted }
import ./sequence { BadSequence, max_ranges }

pub data Member { id: Id, measurement: Measurement }

// The members are deepest first.
pub data Group { id: Id, curve: Frozen<Curve>, members: List<Member>, wanted: Wanted }

pub fn Group.refine(self) -> Reply {
  answer = Answer.sequence(@dates()) catch flaw { :refused(@refusal(flaw)) }
  Reply { id: @id, answer }
}

fn Group.dates(self) -> SequenceDates {
  refined = sequence.refine(@curve.value, @members.map(member => member.measurement), @wanted)
  samples = List.filled_by(@members.size, at => RefinedDate {
    id: @members[at].id,
    off_curve: dating.flags(@curve.value, @members[at].measurement, refined[at]),
    ranges: refined[at],
  })

  SequenceDates { samples }
}

fn Group.refusal(self, flaw: BadSequence) -> Refusal {
  match flaw {
    :impossible(at) => Refusal {
      code: :impossible_sequence,
      message: "{@members[at].id} is too old to lie above the samples before it",
    }
    :too_many_ranges => Refusal {
      code: :over_limit,
      message: "a sequence may have {max_ranges} ranges",
    }
  }
}

// A sequence call whose samples have all been dated. It holds all that its reply depends on.
import ./curve { Curve, Measurement }
import ./dating { are_flags }
import ./protocol { Answer, Id, RefinedDate, Refusal, Reply, SequenceDates }
import ./ranges { Wanted, are_well_formed }
import ./sequence {
  BadSequence, Refined, has_too_many_ranges, is_possible, max_ranges, plain_agreement,
  plain_pushed_off, plain_ranges,
}

pub data Member { id: Id, measurement: Measurement }

// The members are deepest first.
pub data Group { id: Id, curve: Frozen<Curve>, members: List<Member>, wanted: Wanted }

pub fn Group.refine(self) -> Reply {
  claim result.id == @id

  // It's refined if its order is possible, and otherwise refused. Only the limit on ranges can
  // get it some other refusal.
  claim match result.answer {
    :sequence(dates) => is_possible(@curve.value, @measurements()) and @are_dates(dates.samples)
    :refused(Refusal { code: :impossible_sequence, .. }) =>
      not is_possible(@curve.value, @measurements())
    :refused(Refusal { code: :over_limit, .. }) =>
      has_too_many_ranges(@curve.value, @measurements(), @wanted)
    else => false
  }

  answer = Answer.sequence(@dates()) catch flaw { :refused(@refusal(flaw)) }
  Reply { id: @id, answer }
}

// Whether each member, in order, has its own ranges at the group's probability, their flags and its
// own agreement.
spec fn Group.are_dates(self, dates: [RefinedDate]) -> Bool {
  dates.size == @members.size and every at, date in dates {
    date.id == @members[at].id
      and date.ranges == plain_ranges(@curve.value, @measurements(), at, @wanted)
      and are_well_formed(date.ranges, @curve.youngest, @curve.oldest(), @wanted)
      and date.agreement == plain_agreement(@curve.value, @measurements(), at)
      and are_flags(
        date.off_curve,
        @curve.value,
        @members[at].measurement,
        date.ranges,
        plain_pushed_off(@curve.value, @measurements(), at),
      )
  }
}

fn Group.measurements(self) -> List<Measurement> {
  claim result.size == @members.size
  claim every at, member in @members { identical(result[at], member.measurement) }

  @members.map(member => member.measurement)
}

fn Group.dates(self) -> SequenceDates {
  refined = sequence.refine(@curve.value, @measurements(), @wanted)
  samples = List.filled_by(@members.size, at => {
    Member { id, measurement } = @members[at]
    Refined { ranges, agreement, pushed_off } = refined[at]
    off_curve = dating.flags(@curve.value, measurement, ranges, pushed_off)
    RefinedDate { id, off_curve, ranges, agreement }
  })

  SequenceDates { samples }
}

fn Group.refusal(self, flaw: BadSequence) -> Refusal {
  match flaw {
    :impossible(at) => Refusal {
      code: :impossible_sequence,
      message: "{@members[at].id} is too old to lie above the samples before it",
    }
    :too_many_ranges => Refusal {
      code: :over_limit,
      message: "a sequence may have {max_ranges} ranges",
    }
  }
}

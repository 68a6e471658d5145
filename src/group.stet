// A sequence or a phase whose samples have all been dated. It holds all that its reply depends on.
import ./curve { Curve, Measurement }
import ./dating { are_flags }
import ./order { Order }
import ./phase { TooLarge, max_size }
import ./protocol {
  Answer, DateInPhase, DurationRange, GroupKind, Id, PhaseDates, RefinedDate, Refusal, Reply,
  SequenceDates,
}
import ./ranges { Range, Wanted, are_well_formed }
import ./sequence {
  BadSequence, Refined, has_too_many_ranges, is_possible, max_ranges, plain_agreement,
  plain_pushed_off, plain_ranges,
}

pub data Member { id: Id, measurement: Measurement }

// The members are in the order that the call named them.
pub data Group {
  id: Id,
  kind: GroupKind,
  curve: Frozen<Curve>,
  members: List<Member>,
  wanted: Wanted,
}

pub fn Group.refine(self) -> Reply {
  claim result.id == @id

  answer = match @kind {
    :sequence => @answer_as_sequence()
    :phase(order) => @answer_as_phase(order)
  }

  Reply { id: @id, answer }
}

fn Group.answer_as_sequence(self) -> Answer {
  // It's refined if its order is possible, and otherwise refused. Only the limit on ranges can
  // get it some other refusal.
  claim match result {
    :sequence(dates) => is_possible(@curve.value, @measurements()) and @are_dates(dates.samples)
    :refused(Refusal { code: :impossible_sequence, .. }) =>
      not is_possible(@curve.value, @measurements())
    :refused(Refusal { code: :over_limit, .. }) =>
      has_too_many_ranges(@curve.value, @measurements(), @wanted)
    else => false
  }

  Answer.sequence(@sequence_dates()) catch flaw { :refused(@refusal(flaw)) }
}

fn Group.answer_as_phase(self, order: Order) -> Answer {
  Answer.phase(@phase_dates(order)) catch flaw {
    :refused(match flaw {
      BadSequence(reason) => @refusal(reason)
      TooLarge(size) => too_large(size)
    })
  }
}

// Whether each member, in order, has its own ranges at the group's probability, their flags and its
// own agreement.
spec fn Group.are_dates(self, dates: [RefinedDate]) -> Bool {
  dates.size == @members.size and every at, date in dates {
    date.id == @members[at].id
      and date.ranges == plain_ranges(@curve.value, @measurements(), at, @wanted)
      and are_well_formed(date.ranges, @curve.youngest, @curve.oldest(), @wanted)
      and date.agreement == plain_agreement(@curve.value, @measurements(), at)
      and are_flags(
        date.off_curve,
        @curve.value,
        @members[at].measurement,
        date.ranges,
        plain_pushed_off(@curve.value, @measurements(), at),
      )
  }
}

fn Group.measurements(self) -> List<Measurement> {
  claim result.size == @members.size
  claim every at, member in @members { identical(result[at], member.measurement) }

  @members.map(member => member.measurement)
}

fn Group.sequence_dates(self) -> SequenceDates {
  refined = sequence.refine(@curve.value, @measurements(), @wanted)
  samples = List.filled_by(@members.size, at => {
    Member { id, measurement } = @members[at]
    Refined { ranges, agreement, pushed_off } = refined[at]
    off_curve = dating.flags(@curve.value, measurement, ranges, pushed_off)
    RefinedDate { id, off_curve, ranges, agreement }
  })

  SequenceDates { samples }
}

fn Group.phase_dates(self, order: Order) -> PhaseDates {
  // Floats round differently in another order, so the order of naming mustn't reach the sums.
  summed = match order {
    :unknown => @members.sorted_by(member => member.id)
    :deepest_first => copy @members
  }

  dated = phase.refine(@curve.value, summed.map(member => member.measurement), order, @wanted)
  samples = @members.map(member => {
    at = summed.find_where(other => other.id == member.id) else panic("every member is summed")
    DateInPhase {
      id: member.id,
      ranges: dated.samples[at].ranges,
      agreement: dated.samples[at].agreement,
    }
  })

  duration = dated.duration.map(as_duration)
  PhaseDates { off_curve: dated.off_curve, start: dated.start, end: dated.end, duration, samples }
}

fn as_duration(range: Range) -> DurationRange {
  DurationRange { shortest: range.youngest, longest: range.oldest, probability: range.probability }
}

fn Group.refusal(self, flaw: BadSequence) -> Refusal {
  match flaw {
    :impossible(at) => Refusal {
      code: :impossible_sequence,
      message: "{@members[at].id} is too old to lie above the samples before it",
    }
    :too_many_ranges => Refusal {
      code: :over_limit,
      message: "a {@kind.noun()} may have {max_ranges} ranges",
    }
  }
}

fn too_large(flaw: TooLarge) -> Refusal {
  Refusal {
    code: :over_limit,
    message: "the window is {flaw.window.youngest} to {flaw.window.oldest}, and a phase's samples "
      + "times the square of its window's years may be {max_size}",
  }
}

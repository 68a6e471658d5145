// A sequence or a phase whose samples have all been dated. It holds all that its reply depends on.
part group_spec

import ./curve { Curve, Measurement }
import ./dating { are_flags }
import ./group_rules { BadGroup, is_possible, max_ranges }
import ./order { Order }
import ./phase { Phase, is_impossible, is_over_limit, max_size }
import ./protocol {
  Answer, DateInPhase, DateInSequence, DurationRange, GroupKind, Id, PhaseDates, Refusal, Reply,
  SequenceDates,
}
import ./ranges { Range, Wanted, are_well_formed }
import ./rounding { RoundTo, are_rounded }
import ./sequence {
  SampleInSequence, has_too_many_ranges, plain_agreement, plain_pushed_off, plain_ranges,
}

pub data Member { id: Id, measurement: Measurement }

// The members are in the order that the call named them.
pub data Group {
  id: Id,
  kind: GroupKind,
  curve: Frozen<Curve>,
  members: List<Member>,
  wanted: Wanted,
  round_to: RoundTo = 1,
}

pub fn Group.refine(self) -> Reply {
  claim result.id == @id
  claim match @kind {
    :sequence => @is_sequence_answer(result.answer)
    :phase(:deepest_first) => @is_phase_answer(result.answer, :deepest_first)
    :phase(:unknown) => {
      answer = @sorted_by_id().answer_as_phase(:unknown)
      @sorted_by_id().is_phase_answer(answer, :unknown) and @is_relisting(result.answer, answer)
    }
  }

  answer = match @kind {
    :sequence => @answer_as_sequence()
    :phase(:deepest_first) => @answer_as_phase(:deepest_first)

    // Floats round differently in another order, so the order of naming mustn't reach the sums.
    :phase(:unknown) => @relisted(@sorted_by_id().answer_as_phase(:unknown))
  }

  Reply { id: @id, answer }
}

fn Group.answer_as_sequence(self) -> Answer {
  claim @is_sequence_answer(result)

  Answer.sequence(@sequence_dates()) catch flaw { :refused(@refusal(flaw)) }
}

fn Group.answer_as_phase(self, order: Order) -> Answer {
  claim @is_phase_answer(result, order)

  dated = phase.refine(@curve.value, @measurements(), order, @wanted) catch flaw {
    return :refused(@refusal(flaw))
  }

  :phase(@phase_dates(dated))
}

fn Group.measurements(self) -> List<Measurement> {
  claim result.size == @members.size
  claim every at, member in @members { identical(result[at], member.measurement) }

  @members.map(member => member.measurement)
}

fn Group.sequence_dates(self) -> SequenceDates {
  refined = sequence.refine(@curve.value, @measurements(), @wanted)
  samples = List.filled_by(@members.size, at => {
    Member { id, measurement } = @members[at]
    SampleInSequence { ranges, agreement, pushed_off } = refined[at]
    off_curve = dating.flags(@curve.value, measurement, ranges, pushed_off)
    DateInSequence { id, off_curve, ranges: @rounded(ranges), agreement }
  })

  SequenceDates { samples }
}

fn Group.phase_dates(self, dated: Phase) -> PhaseDates {
  claim if dated.is_well_formed(@curve.value, @wanted) { @are_phase_dates(result, dated) }

  samples = List.filled_by(@members.size, at => {
    sample = dated.samples[at]
    DateInPhase {
      id: @members[at].id,
      ranges: @rounded(sample.ranges),
      agreement: sample.agreement,
    }
  })

  span = @curve.oldest() - @curve.youngest
  duration = rounding.outward(dated.duration, @round_to, 0, span).map(range => {
    DurationRange {
      shortest: range.youngest,
      longest: range.oldest,
      probability: range.probability,
    }
  })

  PhaseDates {
    off_curve: dated.off_curve,
    start: @rounded(dated.start),
    end: @rounded(dated.end),
    duration,
    samples,
  }
}

fn Group.rounded(self, exact: [Range]) -> List<Range> {
  rounding.outward(exact, @round_to, @curve.youngest, @curve.oldest())
}

fn Group.sorted_by_id(self) -> Group {
  claim is_permutation(result.members, @members)
  claim identical(result, Group { ..self, members: result.members })

  Group { ..self, members: @members.sorted_by(member => member.id) }
}

// Lists a phase's samples in the order of these members.
fn Group.relisted(self, answer: Answer) -> Answer {
  claim @is_relisting(result, answer)

  :phase(dates) = answer else return answer
  samples = @members.map(member => {
    copy dates.samples.first_where(date => date.id == member.id) else panic("every member is dated")
  })

  :phase(PhaseDates { ..dates, samples })
}

fn Group.refusal(self, flaw: BadGroup) -> Refusal {
  match flaw {
    :impossible(at) => Refusal {
      code: :impossible_sequence,
      message: "{@members[at].id} is too old to lie above the samples before it",
    }
    :too_many_ranges => Refusal {
      code: :over_limit,
      message: "a {@kind.noun()} may have {max_ranges} ranges",
    }
    :too_large(window) => Refusal {
      code: :over_limit,
      message: "the window is {window.youngest} to {window.oldest}, and a phase's samples times "
        + "the square of its window's years may be {max_size}",
    }
  }
}

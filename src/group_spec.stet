// The terms that the claims on a group use. None of this is run.
part of group

// A sequence is refined if its order is possible, and otherwise refused. Only the limit on ranges
// can get it some other refusal.
spec fn Group.is_sequence_answer(self, answer: Answer) -> Bool {
  match answer {
    :sequence(dates) =>
      is_possible(@curve.value, @measurements()) and @are_sequence_dates(dates.samples)
    :refused(Refusal { code: :impossible_sequence, .. }) =>
      not is_possible(@curve.value, @measurements())
    :refused(Refusal { code: :over_limit, .. }) =>
      has_too_many_ranges(@curve.value, @measurements(), @wanted)
    else => false
  }
}

// Whether each member, in order, has its own ranges at the group's probability and rounding, the
// flags that they had before rounding, and its own agreement.
spec fn Group.are_sequence_dates(self, dates: [DateInSequence]) -> Bool {
  dates.size == @members.size and every at, date in dates {
    exact = plain_ranges(@curve.value, @measurements(), at, @wanted)
    date.id == @members[at].id
      and @are_reported(date.ranges, exact)
      and date.agreement == plain_agreement(@curve.value, @measurements(), at)
      and are_flags(
        date.off_curve,
        @curve.value,
        @members[at].measurement,
        exact,
        plain_pushed_off(@curve.value, @measurements(), at),
      )
  }
}

// Whether these are the exact ranges, rounded as the group asked, and are still well formed.
spec fn Group.are_reported(self, ranges: [Range], exact: [Range]) -> Bool {
  are_rounded(ranges, exact, @round_to, @curve.youngest, @curve.oldest())
    and are_well_formed(ranges, @curve.youngest, @curve.oldest(), @wanted)
}

spec fn Group.is_phase_answer(self, answer: Answer, order: Order) -> Bool {
  match answer {
    :phase(dates) => any dated: Phase {
      dated.is_answer_to(@curve.value, @measurements(), order, @wanted)
        and @are_phase_dates(dates, dated)
    }
    :refused(Refusal { code: :impossible_sequence, .. }) =>
      is_impossible(@curve.value, @measurements(), order)
    :refused(Refusal { code: :over_limit, .. }) =>
      is_over_limit(@curve.value, @measurements(), order, @wanted)
    else => false
  }
}

// Whether the reply says all of the phase, rounded, with each sample under its own id.
spec fn Group.are_phase_dates(self, dates: PhaseDates, dated: Phase) -> Bool {
  span = @curve.oldest() - @curve.youngest
  duration = dates.duration.map(range => {
    Range { youngest: range.shortest, oldest: range.longest, probability: range.probability }
  })

  dates.off_curve == dated.off_curve
    and @are_reported(dates.start, dated.start)
    and @are_reported(dates.end, dated.end)
    and are_rounded(duration, dated.duration, @round_to, 0, span)
    and are_well_formed(duration, 0, span, @wanted)
    and dates.samples.size == @members.size
    and every at, date in dates.samples {
      date.id == @members[at].id
        and dated.samples.get(at) is some(sample)
        and @are_reported(date.ranges, sample.ranges)
        and date.agreement == sample.agreement
    }
}

// Whether they're the same, but that a phase's samples are listed in the order of these members.
spec fn Group.is_relisting(self, relisted: Answer, answer: Answer) -> Bool {
  :phase(dates) = answer else return relisted == answer
  relisted is :phase(listed)
    and listed == PhaseDates { ..dates, samples: listed.samples }
    and listed.samples.size == @members.size
    and every at, member in @members {
      dates.samples.first_where(date => date.id == member.id) == listed.samples[at]
    }
}

// The order in which a phase names its `samples` changes only the order in which they're listed.
pub proof fn naming_order_is_ignored(first: Group, second: Group) {
  require first.kind is :phase(:unknown), first.members.all_distinct(member => member.id)
  require is_permutation(first.members, second.members)
  require identical(second, Group { ..first, members: second.members })
  claim if first.refine() returns one and second.refine() returns other {
    differ_only_in_listing(one.answer, other.answer)
  }

  prove identical(first.sorted_by_id(), second.sorted_by_id())

  if first.refine() returns one
      and second.refine() returns other
      and first.sorted_by_id().answer_as_phase(:unknown) returns answer {
    prove first.is_relisting(one.answer, answer)
    prove second.is_relisting(other.answer, answer)
    prove differ_only_in_listing(one.answer, other.answer)
  }
}

spec fn differ_only_in_listing(first: Answer, second: Answer) -> Bool {
  (:phase(one), :phase(other)) = (first, second) else return first == second
  one == PhaseDates { ..other, samples: one.samples } and every date in one.samples {
    every relisted in other.samples { date.id != relisted.id or date == relisted }
  }
}

// The terms that the claims on a batch use. None of this is run.
part of batch

// The number of calls that are yet to be answered.
pub spec fn Batch.owed(self) -> Int { @waiting.size + @ready.size }

// The number of those that have this id.
pub spec fn Batch.owed_to(self, id: Id) -> Int {
  Int(@waiting.has(id)) + @ready.items().count(group => group.id == id)
}

spec fn Batch.is_dated(self, id: Id) -> Bool { @calls.get(id) is some(:dated(_)) }

spec fn count_to(replies: [Reply], id: Id) -> Int { replies.count(reply => reply.id == id) }

spec fn Batch.are_members(self, members: [Member], names: [Id]) -> Bool {
  members.size == names.size and every at, member in members {
    member.id == names[at]
      and @calls.get(member.id) is some(:dated(measurement))
      and identical(member.measurement, measurement)
  }
}

// Whether this is the curve that the call supplies, or is none if the call has no good one.
spec fn is_curve_of(call: Call, curve: Frozen<Curve>?) -> Bool {
  :valid(:curve(request)) = call.content else return curve is none
  if Curve(request.points) returns supplied {
    curve is some(kept) and identical(kept.value, supplied)
  } else {
    curve is none
  }
}

// A sample is only refused if there's no curve, or it misses the curve. Otherwise it gets the
// likeliest ranges for its own measurement at its own probability, rounded as it asked, and the
// flags that they had before rounding.
spec fn is_answer_to(request: SampleRequest, curve: Frozen<Curve>?, answer: Answer) -> Bool {
  calibration = curve else return answer is :refused(Refusal { code: :no_curve, .. })
  measurement = Measurement { age: request.age, error: request.error }
  if calibration.is_missed_by(measurement) {
    return answer is :refused(Refusal { code: :off_curve, .. })
  }

  wanted = protocol.wanted(request.probability)
  answer is :sample(date) and {
    exact = dating.calibrate(calibration, measurement).likeliest(wanted)
    are_rounded(date.ranges, exact, request.round_to, calibration.youngest, calibration.oldest())
      and are_well_formed(date.ranges, calibration.youngest, calibration.oldest(), wanted)
      and dating.are_flags(date.off_curve, calibration, measurement, exact, [])
  }
}

spec fn was_measured(sent: SpecMap<Id, Content>, id: Id, measurement: Measurement) -> Bool {
  sent.get(id) is some(:valid(:sample(request)))
    and identical(measurement.age, request.age)
    and identical(measurement.error, request.error)
}

// What the call asks for, if it's a well-formed sequence or phase.
spec fn group_asked(content: Content) -> GroupRequest? {
  match content {
    :valid(:sequence(SequenceRequest {
      deepest_first: names,
      probability,
      round_to,
    })) => GroupRequest { kind: :sequence, names, probability, round_to }
    :valid(:phase(PhaseRequest {
      samples: some(names),
      probability,
      round_to,
      ..,
    })) => GroupRequest { kind: :phase(:unknown), names, probability, round_to }
    :valid(:phase(PhaseRequest {
      deepest_first: some(names),
      probability,
      round_to,
      ..,
    })) => GroupRequest { kind: :phase(:deepest_first), names, probability, round_to }
    else => none
  }
}

spec fn group_sent(sent: SpecMap<Id, Content>, id: Id) -> GroupRequest? {
  group_asked(try sent.get(id))
}

// Whether the group has the connection's curve, the kind, probability and rounding of its own call,
// and the measurements of just the samples that the call names, in that order.
spec fn is_as_asked(group: Group, sent: SpecMap<Id, Content>, curve: Frozen<Curve>?) -> Bool {
  group_sent(sent, group.id) is some(request)
    and group.kind == request.kind
    and identical(curve, some(group.curve))
    and group.wanted == protocol.wanted(request.probability)
    and group.round_to == request.round_to
    and group.members.size == request.names.size
    and every at, member in group.members {
      member.id == request.names[at] and was_measured(sent, member.id, member.measurement)
    }
}

// Whether each waiting group must wait, and will be looked at when a call that it lacks arrives.
spec fn Batch.is_settled(self) -> Bool { @is_settled_but_for([]) }

// The same, except that those which are due to be looked at may be complete or spoiled.
spec fn Batch.is_settled_but_for(self, due: [Id]) -> Bool {
  every id, request in @waiting {
    (due.has(id) or @must_wait(request.names))
      and every name in request.names { @calls.has(name) or @is_listed(id, name) }
  }
}

// The same, where those that are due are the call that has arrived and the groups that name it.
spec fn Batch.is_settled_but_for_arrival(self, arrived: Id) -> Bool {
  every id, request in @waiting {
    (id == arrived or @is_listed(id, arrived) or @must_wait(request.names))
      and every name in request.names { @calls.has(name) or @is_listed(id, name) }
  }
}

spec fn Batch.is_listed(self, id: Id, name: Id) -> Bool {
  @named_by.get(name) is some(ids) and ids.has(id)
}

// Whether some of these calls are yet to arrive, and all the others are dated samples.
spec fn Batch.must_wait(self, names: [Id]) -> Bool {
  any name in names { not @calls.has(name) }
    and every name in names { @calls.get(name) is not some(:undated) }
}

spec fn Batch.admits_group(self, call: Call) -> Bool {
  group_asked(call.content) is some(request) and not @calls.has(call.id) and @allows(request)
}

// Whether the group names no sample twice, and is within the connection's limit.
spec fn Batch.allows(self, request: GroupRequest) -> Bool {
  request.names.all_distinct(name => name) and @name_count + request.names.size <= 100_000
}

spec fn name_count_of(call: Call) -> Int {
  if group_asked(call.content) is some(request) { request.names.size } else { 0 }
}

// Whether the reply refuses a group for naming a call that arrived and wasn't dated.
spec fn Batch.is_spoiled(self, reply: Reply) -> Bool {
  reply.answer is :refused(Refusal { code: :bad_member, .. })
    and reply.id is some(id)
    and group_sent(@sent, id) is some(request)
    and any name in request.names { @calls.get(name) is some(:undated) }
}

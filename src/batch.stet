// All that one connection has sent, and the rules for answering it. Nothing here waits.
//
// A sequence or a phase is a *group*. It's *waiting* until its samples have been dated, and then
// it's *ready* to be refined. Any other call is answered as it's received.
part batch_spec

import ./curve { Curve, Measurement, Point, max_span }
import ./dating
import ./group { Group, Member }
import ./protocol {
  Answer, Call, Content, CurveSpan, GroupKind, GroupRequest, Id, PhaseRequest, Refusal, Reply,
  SampleDate, SampleRequest, SequenceRequest,
}
import ./ranges { are_well_formed }
import ./rounding { are_rounded }

const max_calls = 100_000  // not counting those that repeat an id
const max_names = 100_000  // in all of a connection's groups together

// A call is undated if it was refused, or wasn't a sample.
type Outcome = dated(Measurement) | undated

pub type Batch {
  curve: Frozen<Curve>? = none,
  calls: Map<Id, Outcome> = Map(),
  name_count: Int = 0,
  waiting: Map<Id, GroupRequest> = Map(),
  named_by: Map<Id, List<Id>> = Map(),  // the groups that name each call that's yet to arrive
  ready: Deque<Group> = Deque(),
  sent: ProofOnly<SpecMap<Id, Content>> = proof_only(SpecMap()),  // the first call with each id
}
  claim every id: Id { @calls.has(id) == @sent.has(id) }

  // All that's kept under an id is what the first call with that id said.
  claim every id, outcome in @calls {
    if outcome is :dated(measurement) { was_measured(@sent, id, measurement) }
  }

  claim every id, request in @waiting { identical(group_sent(@sent, id), some(request)) }

  claim every group in @ready.items() { is_as_asked(group, @sent, @curve) }

  // A call that has been received stands, and so do its outcome and the curve.
  claim every pub method {
    every id: Id {
      if old @calls.has(id) {
        identical(@sent.get(id), (old @sent).get(id))
          and identical(@calls.get(id), (old @calls).get(id))
      }
    } and (old @curve is none or identical(@curve, old @curve))
  }

  // A group only waits while it has to. The helpers of `receive` break this for a moment, so
  // it's claimed of `new` and each public method, and not of every value.
  claim every pub method {
    if old @is_settled() { @is_settled() }
  }

pub fn Batch.new() -> Batch {
  claim result.owed() == 0 and result.is_settled()

  Batch {}
}

// Returns the replies that are now due: the call's own, and a refusal for each group that it
// spoils. Fails if the batch can take no more calls.
pub fn Batch.receive(edit self, call: Call) -> List<Reply> fails Refusal {
  // A call adds exactly one to the replies that are sent or owed.
  claim if succeeds { result.size + @owed() == old @owed() + 1 } else { @owed() == old @owed() }
  claim fails == (old @calls.size >= max_calls)

  // That one has the call's id, and every other id has as many as before.
  claim if succeeds {
    every id: Id {
      count_to(result, id) + @owed_to(id) == old @owed_to(id) + Int(id == call.id)
    }
  }

  // The first call with an id stands, and a later one changes nothing.
  claim if succeeds and not old @calls.has(call.id) {
    identical(@sent, (old @sent).with_entry(call.id, call.content))
  } else {
    identical(self, old self)
  }

  // Any reply but the call's own refuses a group that names something other than a dated sample.
  // A new group that's within the rules gets no other kind here.
  claim if succeeds {
    every at, reply in result {
      @is_spoiled(reply) or (at == 0 and reply.id == call.id and not old @admits_group(call))
    }
  }

  // Only such a group counts toward the limit on names.
  claim @name_count
    == old @name_count + if succeeds and old @admits_group(call) { name_count_of(call) } else { 0 }

  // The curve is the first good one that was sent.
  claim if succeeds and old @curve is none and not old @calls.has(call.id) {
    is_curve_of(call, @curve)
  }

  // A new sample is answered at once, and counts as dated just if it got ranges.
  claim if succeeds and not old @calls.has(call.id) and call.content is :valid(:sample(request)) {
    result.first() is some(reply)
      and reply.id == call.id
      and is_answer_to(request, @curve, reply.answer)
      and @is_dated(call.id) == (reply.answer is :sample(_))
  }

  if @calls.size >= max_calls {
    fail Refusal { code: :over_limit, message: "a connection may make {max_calls} calls" }
  }

  if @calls.has(call.id) {
    return [protocol.refuse(call.id, :duplicate_id, "an earlier call has this id")]
  }

  @calls[call.id] = :undated
  @sent = proof_only(@sent.with_entry(call.id, call.content))

  prove if old @is_settled() { @is_settled_but_for_arrival(call.id) }
  var replies = List<Reply>()
  answer = @accept(call) catch refusal { Answer.refused(refusal) }
  if answer is some(due) { replies.push(Reply { id: call.id, answer: due }) }

  @settle_after(call.id, edit replies)
  replies
}

// Removes the group that has been ready for longest. The caller owes it a reply.
pub fn Batch.next_group(edit self) -> Group? {
  claim @owed() == old @owed() - if result is none { 0 } else { 1 }
  claim every id: Id {
    @owed_to(id) == old @owed_to(id) - Int(result is some(group) and group.id == id)
  }

  claim if result is some(group) { is_as_asked(group, @sent, @curve) }

  @ready.pop_front()
}

// Refuses each group that still lacks a sample. Call it when no more calls can come.
pub fn Batch.refuse_waiting(edit self) -> List<Reply> {
  claim result.size + @owed() == old @owed() and @waiting.is_empty()
  claim every id: Id { count_to(result, id) + @owed_to(id) == old @owed_to(id) }
  claim every reply in result {
    reply.answer is :refused(Refusal { code: :incomplete_sequence, .. })
  }

  abandoned = replace(edit @waiting, Map())
  abandoned.map((id, request) => {
    missing = request.names.filter(name => not @calls.has(name))
    protocol.refuse(id, :incomplete_sequence, "never received {missing.join(", ")}")
  })
}

// Returns none for a group, which is left waiting.
fn Batch.accept(edit self, call: Call) -> Answer? fails Refusal {
  proved require @calls.has(call.id) and not @waiting.has(call.id)
  proved require identical(@sent.get(call.id), some(call.content))
  claim if old @curve is none { is_curve_of(call, @curve) } else { identical(@curve, old @curve) }
  claim every id: Id {
    id == call.id or identical(@calls.get(id), (old @calls).get(id))
  }

  claim @name_count == old @name_count + if succeeds { name_count_of(call) } else { 0 }
  claim if group_asked(call.content) is some(request) { succeeds == old @allows(request) }
  claim if old @is_settled_but_for_arrival(call.id) { @is_settled_but_for_arrival(call.id) }
  claim @owed() == old @owed() + if succeeds and result is none { 1 } else { 0 }
  claim every id: Id {
    @owed_to(id) == old @owed_to(id) + Int(succeeds and result is none and id == call.id)
  }

  match call.content {
    :valid(:curve(request)) => :curve(@set_curve(request.points))
    :valid(:sample(request)) => :sample(@date_sample(call.id, request))
    :valid(:sequence(request)) => {
      @add_group(call.id, request.group())
      none
    }
    :valid(:phase(request)) => {
      @add_group(call.id, request.group())
      none
    }
    :malformed(reason) => fail Refusal { code: :bad_call, message: reason }
  }
}

// A batch has one curve, so that a group never mixes dates from two.
fn Batch.set_curve(edit self, points: [Point]) -> CurveSpan fails Refusal {
  if @curve is not none {
    fail Refusal { code: :second_curve, message: "this connection already has a curve" }
  }

  supplied = Curve(points) catch flaw {
    message: Text = match flaw {
      :too_few_points => "a curve needs at least two points"
      :repeated_year(year) => "the year {year} has more than one point"
      :too_long => "a curve may span {max_span} years"
    }

    fail Refusal { code: :bad_curve, message }
  }

  span = CurveSpan { youngest: supplied.youngest, oldest: supplied.oldest() }
  @curve = Frozen.of(supplied)
  span
}

fn Batch.date_sample(edit self, id: Id, request: SampleRequest) -> SampleDate fails Refusal {
  proved require @sent.get(id) is some(:valid(:sample(asked))) and identical(asked, request)
  claim if succeeds { is_answer_to(request, @curve, :sample(result)) }

  calibration = @curve else fail Refusal { code: :no_curve, message: "send a curve first" }
  measurement = Measurement { age: request.age, error: request.error }
  if calibration.end_missed(measurement) is some(end) {
    fail Refusal {
      code: :off_curve,
      message: "the sample is wholly beyond the curve's {end.name} end",
    }
  }

  @calls[id] = :dated(measurement)
  exact = dating.calibrate(calibration, measurement).likeliest(protocol.wanted(request.probability))
  SampleDate {
    off_curve: dating.flags(calibration, measurement, exact, []),
    ranges: rounding.outward(exact, request.round_to, calibration.youngest, calibration.oldest()),
  }
}

fn Batch.add_group(edit self, id: Id, request: GroupRequest) fails Refusal {
  proved require identical(group_sent(@sent, id), some(request))
  claim succeeds == old @allows(request)

  // It's listed under each call that it lacks, and no other group's listing is lost.
  claim if succeeds {
    every name in request.names { @calls.has(name) or @is_listed(id, name) }
  }

  claim every other: Id {
    every name: Id {
      if old @is_listed(other, name) { @is_listed(other, name) }
    }
  }

  names = request.names
  if Set.of(names).size < names.size {
    fail Refusal { code: :bad_call, message: "a {request.kind.noun()} can't name a sample twice" }
  }

  if @name_count + names.size > max_names { fail too_many_names(request.kind) }

  @name_count += names.size
  @waiting[id] = request
  for at, name in names {
    invariant every done in names[..at] { @calls.has(done) or @is_listed(id, done) }
    invariant every other: Id {
      every listed: Id {
        if old @is_listed(other, listed) { @is_listed(other, listed) }
      }
    }

    if not @calls.has(name) { @named_by.get_or_insert(name, []).push(id) }
  }
}

// Sequences and phases share this limit. A sequence's message is from before there were phases, and
// is kept so that the replies to clients of that time don't change.
fn too_many_names(kind: GroupKind) -> Refusal {
  groups = match kind {
    :sequence => "sequences"
    :phase(_) => "phases and sequences"
  }

  Refusal { code: :over_limit, message: "{groups} may name {max_names} samples in all" }
}

// Settles the groups that this call affects.
fn Batch.settle_after(edit self, arrived: Id, edit replies: List<Reply>) {
  proved require @calls.has(arrived)
  claim replies.size + @owed() == old replies.size + old @owed()
  claim every id: Id {
    count_to(replies, id) + @owed_to(id) == count_to(old replies, id) + old @owed_to(id)
  }

  claim (old replies).is_prefix_of(replies)
  claim every at in old replies.size..replies.size { @is_spoiled(replies[at]) }
  claim if old @is_settled_but_for_arrival(arrived) { @is_settled() }

  spec was_settled = @is_settled_but_for_arrival(arrived)

  // A new group may already have all its samples.
  @settle(arrived, edit replies)
  ids = @named_by.swap_remove(arrived) else []
  for at, id in ids {
    invariant if was_settled { @is_settled_but_for(ids[at..]) }
    invariant every k in old replies.size..replies.size { @is_spoiled(replies[k]) }

    @settle(id, edit replies)
  }
}

// If this call is a waiting group, refuses it or makes it ready, as soon as either is possible.
fn Batch.settle(edit self, id: Id, edit replies: List<Reply>) {
  claim replies.size + @owed() == old replies.size + old @owed()
  claim (old replies).is_prefix_of(replies)
  claim every at in old replies.size..replies.size { @is_spoiled(replies[at]) }
  claim if @waiting.get(id) is some(request) { @must_wait(request.names) }
  claim every other, request in @waiting { identical((old @waiting).get(other), some(request)) }
  claim every other: Id {
    count_to(replies, other) + @owed_to(other) == count_to(old replies, other) + old @owed_to(other)
  }

  request = @waiting.get(id) else return
  match @gather(request.names) {
    :incomplete => return
    :spoiled(name) => {
      replies.push(protocol.refuse(id, :bad_member, "{name} was refused, or isn't a sample"))
    }
    :complete(members) => @ready.push_back(Group {
      id,
      kind: request.kind,
      curve: @curve else panic("a sample can't be dated without a curve"),
      members,
      wanted: protocol.wanted(request.probability),
      round_to: request.round_to,
    })
  }

  @waiting.swap_remove(id)
}

type Gathered = complete(List<Member>) | incomplete | spoiled(Id)

fn Batch.gather(self, names: [Id]) -> Gathered {
  // A group is complete just when all its samples are dated, and has those, in the stated order.
  claim (result is :complete(_)) == every id in names { @calls.get(id) is some(:dated(_)) }
  claim if result is :complete(members) { @are_members(members, names) }
  claim (result is :incomplete) == @must_wait(names)

  var members = List<Member>()
  for at, id in names {
    invariant if members.size == at { @are_members(members, names[..at]) }

    match @calls.get(id) else continue {
      :dated(measurement) => members.push(Member { id, measurement })
      :undated => return :spoiled(id)
    }
  }

  if members.size == names.size { :complete(members) } else { :incomplete }
}

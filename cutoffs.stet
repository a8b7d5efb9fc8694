// The terms for the claims about insisted requests and holdouts. None of this is compiled.
part of closing

// Whether a request is insisted on, and affects a participant.
spec fn Coordinator.binds(self, request: Request, participant: Participant) -> Bool {
  request.is_insisted() and @tree.is_within(participant, [request.target])
}

// Whether all that's asked of a participant is insisted on, so that a cancellation leaves it alone.
spec fn Coordinator.is_fully_bound(self, participant: Participant) -> Bool {
  @roster.get(participant) is some(member) and member.is_fully_bound()
}

// Whether an insisted request has to be carried out at this time, whoever has agreed.
spec fn Coordinator.is_ripe(self, request: Request, now: MonotonicTime) -> Bool {
  request.is_insisted()
    and @is_unready(request.target)
    and (request.is_cut_off(now) or not @is_held_up(request.target, request.kind))
}

spec fn Coordinator.has_none_ripe(self, now: MonotonicTime) -> Bool {
  every request in @requests { not @is_ripe(request, now) }
}

// Whether someone in a participant's close has neither agreed nor is done.
spec fn Coordinator.is_unready(self, participant: Participant) -> Bool {
  @close_of(participant) is some(close) and @roster.is_unready(close)
}

// Whether a request for this target has anyone to wait for.
spec fn Coordinator.is_held_up(self, target: Participant, kind: Kind) -> Bool {
  any each: Participant {
    @tree.is_within(each, [target]) and @is_unsettled(each, kind)
  }
}

spec fn Coordinator.is_unsettled(self, participant: Participant, kind: Kind) -> Bool {
  @roster.get(participant) is some(member) and not member.is_settled(kind, @limits.reconsults)
}

// Why a step's participant hasn't agreed to it, or none if it has.
internal spec fn Coordinator.reason(self, step: Step) -> Reason? {
  turn = @turn(step.participant) else return :silent
  match turn.answer {
    some(:agree) => if turn.has_changed or (step.kind == :quit and turn.poll.kind == :suspend) {
      :outdated
    } else {
      none
    }
    some(:object(words)) => :objected(words)
    some(:saving) => :saving
    some(:ask(_)) => :asking
    none => :silent
  }
}

spec fn Coordinator.names_holdouts(self, teardown: Teardown) -> Bool {
  @are_holdouts(teardown.holdouts, teardown.steps)
}

// Whether these are just those who haven't agreed to their steps, each with its reason.
spec fn Coordinator.are_holdouts(self, holdouts: [Holdout], steps: [Step]) -> Bool {
  (every holdout in holdouts {
    any step in steps {
      step.participant == holdout.participant and @reason(step) == holdout.reason
    }
  })
    and every step in steps {
      @reason(step) is none or any holdout in holdouts { holdout.participant == step.participant }
    }
}

// Whether a participant's binding sums up its parent's and the insisted requests for it.
spec fn is_sum(
  binding: Binding?,
  outer: Binding?,
  requests: [Request],
  participant: Participant,
) -> Bool {
  opaque

  sum = binding else return outer is none and not is_target(requests, participant)
  (if outer is some(inherited) {
    sum.cutoff <= inherited.cutoff and sum.kind.covers(inherited.kind)
  })
    and (every request in requests {
      if request.target == participant and request.cutoff is some(cutoff) {
        sum.cutoff <= cutoff and sum.kind.covers(request.kind)
      }
    })
    and (outer?.cutoff == sum.cutoff or any request in requests {
      request.target == participant and request.cutoff == sum.cutoff
    })
    and (outer?.kind == sum.kind or any request in requests {
      request.target == participant and request.is_insisted() and request.kind == sum.kind
    })
    and if is_target(requests, participant) {
      sum.target == participant
    } else {
      outer?.target == sum.target
    }
}

spec fn is_target(requests: [Request], participant: Participant) -> Bool {
  any request in requests { request.target == participant and request.is_insisted() }
}

spec fn is_bound_right(
  roster: Roster,
  tree: Tree,
  requests: [Request],
  participant: Participant,
) -> Bool {
  opaque

  is_sum(
    roster.binding(participant),
    outer_binding(roster, tree, participant),
    requests,
    participant,
  )
}

// Whether nothing has changed but the bindings of these members.
spec fn is_rebound(roster: Roster, before: Roster, affected: Set<Participant>) -> Bool {
  every each: Participant {
    if affected.has(each) and before.get(each) is some(was) {
      roster.get(each) == was.with_binding(roster.binding(each))
    } else {
      roster.get(each) == before.get(each)
    }
  }
}

// Only the insisted requests for a participant itself bear on its sum.
proof fn keeps_sum(
  binding: Binding?,
  outer: Binding?,
  before: [Request],
  after: [Request],
  participant: Participant,
) {
  require is_sum(binding, outer, before, participant)
  require every request: Request {
    if request.target == participant and request.is_insisted() {
      after.has(request) == before.has(request)
    }
  }

  claim is_sum(binding, outer, after, participant)
}

// Whoever is bound as it was, by the same requests, is still bound right. This takes the fields
// that are being changed, since their Coordinator has yet to meet its claims again.
proof fn keeps_bindings(before: Coordinator, roster: Roster, tree: Tree, requests: [Request]) {
  claim every each: Participant {
    if is_bound_as_before(before, roster, tree, requests, each) {
      is_bound_right(roster, tree, requests, each)
    }
  } by {
    outer = outer_binding(roster, tree, each)
    keeps_sum(roster.binding(each), outer, before.requests, requests, each)
  }
}

spec fn is_bound_as_before(
  before: Coordinator,
  roster: Roster,
  tree: Tree,
  requests: [Request],
  participant: Participant,
) -> Bool {
  roster.binding(participant) == before.roster.binding(participant)
    and outer_binding(roster, tree, participant)
      == outer_binding(before.roster, before.tree, participant)
    and every request: Request {
      if request.target == participant and request.is_insisted() {
        requests.has(request) == before.requests.has(request)
      }
    }
}

// A participant that an insisted request affects is in its close, and is bound at least as tightly.
proof fn Coordinator.is_bound_by(self, request: Request, each: Participant) {
  require @requests.has(request) and @binds(request, each)

  claim @roster.get(each) is some(member)
    and member.close == @close_of(request.target)
    and member.kind.covers(request.kind)
    and member.binding is some(binding)
    and binding.kind.covers(request.kind)
    and request.cutoff is some(cutoff)
    and binding.cutoff <= cutoff

  decreases each.number

  if each != request.target and @tree.parent(each) is some(parent) { @is_bound_by(request, parent) }
}

// Its cutoff and its kind each come from such a request.
proof fn Coordinator.has_binder(self, each: Participant) {
  claim if @roster.binding(each) is some(binding) {
    (any request in @requests { @binds(request, each) and request.cutoff == binding.cutoff })
      and any request in @requests { @binds(request, each) and request.kind == binding.kind }
  }

  decreases each.number

  if @tree.parent(each) is some(parent) { @has_binder(parent) }
}

// A binding asks no more of a member than its close does, and its target is the member or is
// outside it.
proof fn Coordinator.binding_fits(self, each: Participant) {
  claim if @roster.get(each) is some(member) and member.binding is some(binding) {
    member.kind.covers(binding.kind)
      and @tree.is_within(each, [binding.target])
      and binding.target.number <= each.number
  }

  decreases each.number

  if @tree.parent(each) is some(parent) { @binding_fits(parent) }
}

// Whether the next target outward from each of these is one of them too.
spec fn Coordinator.reaches_outward(self, targets: Set<Participant>) -> Bool {
  every target in targets {
    if outer_binding(@roster, @tree, target) is some(outer) { targets.has(outer.target) }
  }
}

// Going outward from a participant's innermost target passes each target that it's inside.
proof fn Coordinator.passes_target(
  self,
  targets: Set<Participant>,
  request: Request,
  each: Participant,
) {
  require @reaches_outward(targets) and @requests.has(request) and @binds(request, each)
  require @roster.binding(each) is some(binding) and targets.has(binding.target)

  claim targets.has(request.target)

  decreases each.number

  if each != request.target and @tree.parent(each) is some(parent) {
    @is_bound_by(request, parent)
    @passes_target(targets, request, parent)
  }
}

// Whether `after` has all of `before`, and otherwise only those that `inner` is within.
spec fn Coordinator.only_adds_around(
  self,
  inner: Participant,
  after: Set<Participant>,
  before: Set<Participant>,
) -> Bool {
  (every each in before { after.has(each) })
    and every each in after { before.has(each) or @tree.is_within(inner, [each]) }
}

// What's within a target is within the next one outward, which is older.
proof fn Coordinator.is_within_outer(self, inner: Participant, target: Participant) {
  require @tree.is_within(inner, [target])

  claim if outer_binding(@roster, @tree, target) is some(outer) {
    @tree.is_within(inner, [outer.target]) and outer.target.number < target.number
  }

  if @tree.parent(target) is some(parent) and @roster.binding(parent) is some(outer) {
    @binding_fits(parent)
  }
}

// Whoever holds up a target holds up each that it's inside.
proof fn Coordinator.holds_up_outer(self, target: Participant, kind: Kind) {
  require @is_held_up(target, kind)

  claim every outer: Participant {
    if @tree.is_within(target, [outer]) { @is_held_up(outer, kind) }
  } by {
    prove every each: Participant {
      if @tree.is_within(each, [target]) { @tree.is_within(each, [outer]) }
    } by {
      @tree.nests(each, target, outer)
    }
  }
}

// If no insisted request is ripe, a close that isn't ready has time left before each of its
// cutoffs, and each of those requests has someone to wait for.
proof fn Coordinator.is_still_waiting(self, each: Participant) {
  require @has_none_ripe(@now) and @is_unready(each)

  claim if @roster.binding(each) is some(binding) {
    binding.cutoff > @now and any other: Participant {
      @roster.get(other) is some(member)
        and member.close == @close_of(each)
        and member.is_bound()
        and not member.is_settled(member.kind, @limits.reconsults)
    }
  }

  @has_binder(each)
  if @roster.binding(each) is some(binding)
      and @requests.first_where(
        request => @binds(request, each) and request.cutoff == binding.cutoff
      ) is some(request) {
    @is_bound_by(request, each)
    prove @is_unready(request.target) and @is_held_up(request.target, request.kind)
    prove every other: Participant {
      if @binds(request, other) {
        @roster.get(other) is some(member)
          and member.close == @close_of(each)
          and member.is_bound()
          and member.kind.covers(request.kind)
      }
    }
  }
}

// If no insisted request is ripe, and no close has been answered, then no cutoff has come.
proof fn Coordinator.is_before_cutoffs(self) {
  require @has_none_ripe(@now) and @roster.has_no_answered_close()

  claim every request in @requests { not request.is_cut_off(@now) }
}

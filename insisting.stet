// Who is bound, and when a request that was insisted on is carried out.
part of closing

// Works out these members' bindings again. They're a subtree, whose requests have changed.
fn rebind(edit roster: Roster, tree: Tree, requests: [Request], affected: Set<Participant>) {
  proved require every each in affected { tree.has(each) }
  proved require every request in requests { roster.has(request.target) }
  proved require every child: Participant {
    if tree.parent(child) is some(parent) {
      (if roster.has(parent) { roster.has(child) })
        and if affected.has(parent) { affected.has(child) }
    }
  }

  claim is_rebound(roster, old roster, affected)
  claim every each in affected { is_bound_right(roster, tree, requests, each) }

  own = own_bindings(requests, affected)
  order = oldest_first(affected.keys())
  for at, participant in order {
    invariant is_rebound(roster, old roster, affected)
    invariant every each in order[..at] {
      roster.binding(each) == combined(own.get(each), outer_binding(roster, tree, each))
    }

    outer = outer_binding(roster, tree, participant)
    if edit roster.get(participant) is some(member) {
      member.bind(combined(own.get(participant), outer))
    }
  }
}

fn outer_binding(roster: Roster, tree: Tree, participant: Participant) -> Binding? {
  roster.binding(try tree.parent(participant))
}

// Returns how each of these participants is bound by the requests that have it as their target.
fn own_bindings(requests: [Request], affected: Set<Participant>) -> Map<Participant, Binding> {
  claim every each in affected { is_sum(result.get(each), none, requests, each) }

  var own = Map<Participant, Binding>()
  for at, request in requests {
    invariant every each in affected { is_sum(own.get(each), none, requests[..at], each) }

    if request.is_insisted()
        and affected.has(request.target)
        and combined(Binding.of(request), own.get(request.target)) is some(binding) {
      own[request.target] = binding
    }
  }

  own
}

// Returns the oldest request that has to be carried out now, whoever has agreed.
fn Coordinator.next_to_force(self) -> Request? {
  claim if result is some(request) {
    @forced.first() == request or (@requests.has(request) and @is_ripe(request, @now))
  } else {
    @forced.is_empty() and @has_none_ripe(@now)
  }

  insisted = @next_insisted() else return @forced.first()
  if @forced.first() is some(forced) and forced.number < insisted.number {
    forced
  } else {
    insisted
  }
}

// Returns the oldest insisted request that has nothing more to wait for. One whose whole close is
// ready is left to end unforced.
fn Coordinator.next_insisted(self) -> Request? {
  claim if result is some(request) {
    @requests.has(request) and @is_ripe(request, @now)
  } else {
    @has_none_ripe(@now)
  }

  // Looking inside the targets takes a pass over the members, which most calls can do without.
  var ripe = @requests.filter(request => {
    request.is_insisted()
      and (request.is_cut_off(@now)
        or @roster.at(request.target).is_settled(request.kind, @limits.reconsults))
  })

  prove every request in @requests {
    if @is_unsettled(request.target, request.kind) { @is_held_up(request.target, request.kind) }
  }

  if ripe.is_empty() { return none }
  @drop_held_up(edit ripe, :suspend)
  @drop_held_up(edit ripe, :quit)
  prove every request in @requests {
    if @is_ripe(request, @now) { ripe.has(request) }
  }

  if ripe.is_empty() { return none }
  unready = @roster.unready_closes()
  ripe.first_where(request => unready.has(@roster.at(request.target).close))
}

// Drops the requests of this kind that still have time, and someone to wait for.
fn Coordinator.drop_held_up(self, edit requests: List<Request>, kind: Kind) {
  proved require every request in requests { @requests.has(request) and request.is_insisted() }

  claim every request: Request {
    requests.has(request)
      == ((old requests).has(request)
        and (request.kind != kind
          or request.is_cut_off(@now)
          or not @is_held_up(request.target, kind)))
  }

  if not requests.any(request => request.kind == kind) { return }
  held = @held_up(kind)
  requests.retain(
    request => request.kind != kind or request.is_cut_off(@now) or not held.has(request.target)
  )
}

// Returns the targets of insisted requests that have someone inside them whom a request of this
// kind has to wait for. It goes outward from one target to the next, so the tree's depth costs
// nothing.
fn Coordinator.held_up(self, kind: Kind) -> Set<Participant> {
  claim every request in @requests {
    if request.is_insisted() {
      result.has(request.target) == @is_held_up(request.target, kind)
    }
  }

  var held = Set<Participant>()
  innermost = @roster.targets_where(member => not member.is_settled(kind, @limits.reconsults))
  prove every each: Participant {
    if @roster.binding(each) is some(binding) and @is_unsettled(each, kind) {
      @is_held_up(binding.target, kind)
    }
  } by {
    @binding_fits(each)
  }

  for at, target in innermost {
    invariant @reaches_outward(held) and every each in innermost[..at] { held.has(each) }
    invariant every each in held { @is_held_up(each, kind) }

    proof @holds_up_outer(target, kind)
    @add_outward(edit held, target)
  }

  prove every request in @requests {
    every each: Participant {
      if @binds(request, each) and @is_unsettled(each, kind) { held.has(request.target) }
    }
  } by {
    @is_bound_by(request, each)
    @passes_target(held, request, each)
  }

  held
}

// Adds a target, and each that it's inside.
fn Coordinator.add_outward(self, edit targets: Set<Participant>, innermost: Participant) {
  proved require @reaches_outward(targets)

  claim @reaches_outward(targets) and targets.has(innermost)
  claim @only_adds_around(innermost, targets, old targets)
  claim terminates

  var target = innermost
  while not targets.has(target) {
    invariant @tree.is_within(innermost, [target])
    invariant target == innermost or targets.has(innermost)
    invariant @only_adds_around(innermost, targets, old targets)
    invariant every each in targets {
      if outer_binding(@roster, @tree, each) is some(outer) {
        targets.has(outer.target) or outer.target == target
      }
    }

    decreases target.number

    proof @is_within_outer(innermost, target)
    targets.add(target)
    outer = outer_binding(@roster, @tree, target) else return
    target = outer.target
  }
}

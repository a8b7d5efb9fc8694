// Who is bound, and when a request that was insisted on is carried out.
part of closing

// Works out these members' bindings again. They're a subtree, whose requests have changed.
fn rebind(edit roster: Roster, tree: Tree, requests: [Request], affected: Set<Participant>) {
  own = own_bindings(requests, affected)
  for participant in oldest_first(affected.keys()) {
    outer = outer_binding(roster, tree, participant)
    if edit roster.get(participant) is some(member) {
      member.bind(combined(own.get(participant), outer))
    }
  }
}

fn outer_binding(roster: Roster, tree: Tree, participant: Participant) -> Binding? {
  roster.binding(try tree.parent(participant))
}

// Returns how each of these participants is bound by the requests that have it as their target.
fn own_bindings(requests: [Request], affected: Set<Participant>) -> Map<Participant, Binding> {
  var own = Map<Participant, Binding>()
  for request in requests {
    if request.is_insisted()
        and affected.has(request.target)
        and combined(Binding.of(request), own.get(request.target)) is some(binding) {
      own[request.target] = binding
    }
  }

  own
}

// Returns the oldest request that has to be carried out now, whoever has agreed.
fn Coordinator.next_to_force(self) -> Request? {
  insisted = @next_insisted() else return @forced.first()
  if @forced.first() is some(forced) and forced.number < insisted.number {
    forced
  } else {
    insisted
  }
}

// Returns the oldest insisted request that has nothing more to wait for. One whose whole close is
// ready is left for `conclude` to end, unforced.
fn Coordinator.next_insisted(self) -> Request? {
  // Looking inside the targets takes a pass over the members, which most calls can do without.
  var ripe = @requests.filter(request => {
    request.is_insisted()
      and (request.is_cut_off(@now)
        or @roster.at(request.target).is_settled(request.kind, @limits.reconsults))
  })

  if ripe.is_empty() { return none }
  @drop_held_up(edit ripe, :suspend)
  @drop_held_up(edit ripe, :quit)
  if ripe.is_empty() { return none }
  unready = @roster.closes_where((_, member) => not member.is_ready())
  ripe.first_where(request => unready.has(@roster.at(request.target).close))
}

// Drops the requests of this kind that still have time, and someone to wait for.
fn Coordinator.drop_held_up(self, edit requests: List<Request>, kind: Kind) {
  if not requests.any(request => request.kind == kind) { return }
  held = @held_up(kind)
  requests.retain(
    request => request.kind != kind or request.is_cut_off(@now) or not held.has(request.target)
  )
}

// Returns the targets of insisted requests that have someone inside them whom a request of this
// kind has to wait for. It goes outward from one target to the next, so the tree's depth costs
// nothing.
fn Coordinator.held_up(self, kind: Kind) -> Set<Participant> {
  var held = Set<Participant>()
  for innermost in @roster.targets_where(
    member => not member.is_settled(kind, @limits.reconsults)
  ) {
    var target = innermost
    while held.add(target) {
      outer = outer_binding(@roster, @tree, target) else break
      target = outer.target
    }
  }

  held
}

// Returns the first member that isn't bound and keeps changing, in a close where all have answered.
fn Coordinator.restless(self) -> Participant? {
  waiting =
    @roster.closes_where((_, member) => not member.has_answered() and not member.has_objected())
  @roster.find((_, member) => {
    not member.is_bound()
      and member.keeps_changing(@limits.reconsults)
      and not waiting.has(member.close)
  })
}

// Who is bound, and when a request that was insisted on is carried out.
part of closing

// Works out these members' bindings again. They're a subtree, whose requests have changed.
fn rebind(edit roster: Roster, tree: Tree, requests: [Request], affected: Set<Participant>) {
  own = own_bindings(requests, affected)
  for participant in oldest_first(affected.keys()) {
    outer = if tree.parent(participant) is some(parent) { roster.binding(parent) } else { none }
    if edit roster.get(participant) is some(member) {
      member.bind(combined(own.get(participant), outer))
    }
  }
}

// Returns how each of these participants is bound by the requests that have it as their target.
fn own_bindings(requests: [Request], affected: Set<Participant>) -> Map<Participant, Binding> {
  var own = Map<Participant, Binding>()
  for request in requests {
    if request.is_insisted()
        and affected.has(request.target)
        and combined(Binding.of(request), own.get(request.target)) is some(binding) {
      own[request.target] = binding
    }
  }

  own
}

// Returns the oldest request that has to be carried out now, whoever has agreed.
fn Coordinator.next_to_force(self) -> Request? {
  insisted = @next_insisted() else return @forced.first()
  if @forced.first() is some(forced) and forced.number < insisted.number {
    forced
  } else {
    insisted
  }
}

// Returns the oldest insisted request that has nothing more to wait for. One whose whole close is
// ready is left for `conclude` to end, unforced.
fn Coordinator.next_insisted(self) -> Request? {
  ripe = @requests.filter(request => request.cutoff is some(cutoff) and cutoff <= @now)
  if ripe.is_empty() { return none }
  unready = @roster.closes_where((_, member) => not member.is_ready())
  ripe.first_where(request => unready.has(@roster.at(request.target).close))
}

// The terms for the claims about whom a close reaches. None of this is compiled.
part of closing

// Whether one of the requests asks for just this of the participant.
spec fn asks_for(requests: [Request], participant: Participant, kind: Kind) -> Bool {
  any request in requests { request.target == participant and request.kind == kind }
}

// Whether each step is one that its requests ask for, or is passed down from the parent's step. A
// parent is older than its child, so following those upward always ends at a request.
spec fn Coordinator.is_asked_for(self, teardown: Teardown) -> Bool {
  every step in teardown.steps {
    asks_for(teardown.requests, step.participant, step.kind)
      or (@tree.parent(step.participant) is some(parent) and teardown.closes(parent, step.kind))
  }
}

// Whether those that the notice quits are no longer registered, and the rest are where they were.
spec fn Coordinator.unregisters(self, notice: Notice?, before: Coordinator) -> Bool {
  @tree.id == before.tree.id and every each: Participant {
    if notice is some(:close(teardown)) and teardown.closes(each, :quit) {
      not @tree.has(each)
    } else {
      @tree.has(each) == before.tree.has(each) and @tree.parent(each) == before.tree.parent(each)
    }
  }
}

// If a participant is a member, then so is everything inside it.
proof fn Coordinator.is_member_inside(
  self,
  inside: Set<Participant>,
  root: Participant,
  each: Participant,
) {
  require @tree.is_subtree(inside, root) and @roster.has(root) and inside.has(each)

  claim @roster.has(each)

  decreases each.number

  if each != root and @tree.parent(each) is some(parent) { @is_member_inside(inside, root, parent) }
}

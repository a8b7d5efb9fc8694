// The terms for the claims about whom a close reaches. None of this is compiled.
part of closing

// Whether one of the requests asks for just this of the participant.
spec fn asks_for(requests: [Request], participant: Participant, kind: Kind) -> Bool {
  any request in requests { request.target == participant and request.kind == kind }
}

// Whether a participant is done with its close. `marks_done` says how that comes about.
spec fn Coordinator.is_done(self, participant: Participant) -> Bool {
  @roster.get(participant) is some(member) and member.is_done()
}

// Whether this is the unforced teardown of a close that the participant is done with.
spec fn Coordinator.leaves_out(self, teardown: Teardown, participant: Participant) -> Bool {
  not teardown.is_forced
    and @is_done(participant)
    and any request in teardown.requests { @close_of(request.target) == @close_of(participant) }
}

// Whether this is the forced teardown of an insisted request that the participant is done with.
spec fn Coordinator.skips(self, teardown: Teardown, participant: Participant) -> Bool {
  teardown.is_forced
    and @is_done(participant)
    and any request in teardown.requests { @binds(request, participant) }
}

// Whether a teardown closes a participant in this way, or would have but for its being done.
spec fn Coordinator.reaches(
  self,
  teardown: Teardown,
  participant: Participant,
  kind: Kind,
) -> Bool {
  teardown.closes(participant, kind) or (kind == :suspend and @leaves_out(teardown, participant))
}

// Whether all that it reaches is asked for by its requests, or is passed down from the parent. A
// parent is older than its child, so following those upward always ends at a request.
spec fn Coordinator.is_asked_for(self, teardown: Teardown) -> Bool {
  every each: Participant {
    every kind: Kind {
      if @reaches(teardown, each, kind) {
        asks_for(teardown.requests, each, kind)
          or (@tree.parent(each) is some(parent) and @reaches(teardown, parent, kind))
      }
    }
  }
}

// Whether those that a close still affects are done just if they were already, or the notice is a
// forced teardown that has them and their close only asks them to suspend.
spec fn Coordinator.marks_done(self, notice: Notice?, before: Coordinator) -> Bool {
  every each: Participant {
    if @roster.get(each) is some(member) {
      if notice is some(:close(teardown)) and teardown.has(each) {
        teardown.is_forced and member.is_done() == (member.kind == :suspend)
      } else {
        member.is_done() == before.is_done(each)
      }
    }
  }
}

// Whether those that the notice quits are no longer registered, and the rest are where they were.
spec fn Coordinator.unregisters(self, notice: Notice?, before: Coordinator) -> Bool {
  @tree.id == before.tree.id and every each: Participant {
    if notice is some(:close(teardown)) and teardown.closes(each, :quit) {
      not @tree.has(each)
    } else {
      @tree.has(each) == before.tree.has(each) and @tree.parent(each) == before.tree.parent(each)
    }
  }
}

// If a participant is a member, then so is everything inside it.
proof fn Coordinator.is_member_inside(
  self,
  inside: Set<Participant>,
  root: Participant,
  each: Participant,
) {
  require @tree.is_subtree(inside, root) and @roster.has(root) and inside.has(each)

  claim @roster.has(each)

  decreases each.number

  if each != root and @tree.parent(each) is some(parent) { @is_member_inside(inside, root, parent) }
}

// Each close has a request.
proof fn Coordinator.has_request(self, each: Participant) {
  require @roster.has(each)

  claim any request in @requests { @close_of(request.target) == @close_of(each) }

  decreases each.number

  if @tree.parent(each) is some(parent) and @roster.has(parent) { @has_request(parent) }
}

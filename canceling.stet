// Who cancels a close, and what a cancellation leaves of it.
part of closing

// Returns the first member whose objection cancels its close, or that has run out of time and isn't
// bound or being forced.
fn Coordinator.objector(self) -> Participant? {
  claim if result is some(found) {
    @roster.get(found) is some(member)
      and member.carries_on(member.close)
      and @objection(found, @now) == member.cause()
  } else {
    @is_unopposed(@now)
  }

  // Finding who's being forced takes a pass over the tree, which most calls can do without.
  first = try @roster.find((_, member) => member.objects(@now))
  if @forced.is_empty() { return first }

  being_forced = @tree.subtrees(@forced.map(request => request.target))
  @roster.find((participant, member) => {
    if being_forced.has(participant) { member.has_vetoed() } else { member.objects(@now) }
  })
}

// Returns the first member that isn't bound and keeps changing, among the closes that pass the
// test. Those have to be closes whose round of polls is over.
fn Coordinator.restless(self, is_answered: fn(CloseId) -> Bool) -> Participant? {
  claim if result is some(found) {
    @roster.get(found) is some(member)
      and not member.is_bound()
      and member.keeps_changing(@limits.reconsults)
      and is_answered(member.close)
  }

  @roster.find((_, member) => {
    member.keeps_changing(@limits.reconsults)
      and not member.is_bound()
      and is_answered(member.close)
  })
}

// Ends the ordinary requests of the objector's close. The close goes on if it has any others.
fn Coordinator.cancel(edit self, objector: Participant, take cause: Cause) -> Cancellation {
  proved require @roster.has(objector)

  claim result.objector == objector and result.cause == old cause and @shown == old @shown
  claim every each: Participant {
    result.carry_on.has(each)
      == ((old @roster).get(each) is some(member)
        and member.carries_on((old @roster).at(objector).close))
  }

  claim every each: Participant {
    result.carry_on.has(each) or @awaits_user(each) == (old self).awaits_user(each)
  }

  claim (old self).permits(:cancel(result)) and @reflects(:cancel(result), old self)
  claim (old self).is_orderly(:cancel(result)) and @marks_done(:cancel(result), old self)
  claim (old self).may_settle(:cancel(result)) and @has_ended(result.requests, old self)
  claim @now == old @now and @times(:cancel(result), old self)
  claim @keeps_open_shares(old self) and @has_only_open_shares()
  claim @needs_no_new_repeats(old self)

  prove every each: Participant {
    if @roster.get(each) is some(member) and member.binding is some(binding) {
      member.kind.covers(binding.kind)
    }
  } by {
    @binding_fits(each)
  }

  // The target of an insisted request is bound to do at least that.
  prove every request in @requests {
    if request.is_insisted() {
      @roster.binding(request.target) is some(binding) and binding.kind.covers(request.kind)
    }
  } by {
    @is_bound_by(request, request.target)
  }

  close = @roster.at(objector).close
  objector_name = @name_of(objector)
  carry_on =
    oldest_first(@roster.members_of(close).filter(each => @roster.at(each).carries_on(close)))
  requests = @requests.filter(request => is_canceled(request, @roster, close))
  @requests.retain(request => not is_canceled(request, @roster, close))
  @roster.cancel(close, @limits.reply_time)

  // What's left of the close is only asked for what's insisted on.
  prove every each: Participant {
    if @roster.get(each) is some(member) {
      (old @roster).get(each) is some(was)
        and member.is_done() == was.is_done()
        and member.close == was.close
        and if was.close == close { was.binding?.kind == member.kind } else { member == was }
    }
  }

  // Everyone is bound as it was, by the same requests.
  prove every each: Participant { @roster.binding(each) == (old @roster).binding(each) }
  proof keeps_bindings(old self, @roster, @tree, @requests)

  @allowance.keep_only(@roster.closes())
  Cancellation { requests, objector, objector_name, cause, carry_on }
}

fn is_canceled(request: Request, roster: Roster, close: CloseId) -> Bool {
  not request.is_insisted() and roster.at(request.target).close == close
}

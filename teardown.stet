// The teardown of a close that everyone has agreed to.
part of closing

fn Coordinator.tear_down(edit self, close: CloseId) -> Teardown {
  proved require @forced.is_empty()
  proved require every each: Participant {
    if @roster.get(each) is some(member) and member.close == close { member.is_ready() }
  }

  claim (old self).permits(:close(result)) and @reflects(:close(result), old self)
  claim (old self).is_orderly(:close(result)) and (old self).is_asked_for(result)
  claim (old self).names_holdouts(result)
  claim @unregisters(:close(result), old self) and @marks_done(:close(result), old self)
  claim (old self).may_settle(:close(result)) and @has_ended(result.requests, old self)
  claim @now == old @now and @times(:close(result), old self)
  claim @keeps_open_shares(old self) and @has_only_open_shares()
  claim @needs_no_new_repeats(old self)

  members = @roster.members_of(close).filter(each => not @roster.at(each).is_done())
  steps = newest_first(members).map(each => Step { participant: each, kind: @roster.at(each).kind })
  leaving = Set.of(members.filter(each => @roster.at(each).kind == :quit))
  requests = @end(close)
  @tree.remove(leaving)
  teardown = Teardown { requests, steps, is_forced: false }

  // The steps are just the members of this close that aren't done, each with its own kind.
  prove every step in teardown.steps {
    (old @roster).get(step.participant) is some(member)
      and member.close == close
      and member.kind == step.kind
      and not member.is_done()
  }

  prove every each: Participant {
    if (old @roster).get(each) is some(member) and member.close == close and not member.is_done() {
      teardown.closes(each, member.kind) and teardown.has(each)
    }
  }

  prove every each: Participant { leaving.has(each) == teardown.closes(each, :quit) }
  prove every request in old @requests {
    if (old self).close_of(request.target) == close { teardown.requests.has(request) }
  }

  prove every each: Participant {
    (old self).leaves_out(teardown, each)
      == ((old self).is_done(each) and (old self).close_of(each) == close)
  } by {
    if (old @roster).has(each) { (old self).has_request(each) }
  }

  // So it reaches just the members, and has the requests that ask for them.
  prove every each: Participant {
    every kind: Kind {
      (old self).reaches(teardown, each, kind)
        == ((old @roster).get(each) is some(member)
          and member.close == close
          and member.kind == kind)
    }
  }

  prove every each: Participant {
    if (old @roster).get(each) is some(member) and member.close == close {
      if asks_for(old @requests, each, member.kind) {
        asks_for(teardown.requests, each, member.kind)
      }
    }
  }

  teardown
}

// Forgets a close, and returns its requests.
fn Coordinator.end(edit self, close: CloseId) -> List<Request> {
  claim every each: Participant {
    @roster.get(each)
      == if (old @roster).get(each)?.close == close { none } else { (old @roster).get(each) }
  }

  ended = @requests.filter(request => @roster.at(request.target).close == close)
  @requests.retain(request => @roster.at(request.target).close != close)
  @roster.retain((_, member) => member.close != close)
  @allowance.keep_only(@roster.closes())

  // Those in other closes are bound as they were, and nothing binds the rest.
  prove every each: Participant {
    if (old @roster).get(each)?.close == close {
      @roster.binding(each) is none
        and outer_binding(@roster, @tree, each) is none
        and not is_target(@requests, each)
    } else {
      is_bound_as_before(old self, @roster, @tree, @requests, each)
    }
  }

  proof keeps_bindings(old self, @roster, @tree, @requests)
  ended
}

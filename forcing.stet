// The teardown of a request that's forced, or that's insisted on and can't wait any longer.
part of closing

fn Coordinator.tear_down_forced(
  edit self,
  request: Request,
  affected: Set<Participant>,
) -> Teardown {
  proved require @tree.is_subtree(affected, request.target)
  proved require every each in affected { @tree.has(each) }
  proved require every each: Participant {
    affected.has(each) == @tree.is_within(each, [request.target])
  }

  proved require @is_pending(request)

  claim (old self).names_holdouts(result)
  claim if (old self).is_ripe(request, @now) { (old self).spares_saves(result.steps, @now) }
  claim if (old self).is_ripe(request, @now) { (old self).spares_unasked(result.steps, @now) }
  claim result.is_forced and @reflects(:close(result), old self)
  claim (old self).is_orderly(:close(result)) and (old self).is_exactly(result, request)
  claim @unregisters(:close(result), old self) and @marks_done(:close(result), old self)
  claim (old self).may_settle(:close(result)) and @has_ended(result.requests, old self)
  claim @now == old @now and @times(:close(result), old self)
  claim @keeps_open_shares(old self) and @has_only_open_shares()
  claim @needs_no_new_repeats(old self)
    and @next_number == old @next_number
    and @limits == old @limits
  claim every each in @forced { (old @forced).has(each) }
  claim every each: Participant {
    if not affected.has(each) { @awaits_user(each) == (old self).awaits_user(each) }
  }

  kind = request.kind
  steps = @forced_steps(request, affected)
  holdouts = @holdouts(steps)
  requests = @fulfilled(affected, kind)
  match kind {
    :quit => @force_quit(affected, request.target)
    :suspend => @force_suspend(affected, request.target)
  }

  // Those that it affects are gone or no longer prepared, and the rest are untouched.
  prove every each: Participant {
    if affected.has(each) {
      @roster.get(each)?.poll is none
    } else {
      @roster.get(each) == (old @roster).get(each)
    }
  }

  @allowance.keep_only(@roster.closes())
  teardown = Teardown { requests, steps, is_forced: true, holdouts }
  prove teardown.requests.has(request)
  prove every each: Participant {
    teardown.has(each)
      == (affected.has(each) and not (request.is_insisted() and (old self).is_done(each)))
  }

  prove every each in affected {
    if @roster.get(each) is some(member) {
      member.is_done() == (member.kind == :suspend) and (teardown.has(each) or member.is_done())
    }
  }

  prove every each: Participant {
    if affected.has(each) {
      @turn(each) is none
    } else {
      @turn(each) == (old self).turn(each) and @is_done(each) == (old self).is_done(each)
    }
  }

  prove every each in affected { teardown.has(each) or (old self).skips(teardown, each) }
  prove every each: Participant {
    if (old self).skips(teardown, each) { affected.has(each) }
  } by {
    prove every other in teardown.requests {
      if (old self).binds(other, each) { affected.has(each) }
    } by {
      (old @tree).nests(each, other.target, request.target)
    }
  }

  teardown
}

// Returns a step for each that a request affects. An insisted one leaves out those who are done.
fn Coordinator.forced_steps(self, request: Request, affected: Set<Participant>) -> List<Step> {
  proved require every each: Participant {
    affected.has(each) == @tree.is_within(each, [request.target])
  }

  proved require every each in affected { @tree.has(each) }
  proved require @is_pending(request)

  claim is_newest_first(result) and every step in result { step.kind == request.kind }
  claim every each: Participant {
    (affected.has(each) and not (request.is_insisted() and @is_done(each)))
      == any step in result { step.participant == each }
  }

  claim every each in affected {
    if request.is_insisted() and @is_done(each) { request.kind == :suspend and @turn(each) is none }
  }

  claim if @is_ripe(request, @now) { @spares_saves(result, @now) }
  claim if @is_ripe(request, @now) { @spares_unasked(result, @now) }

  prove every each in affected {
    if request.cutoff is some(cutoff) {
      @roster.get(each) is some(member)
        and member.kind.covers(request.kind)
        and member.binding is some(binding)
        and binding.cutoff <= cutoff
    }
  } by {
    @is_bound_by(request, each)
  }

  closing =
    affected.keys().filter(each => not (request.is_insisted() and @roster.at(each).is_done()))
  newest_first(closing).map(participant => Step { participant, kind: request.kind })
}

// Returns those who haven't agreed to their steps.
fn Coordinator.holdouts(self, steps: [Step]) -> List<Holdout> {
  claim @are_holdouts(result, steps)

  var holdouts = List<Holdout>()
  for at, step in steps {
    invariant @are_holdouts(holdouts, steps[..at])

    participant = step.participant
    reason: Reason = if @roster.get(participant) is some(member) {
      member.holdout_reason(step.kind) else continue
    } else {
      :silent
    }

    holdouts.push(Holdout { participant, name: @name_of(participant), reason })
  }

  holdouts
}

fn Coordinator.force_quit(edit self, affected: Set<Participant>, root: Participant) {
  proved require @tree.is_subtree(affected, root)

  drop_fulfilled(edit @requests, affected, :quit)
  drop_fulfilled(edit @forced, affected, :quit)
  @roster.retain((participant, _) => not affected.has(participant))
  @tree.remove(affected)

  // Those that are left are bound as they were, by the same requests.
  prove every each: Participant {
    if affected.has(each) {
      @roster.binding(each) is none
        and @tree.parent(each) is none
        and not is_target(@requests, each)
    } else {
      @roster.binding(each) == (old @roster).binding(each)
        and outer_binding(@roster, @tree, each) == outer_binding(old @roster, old @tree, each)
    }
  }

  proof keeps_bindings(old self, @roster, @tree, @requests)
}

fn Coordinator.force_suspend(edit self, affected: Set<Participant>, root: Participant) {
  proved require @tree.is_subtree(affected, root)
  proved require every each in affected { @tree.has(each) }

  claim every each: Participant {
    if not affected.has(each) {
      @roster.get(each) == (old @roster).get(each)
    } else if @roster.get(each) is some(member) {
      (old @roster).get(each) is some(was)
        and member == was.after_forced_suspend(@limits.reply_time).with_binding(member.binding)
    }
  }

  drop_fulfilled(edit @requests, affected, :suspend)
  drop_fulfilled(edit @forced, affected, :suspend)

  // A member stays if a request that's left still affects it.
  has_outer_request = @tree.parent(root) is some(parent) and @roster.has(parent)
  prove every each in affected {
    if has_outer_request { @roster.has(each) }
  } by {
    (old self).is_member_inside(affected, root, each)
  }

  @roster.retain((participant, member) => {
    not affected.has(participant) or has_outer_request or member.kind == :quit
  })

  @roster.force_suspend(affected, @limits.reply_time)

  // Each request that's left is outside the subtree, or is to quit.
  prove every request in @requests {
    (old @requests).has(request) and (not affected.has(request.target) or request.kind == :quit)
  }

  rebind(edit @roster, @tree, @requests, affected)

  // So its target is still a member, and isn't done.
  prove every request in @requests {
    @roster.get(request.target) is some(member)
      and member.kind == (old @roster).at(request.target).kind
      and not member.is_done()
  }

  // The rest are bound as they were, by the same requests.
  prove every each: Participant {
    if not affected.has(each) {
      @roster.binding(each) == (old @roster).binding(each)
        and outer_binding(@roster, @tree, each) == outer_binding(old @roster, @tree, each)
    }
  }

  proof keeps_bindings(old self, @roster, @tree, @requests)
}

// Returns the requests that closing these participants fulfills, oldest first.
fn Coordinator.fulfilled(self, closed: Set<Participant>, kind: Kind) -> List<Request> {
  claim result.all_distinct(request => request.number)
  claim every each: Request {
    result.has(each) == (@is_pending(each) and is_fulfilled(each, closed, kind))
  }

  requests = (@requests + @forced).filter(each => is_fulfilled(each, closed, kind))
  requests.sorted_by(each => each.number)
}

fn drop_fulfilled(edit requests: List<Request>, closed: Set<Participant>, kind: Kind) {
  claim every each: Request {
    requests.has(each) == ((old requests).has(each) and not is_fulfilled(each, closed, kind))
  }

  requests.retain(request => not is_fulfilled(request, closed, kind))
}

fn is_fulfilled(request: Request, closed: Set<Participant>, kind: Kind) -> Bool {
  closed.has(request.target) and kind.covers(request.kind)
}

// The steps that `next` chooses among. Each makes one notice.
part of closing

// Returns the first member whose objection cancels its close, or that has run out of time and isn't
// bound or being forced.
fn Coordinator.objector(self) -> Participant? {
  claim if result is some(found) {
    @roster.get(found) is some(member)
      and member.carries_on(member.close)
      and @objection(found, @now) == member.cause()
  } else {
    @is_unopposed(@now)
  }

  // Finding who's being forced takes a pass over the tree, which most calls can do without.
  first = try @roster.find((_, member) => member.objects(@now))
  if @forced.is_empty() { return first }

  being_forced = @tree.subtrees(@forced.map(request => request.target))
  @roster.find((participant, member) => {
    if being_forced.has(participant) { member.has_vetoed() } else { member.objects(@now) }
  })
}

// Returns the first member that isn't bound and keeps changing, among the closes that pass the
// test. Those have to be closes whose round of polls is over.
fn Coordinator.restless(self, is_answered: fn(CloseId) -> Bool) -> Participant? {
  claim if result is some(found) {
    @roster.get(found) is some(member)
      and not member.is_bound()
      and member.keeps_changing(@limits.reconsults)
      and is_answered(member.close)
  }

  @roster.find((_, member) => {
    member.keeps_changing(@limits.reconsults)
      and not member.is_bound()
      and is_answered(member.close)
  })
}

// Polls the first member that's due, if any is.
fn Coordinator.poll_next(edit self) -> Notice? {
  claim (old self).permits(result) and @reflects(result, old self)
  claim @now == old @now and @times(result, old self) and @charges(result, old self)
  claim @allowance_left() == (old self).allowance_left() - (old self).top_up(result)
  claim @keeps_question(old self) and @needs_no_new_repeats(old self)
  claim @marks_done(result, old self)
  claim @tops_up_fairly(result, old self)
  claim result is none | some(:prepare(_) | :reconsult(_))
  claim if result is some(:reconsult(poll)) { (old self).cutoff(poll.participant) is none }
  claim if result is none { identical(self, old self) and @has_none_due() }

  @poll(try @roster.find((_, member) => member.is_due()))
}

// Tells a member to prepare, or reconsults it. One that's reconsulted may be topped up.
fn Coordinator.poll(edit self, participant: Participant) -> Notice {
  proved require @may_poll(participant)

  claim (old self).permits(result) and @reflects(result, old self)
  claim @now == old @now and @times(result, old self) and @charges(result, old self)
  claim @allowance_left() == (old self).allowance_left() - (old self).top_up(result)
  claim @keeps_question(old self) and @needs_no_new_repeats(old self)
  claim @marks_done(result, old self)
  claim @tops_up_fairly(result, old self)
  claim result is :prepare(poll) | :reconsult(poll)
    and poll.participant == participant
    and old @next_number < poll.number <= @next_number

  // One that's bound to quit is asked to quit, so a poll after its objection isn't a repeat.
  proof @binding_fits(participant)
  number = @new_number()
  edit member = @roster.at(participant)
  poll = Poll.new(number, participant, member.kind)
  notice: Notice = if member.is_prepared() { :reconsult(poll) } else { :prepare(poll) }
  if member.is_prepared() and not member.is_bound() {
    // A top-up is extra time, so it comes out of the allowance as an extension does.
    member.extend(@allowance.grant(member.close, @limits.min_reconsult_time - member.time_left))
  }

  member.begin_poll(poll, @now)
  notice
}

// Returns the participant whose question is on the screen.
fn Coordinator.asker(self) -> Participant? { @shown?.participant }

// Shows the first question that's waiting, if any is.
fn Coordinator.show_next(edit self) -> Notice? {
  proved require @shown is none

  claim (old self).permits(result) and @reflects(result, old self)
  claim @has_same_turns(old self) and @needs_no_new_repeats(old self)
  claim @marks_done(result, old self)
  claim result is none | some(:show(_, _))
  claim if result is none { identical(self, old self) }
  claim if @shown is some(poll) { @awaits_user(poll.participant) }

  @show(try @roster.find((_, member) => member.has_question()))
}

fn Coordinator.show(edit self, asker: Participant) -> Notice {
  proved require @shown is none and @roster.get(asker) is some(member) and member.has_question()

  claim (old self).permits(result) and @reflects(result, old self)
  claim @has_same_turns(old self) and @needs_no_new_repeats(old self)
  claim @marks_done(result, old self)
  claim result is :show(poll, _) and poll.participant == asker and @shown == poll
  claim @awaits_user(asker)

  edit member = @roster.at(asker)
  poll = member.poll else panic("a question is an answer to a poll")
  @shown = poll
  :show(poll, member.show_question())
}

fn Coordinator.dismiss(edit self) -> Notice {
  claim result is :dismiss(_) and @has_same_consents(old self) and @has_same_turns(old self)
  claim @marks_done(result, old self)
  claim result is :dismiss(poll) and old @shown == poll and @shown is none

  poll = @shown.take() else panic("only a question that's shown is dismissed")
  if edit @roster.get(poll.participant) is some(member) { member.hide_question() }
  :dismiss(poll)
}

// Tears down a close whose members have all answered, or reconsults those who have changed. If one
// of them has changed too often, it cancels the close instead.
fn Coordinator.conclude(edit self, close: CloseId) -> Notice? {
  proved require @forced.is_empty()
  proved require every each: Participant {
    if @roster.get(each) is some(member) and member.close == close {
      member.has_answered() and not member.is_reopened
    }
  }

  // Otherwise an insisted request would have been carried out.
  proved require every each: Participant {
    if @close_of(each) == close and @is_unready(each) { @cutoff(each) is none }
  }

  claim result is some(:prepare(_) | :reconsult(_) | :close(_) | :cancel(_))
  claim if result is some(:reconsult(poll)) { (old self).cutoff(poll.participant) is none }
  claim @next_number >= old @next_number and @limits == old @limits and @forced.is_empty()
  claim if result is some(:prepare(poll) | :reconsult(poll)) {
    old @next_number < poll.number <= @next_number
  }

  claim (old self).permits(result) and @reflects(result, old self)
  claim @now == old @now and @times(result, old self) and @charges(result, old self)
  claim result is some(:close(_) | :cancel(_))
    or @allowance_left() == (old self).allowance_left() - (old self).top_up(result)
  claim @tops_up_fairly(result, old self)
  claim @keeps_question(old self) and @needs_no_new_repeats(old self)
  claim @marks_done(result, old self)
  claim (old self).is_orderly(result) and @unregisters(result, old self)
  claim if result is some(:close(teardown)) {
    not teardown.is_forced
      and (old self).is_asked_for(teardown)
      and (old self).names_holdouts(teardown)
  }

  claim if (old self).is_unopposed(@now) { (old self).heeds_objections(result, @now) }
  claim (old self).may_settle(result) and @settles(result, old self)
  claim if result is some(:close(_) | :cancel(_)) { @has_only_open_shares() }
  claim if @shown is some(poll) and (old self).awaits_user(poll.participant) {
    (old self).respects_question(result, @now)
  }

  if @roster.find((_, member) => member.close == close and not member.is_ready()) is none {
    return :close(@tear_down(close))
  }

  if @restless(other => other == close) is some(objector) {
    return :cancel(@cancel(objector, :kept_changing))
  }

  @roster.reopen(close)
  @poll_next()
}

fn Coordinator.tear_down(edit self, close: CloseId) -> Teardown {
  proved require @forced.is_empty()
  proved require every each: Participant {
    if @roster.get(each) is some(member) and member.close == close { member.is_ready() }
  }

  claim (old self).permits(:close(result)) and @reflects(:close(result), old self)
  claim (old self).is_orderly(:close(result)) and (old self).is_asked_for(result)
  claim (old self).names_holdouts(result)
  claim @unregisters(:close(result), old self) and @marks_done(:close(result), old self)
  claim (old self).may_settle(:close(result)) and @has_ended(result.requests, old self)
  claim @now == old @now and @times(:close(result), old self)
  claim @keeps_open_shares(old self) and @has_only_open_shares()
  claim @needs_no_new_repeats(old self)

  members = @roster.members_of(close).filter(each => not @roster.at(each).is_done())
  steps = newest_first(members).map(each => Step { participant: each, kind: @roster.at(each).kind })
  leaving = Set.of(members.filter(each => @roster.at(each).kind == :quit))
  requests = @end(close)
  @tree.remove(leaving)
  teardown = Teardown { requests, steps, is_forced: false }

  // The steps are just the members of this close that aren't done, each with its own kind.
  prove every step in teardown.steps {
    (old @roster).get(step.participant) is some(member)
      and member.close == close
      and member.kind == step.kind
      and not member.is_done()
  }

  prove every each: Participant {
    if (old @roster).get(each) is some(member) and member.close == close and not member.is_done() {
      teardown.closes(each, member.kind) and teardown.has(each)
    }
  }

  prove every each: Participant { leaving.has(each) == teardown.closes(each, :quit) }
  prove every request in old @requests {
    if (old self).close_of(request.target) == close { teardown.requests.has(request) }
  }

  prove every each: Participant {
    (old self).leaves_out(teardown, each)
      == ((old self).is_done(each) and (old self).close_of(each) == close)
  } by {
    if (old @roster).has(each) { (old self).has_request(each) }
  }

  // So it reaches just the members, and has the requests that ask for them.
  prove every each: Participant {
    every kind: Kind {
      (old self).reaches(teardown, each, kind)
        == ((old @roster).get(each) is some(member)
          and member.close == close
          and member.kind == kind)
    }
  }

  prove every each: Participant {
    if (old @roster).get(each) is some(member) and member.close == close {
      if asks_for(old @requests, each, member.kind) {
        asks_for(teardown.requests, each, member.kind)
      }
    }
  }

  teardown
}

fn Coordinator.tear_down_forced(
  edit self,
  request: Request,
  affected: Set<Participant>,
) -> Teardown {
  proved require @tree.is_subtree(affected, request.target)
  proved require every each in affected { @tree.has(each) }
  proved require every each: Participant {
    affected.has(each) == @tree.is_within(each, [request.target])
  }

  proved require @is_pending(request)

  claim (old self).names_holdouts(result)
  claim if (old self).is_ripe(request, @now) { (old self).spares_saves(result.steps, @now) }
  claim if (old self).is_ripe(request, @now) { (old self).spares_unasked(result.steps, @now) }
  claim result.is_forced and @reflects(:close(result), old self)
  claim (old self).is_orderly(:close(result)) and (old self).is_exactly(result, request)
  claim @unregisters(:close(result), old self) and @marks_done(:close(result), old self)
  claim (old self).may_settle(:close(result)) and @has_ended(result.requests, old self)
  claim @now == old @now and @times(:close(result), old self)
  claim @keeps_open_shares(old self) and @has_only_open_shares()
  claim @needs_no_new_repeats(old self)
    and @next_number == old @next_number
    and @limits == old @limits
  claim every each in @forced { (old @forced).has(each) }
  claim every each: Participant {
    if not affected.has(each) { @awaits_user(each) == (old self).awaits_user(each) }
  }

  kind = request.kind
  steps = @forced_steps(request, affected)
  holdouts = @holdouts(steps)
  requests = @fulfilled(affected, kind)
  match kind {
    :quit => @force_quit(affected, request.target)
    :suspend => @force_suspend(affected, request.target)
  }

  // Those that it affects are gone or no longer prepared, and the rest are untouched.
  prove every each: Participant {
    if affected.has(each) {
      @roster.get(each)?.poll is none
    } else {
      @roster.get(each) == (old @roster).get(each)
    }
  }

  @allowance.keep_only(@roster.closes())
  teardown = Teardown { requests, steps, is_forced: true, holdouts }
  prove teardown.requests.has(request)
  prove every each: Participant {
    teardown.has(each)
      == (affected.has(each) and not (request.is_insisted() and (old self).is_done(each)))
  }

  prove every each in affected {
    if @roster.get(each) is some(member) {
      member.is_done() == (member.kind == :suspend) and (teardown.has(each) or member.is_done())
    }
  }

  prove every each: Participant {
    if affected.has(each) {
      @turn(each) is none
    } else {
      @turn(each) == (old self).turn(each) and @is_done(each) == (old self).is_done(each)
    }
  }

  prove every each in affected { teardown.has(each) or (old self).skips(teardown, each) }
  prove every each: Participant {
    if (old self).skips(teardown, each) { affected.has(each) }
  } by {
    prove every other in teardown.requests {
      if (old self).binds(other, each) { affected.has(each) }
    } by {
      (old @tree).nests(each, other.target, request.target)
    }
  }

  teardown
}

// Returns a step for each that a request affects. An insisted one leaves out those who are done.
fn Coordinator.forced_steps(self, request: Request, affected: Set<Participant>) -> List<Step> {
  proved require every each: Participant {
    affected.has(each) == @tree.is_within(each, [request.target])
  }

  proved require every each in affected { @tree.has(each) }
  proved require @is_pending(request)

  claim is_newest_first(result) and every step in result { step.kind == request.kind }
  claim every each: Participant {
    (affected.has(each) and not (request.is_insisted() and @is_done(each)))
      == any step in result { step.participant == each }
  }

  claim every each in affected {
    if request.is_insisted() and @is_done(each) { request.kind == :suspend and @turn(each) is none }
  }

  claim if @is_ripe(request, @now) { @spares_saves(result, @now) }
  claim if @is_ripe(request, @now) { @spares_unasked(result, @now) }

  prove every each in affected {
    if request.cutoff is some(cutoff) {
      @roster.get(each) is some(member)
        and member.kind.covers(request.kind)
        and member.binding is some(binding)
        and binding.cutoff <= cutoff
    }
  } by {
    @is_bound_by(request, each)
  }

  closing =
    affected.keys().filter(each => not (request.is_insisted() and @roster.at(each).is_done()))
  newest_first(closing).map(participant => Step { participant, kind: request.kind })
}

// Returns those who haven't agreed to their steps.
fn Coordinator.holdouts(self, steps: [Step]) -> List<Holdout> {
  claim @are_holdouts(result, steps)

  var holdouts = List<Holdout>()
  for at, step in steps {
    invariant @are_holdouts(holdouts, steps[..at])

    participant = step.participant
    reason: Reason = if @roster.get(participant) is some(member) {
      member.holdout_reason(step.kind) else continue
    } else {
      :silent
    }

    holdouts.push(Holdout { participant, name: @name_of(participant), reason })
  }

  holdouts
}

fn Coordinator.name_of(self, participant: Participant) -> Text {
  @tree.name(participant) else panic("only one that's registered is named in a notice")
}

fn Coordinator.force_quit(edit self, affected: Set<Participant>, root: Participant) {
  proved require @tree.is_subtree(affected, root)

  drop_fulfilled(edit @requests, affected, :quit)
  drop_fulfilled(edit @forced, affected, :quit)
  @roster.retain((participant, _) => not affected.has(participant))
  @tree.remove(affected)

  // Those that are left are bound as they were, by the same requests.
  prove every each: Participant {
    if affected.has(each) {
      @roster.binding(each) is none
        and @tree.parent(each) is none
        and not is_target(@requests, each)
    } else {
      @roster.binding(each) == (old @roster).binding(each)
        and outer_binding(@roster, @tree, each) == outer_binding(old @roster, old @tree, each)
    }
  }

  prove every each: Participant { is_bound_right(@roster, @tree, @requests, each) } by {
    if not affected.has(each) {
      keeps_sum(
        @roster.binding(each),
        outer_binding(@roster, @tree, each),
        old @requests,
        @requests,
        each,
      )
    }
  }
}

fn Coordinator.force_suspend(edit self, affected: Set<Participant>, root: Participant) {
  proved require @tree.is_subtree(affected, root)
  proved require every each in affected { @tree.has(each) }

  claim every each: Participant {
    if not affected.has(each) {
      @roster.get(each) == (old @roster).get(each)
    } else if @roster.get(each) is some(member) {
      (old @roster).get(each) is some(was)
        and member == was.after_forced_suspend(@limits.reply_time).with_binding(member.binding)
    }
  }

  drop_fulfilled(edit @requests, affected, :suspend)
  drop_fulfilled(edit @forced, affected, :suspend)

  // A member stays if a request that's left still affects it.
  has_outer_request = @tree.parent(root) is some(parent) and @roster.has(parent)
  prove every each in affected {
    if has_outer_request { @roster.has(each) }
  } by {
    (old self).is_member_inside(affected, root, each)
  }

  @roster.retain((participant, member) => {
    not affected.has(participant) or has_outer_request or member.kind == :quit
  })

  @roster.force_suspend(affected, @limits.reply_time)

  // Each request that's left is outside the subtree, or is to quit.
  prove every request in @requests {
    (old @requests).has(request) and (not affected.has(request.target) or request.kind == :quit)
  }

  rebind(edit @roster, @tree, @requests, affected)

  // So its target is still a member, and isn't done.
  prove every request in @requests {
    @roster.get(request.target) is some(member)
      and member.kind == (old @roster).at(request.target).kind
      and not member.is_done()
  }

  // The rest are bound as they were, by the same requests.
  prove every each: Participant {
    if not affected.has(each) {
      @roster.binding(each) == (old @roster).binding(each)
        and outer_binding(@roster, @tree, each) == outer_binding(old @roster, @tree, each)
    }
  }

  prove every each: Participant { is_bound_right(@roster, @tree, @requests, each) } by {
    if not affected.has(each) {
      keeps_sum(
        @roster.binding(each),
        outer_binding(@roster, @tree, each),
        old @requests,
        @requests,
        each,
      )
    }
  }
}

// Returns the requests that closing these participants fulfills, oldest first.
fn Coordinator.fulfilled(self, closed: Set<Participant>, kind: Kind) -> List<Request> {
  claim result.all_distinct(request => request.number)
  claim every each: Request {
    result.has(each) == (@is_pending(each) and is_fulfilled(each, closed, kind))
  }

  requests = (@requests + @forced).filter(each => is_fulfilled(each, closed, kind))
  requests.sorted_by(each => each.number)
}

fn drop_fulfilled(edit requests: List<Request>, closed: Set<Participant>, kind: Kind) {
  claim every each: Request {
    requests.has(each) == ((old requests).has(each) and not is_fulfilled(each, closed, kind))
  }

  requests.retain(request => not is_fulfilled(request, closed, kind))
}

fn is_fulfilled(request: Request, closed: Set<Participant>, kind: Kind) -> Bool {
  closed.has(request.target) and kind.covers(request.kind)
}

// Ends the ordinary requests of the objector's close. The close goes on if it has any others.
fn Coordinator.cancel(edit self, objector: Participant, take cause: Cause) -> Cancellation {
  proved require @roster.has(objector)

  claim result.objector == objector and result.cause == old cause and @shown == old @shown
  claim every each: Participant {
    result.carry_on.has(each)
      == ((old @roster).get(each) is some(member)
        and member.carries_on((old @roster).at(objector).close))
  }

  claim every each: Participant {
    result.carry_on.has(each) or @awaits_user(each) == (old self).awaits_user(each)
  }

  claim (old self).permits(:cancel(result)) and @reflects(:cancel(result), old self)
  claim (old self).is_orderly(:cancel(result)) and @marks_done(:cancel(result), old self)
  claim (old self).may_settle(:cancel(result)) and @has_ended(result.requests, old self)
  claim @now == old @now and @times(:cancel(result), old self)
  claim @keeps_open_shares(old self) and @has_only_open_shares()
  claim @needs_no_new_repeats(old self)

  prove every each: Participant {
    if @roster.get(each) is some(member) and member.binding is some(binding) {
      member.kind.covers(binding.kind)
    }
  } by {
    @binding_fits(each)
  }

  // The target of an insisted request is bound to do at least that.
  prove every request in @requests {
    if request.is_insisted() {
      @roster.binding(request.target) is some(binding) and binding.kind.covers(request.kind)
    }
  } by {
    @is_bound_by(request, request.target)
  }

  close = @roster.at(objector).close
  objector_name = @name_of(objector)
  carry_on =
    oldest_first(@roster.members_of(close).filter(each => @roster.at(each).carries_on(close)))
  requests = @requests.filter(request => is_canceled(request, @roster, close))
  @requests.retain(request => not is_canceled(request, @roster, close))
  @roster.cancel(close, @limits.reply_time)

  // What's left of the close is only asked for what's insisted on.
  prove every each: Participant {
    if @roster.get(each) is some(member) {
      (old @roster).get(each) is some(was)
        and member.is_done() == was.is_done()
        and member.close == was.close
        and if was.close == close { was.binding?.kind == member.kind } else { member == was }
    }
  }

  // Everyone is bound as it was, by the same requests.
  prove every each: Participant { @roster.binding(each) == (old @roster).binding(each) }
  prove every each: Participant { is_bound_right(@roster, @tree, @requests, each) } by {
    keeps_sum(
      @roster.binding(each),
      outer_binding(@roster, @tree, each),
      old @requests,
      @requests,
      each,
    )
  }

  @allowance.keep_only(@roster.closes())
  Cancellation { requests, objector, objector_name, cause, carry_on }
}

fn is_canceled(request: Request, roster: Roster, close: CloseId) -> Bool {
  not request.is_insisted() and roster.at(request.target).close == close
}

// Forgets a close, and returns its requests.
fn Coordinator.end(edit self, close: CloseId) -> List<Request> {
  claim every each: Participant {
    @roster.get(each)
      == if (old @roster).get(each)?.close == close { none } else { (old @roster).get(each) }
  }

  ended = @requests.filter(request => @roster.at(request.target).close == close)
  @requests.retain(request => @roster.at(request.target).close != close)
  @roster.retain((_, member) => member.close != close)
  @allowance.keep_only(@roster.closes())
  ended
}

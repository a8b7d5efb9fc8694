// The order of notices. `next_action` decides what comes next, and `next` carries that out.
part of closing

type Action =
  | dismiss
  | cancel(Participant, Cause)        // The objector, and what it did.
  | force(Request, Set<Participant>)  // The request, and those that it affects.
  | tear_down(CloseId)
  | show(Participant)
  | poll(Participant)
  | begin_round(Participant)  // The first that the round reconsults.

// Returns the first of these ten things that there is to do.
fn Coordinator.next_action(self) -> Action? {
  claim @is_called_for(result)
  claim result is some(:dismiss) or if @asker() is some(asker) { @awaits_user(asker) }
  claim result is some(:dismiss | :cancel(_, _)) or @is_unopposed(@now)
  claim result is some(:dismiss | :cancel(_, _) | :force(_, _))
    or (@forced.is_empty() and @has_none_ripe(@now))
  claim @keeps_bound_first(result)

  // 1. Dismiss a question that has had its answer or its choice.
  if @asker() is some(asker) and @roster.get(asker)?.stage is not some(:showing(_)) {
    return :dismiss
  }

  // 2. Cancel a close over an objection or a timeout. If that ends the question on the screen,
  // dismiss it first.
  if @objector() is some(objector) {
    close = @roster.at(objector).close

    // The objector is the one that `is_opposed` looks for.
    prove @close_of(objector) == close and @objection(objector, @now) is not none
    if @asker() is some(asker) and @roster.at(asker).carries_on(close) { return :dismiss }
    return :cancel(objector, @roster.at(objector).cause())
  }

  // 3. Carry out the oldest request that's forced, or that's insisted on and can't wait. Again, its
  // question is dismissed first. Any cancellation by one that kept changing goes ahead of an
  // insisted request, which may then be able to end unforced.
  if @next_to_force() is some(request) {
    if request.is_insisted() {
      in_round = @roster.closes_in_round()
      if @restless(close => not in_round.has(close)) is some(objector) {
        return :cancel(objector, :kept_changing)
      }
    }

    prove @tree.has(request.target)
    affected = @tree.subtree(request.target)
    prove every each in affected { @is_forced_next(each, @now) }
    if @asker() is some(asker) and affected.has(asker) { return :dismiss }
    return :force(request, affected)
  }

  // The caller may save as it handles a poll, so any notice that went ahead of the next four could
  // use up the time until a cutoff. If nobody insists, skipping them saves passes over the members.
  if @requests.any(request => request.is_insisted()) {
    // 4. Tear down a close that has an insisted request, once everyone in it has agreed or is done.
    if @roster.ready_bound_close() is some(close) { return :tear_down(close) }
    proof @has_no_ready_shutdown()

    // 5. Show a bound participant's question, if the screen is free.
    if @shown is none
        and @roster.find((_, member) => member.is_bound() and member.has_question())
          is some(asker) {
      return :show(asker)
    }

    // 6. Tell one that's bound to prepare, earliest cutoff first.
    if @next_bound_to_prepare() is some(participant) { return :poll(participant) }

    // 7. Reconsult one that's bound, oldest poll first. Only its last waits for anyone else.
    if @next_bound_to_reconsult() is some(participant) { return :poll(participant) }
  } else {
    prove every each: Participant { @roster.binding(each) is none } by { @has_binder(each) }
  }

  prove @has_no_agreed_shutdown() and @hides_no_question() and @has_asked_all()
  prove every each: Participant { not @is_owed_poll_now(each) }

  // 8. Tell one that isn't bound to prepare, or go on with a round of reconsultations.
  if @next_unbound_to_poll() is some(participant) { return :poll(participant) }
  proof @bound_closes_are_in_round()

  // 9. Once a close's round of polls is over, tear it down if everyone has agreed or is done. Or
  // cancel it if someone kept changing, or else begin another round. One that isn't bound waits for
  // that, or it could be polled over and over while the others make up their minds.
  if @roster.answered_close() is some(close) {
    outdated = @roster.find((_, member) => member.close == close and not member.is_ready())
      else return :tear_down(close)
    if @restless(other => other == close) is some(objector) {
      return :cancel(objector, :kept_changing)
    }

    return :begin_round(outdated)
  }

  proof @is_before_cutoffs()
  proof @has_only_to_wait()

  // 10. Show anyone else's question, if the screen is free.
  if @shown is not none { return none }
  :show(try @roster.find((_, member) => member.has_question()))
}

// Whether there's a reason for an action, and all that it needs is in place.
spec fn Coordinator.is_called_for(self, action: Action?) -> Bool {
  match action {
    some(:dismiss) => @asker() is some(asker) and @may_dismiss(asker, @now)
    some(:cancel(objector, cause)) => @roster.get(objector) is some(member)
      and member.carries_on(member.close)
      and (if @asker() is some(asker) { not @roster.at(asker).carries_on(member.close) })
      and if cause is :kept_changing {
        @is_unopposed(@now) and not member.is_bound() and member.keeps_changing(@limits.reconsults)
      } else {
        @objection(objector, @now) == cause
      }
    some(:force(request, affected)) => (@forced.first() == request
        or (@requests.has(request) and @is_ripe(request, @now)))
      and @tree.is_subtree(affected, request.target)
      and (every each in affected { @tree.has(each) })
      and (every each: Participant {
        affected.has(each) == @tree.is_within(each, [request.target])
      })
      and if @asker() is some(asker) { not affected.has(asker) }
    some(:tear_down(close)) => not @roster.is_unready(close)
    some(:show(asker)) =>
      @shown is none and @roster.get(asker) is some(member) and member.has_question()
    some(:poll(participant)) => @may_poll(participant) and @keeps_last_reconsult(participant)
    some(:begin_round(first)) => @may_begin_round(first)
    none => @is_waiting() and every request in @requests { not request.is_cut_off(@now) }
  }
}

// Whether an action passes over nothing that an insisted request needs first.
spec fn Coordinator.keeps_bound_first(self, action: Action?) -> Bool {
  match action {
    some(:show(asker)) => @has_no_agreed_shutdown()
      and (@cutoff(asker) is not none or (@hides_no_question() and @has_asked_all()))
    some(:poll(participant)) => @has_no_agreed_shutdown()
      and @hides_no_question()
      and (@has_asked_all() or (@is_unasked(participant) and @is_first_to_ask(participant)))
    some(:begin_round(_)) | none =>
      @has_no_agreed_shutdown() and @hides_no_question() and @has_asked_all()
    some(:dismiss | :cancel(_, _) | :force(_, _) | :tear_down(_)) => true
  }
}

// If no close with a bound member is ready, then no insisted request's close is.
proof fn Coordinator.has_no_ready_shutdown(self) {
  require every each: Participant {
    if @roster.binding(each) is not none { @is_unready(each) }
  }

  claim @has_no_agreed_shutdown()

  prove every request in @requests {
    if request.is_insisted() { @is_unready(request.target) }
  } by {
    @is_bound_by(request, request.target)
  }
}

// If there's nothing to cancel or force, and nobody who's bound to reconsult, then a close that has
// a bound member and isn't ready is still in its round. So step 9 never meets a bound member or an
// objector.
proof fn Coordinator.bound_closes_are_in_round(self) {
  require @is_unopposed(@now) and @has_none_ripe(@now)
  require every each: Participant { not @is_owed_poll_now(each) }

  claim every each: Participant {
    if @is_unready(each) and @roster.binding(each) is some(binding) {
      binding.cutoff > @now and any other: Participant {
        @roster.get(other) is some(member)
          and member.close == @close_of(each)
          and member.holds_up_round()
      }
    }
  } by {
    @is_still_waiting(each)
  }
}

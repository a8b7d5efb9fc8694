// The terms that the Coordinator's claims use. None of this is compiled.
part of closing

// Where a participant stands. A Poll here is one that was sent after its last change.
internal spec type Consent = unprepared | outdated | awaited(Poll) | given(Poll)

internal spec fn Coordinator.consent(self, participant: Participant) -> Consent {
  member = @roster.get(participant) else return :unprepared
  poll = member.poll else return :unprepared
  if member.is_stale() {
    :outdated
  } else if member.stage is :agreed {
    :given(poll)
  } else {
    :awaited(poll)
  }
}

spec fn Coordinator.has_same_consents(self, before: Coordinator) -> Bool {
  every each: Participant { @consent(each) == before.consent(each) }
}

// Whether its latest poll is out of date for no other reason than a change.
internal spec fn Coordinator.needs_repeat(self, participant: Participant) -> Bool {
  @roster.get(participant) is some(member) and member.needs_repeat()
}

spec fn Coordinator.needs_no_new_repeats(self, before: Coordinator) -> Bool {
  every each: Participant {
    if @needs_repeat(each) { before.needs_repeat(each) }
  }
}

spec fn Consent.after_change(self) -> Consent {
  if self is :unprepared { self } else { :outdated }
}

spec fn Consent.after_answer(self, poll: Poll, answer: Answer) -> Consent {
  if self != :awaited(poll) and self != :given(poll) { return self }
  if answer is :agree { :given(poll) } else { :awaited(poll) }
}

// Whether each participant stands where it did before, apart from those that the notice names.
spec fn Coordinator.reflects(self, notice: Notice?, before: Coordinator) -> Bool {
  match notice {
    some(:prepare(poll)) | some(:reconsult(poll)) => every each: Participant {
      @consent(each) == if each == poll.participant { :awaited(poll) } else { before.consent(each) }
    }
    some(:close(teardown)) => every each: Participant {
      @consent(each) == if teardown.has(each) { :unprepared } else { before.consent(each) }
    }
    some(:cancel(cancellation)) => every each: Participant {
      @consent(each)
        == if cancellation.carry_on.has(each) { :unprepared } else { before.consent(each) }
    }
    some(:show(_, _)) | some(:dismiss(_)) | none => @has_same_consents(before)
  }
}

// Whether a notice may be given in this state.
spec fn Coordinator.permits(self, notice: Notice?) -> Bool {
  match notice {
    some(:prepare(poll)) =>
      @consent(poll.participant) is :unprepared and not @is_done(poll.participant)
    some(:reconsult(poll)) => @consent(poll.participant) is :outdated and @may_reconsult(poll)
    some(:close(teardown)) => teardown.is_forced or every step in teardown.steps {
      @consent(step.participant) is :given(poll) and poll.kind == step.kind
    }
    some(:cancel(cancellation)) => every each in cancellation.carry_on {
      @consent(each) is not :unprepared and not @is_fully_bound(each)
    }
    some(:show(_, _)) | some(:dismiss(_)) | none => true
  }
}

// Whether a notice that ends a close is complete and in order. Nobody can be in it twice.
spec fn Coordinator.is_orderly(self, notice: Notice?) -> Bool {
  match notice {
    some(:close(teardown)) => is_newest_first(teardown.steps) and @is_covered_by(teardown)
    some(:cancel(cancellation)) => every later in 0..cancellation.carry_on.size {
      every earlier in 0..later {
        cancellation.carry_on[earlier].number < cancellation.carry_on[later].number
      }
    }
    else => true
  }
}

// The Tree claims that a child is newer than its parent, so this puts children first.
spec fn is_newest_first(steps: [Step]) -> Bool {
  every later in 0..steps.size {
    every earlier in 0..later {
      steps[earlier].participant.number > steps[later].participant.number
    }
  }
}

// Whether a teardown has its requests' targets, and each child of anyone that it has or leaves out,
// unless it leaves that child out too.
spec fn Coordinator.is_covered_by(self, teardown: Teardown) -> Bool {
  (every request in teardown.requests {
    teardown.has(request.target) or @skips(teardown, request.target)
  })
    and every child: Participant {
      if @tree.parent(child) is some(parent)
          and (teardown.has(parent) or @leaves_out(teardown, parent) or @skips(teardown, parent)) {
        teardown.has(child) or @leaves_out(teardown, child) or @skips(teardown, child)
      }
    }
}

// Whether a teardown is of exactly what the oldest forced request asks for, or else an insisted one
// that's ripe. That one can't cut a save short, or quit anyone early who hasn't answered for that.
spec fn Coordinator.was_told_to_force(self, teardown: Teardown, now: MonotonicTime) -> Bool {
  (@forced.first() is some(request) and @is_exactly(teardown, request))
    or (@spares_saves(teardown.steps, now)
      and @spares_unasked(teardown.steps, now)
      and any request in @requests { @is_ripe(request, now) and @is_exactly(teardown, request) })
}

spec fn Coordinator.is_exactly(self, teardown: Teardown, request: Request) -> Bool {
  teardown.requests.has(request)
    and (every step in teardown.steps { step.kind == request.kind })
    and every each: Participant {
      teardown.has(each)
        == (@tree.is_within(each, [request.target])
          and not (request.is_insisted() and @is_done(each)))
    }
}

// Whether all that's left is to wait. Each close has to be waiting for a member whose deadline is
// still to come, or for the user to deal with a question that's on the screen.
spec fn Coordinator.is_waiting(self) -> Bool {
  @forced.is_empty() and every each: Participant {
    if @roster.get(each) is some(member) {
      any other: Participant {
        @roster.get(other) is some(awaited)
          and awaited.close == member.close
          and @waits_for(awaited)
      }
    }
  }
}

spec fn Coordinator.waits_for(self, member: Member) -> Bool {
  (member.deadline() is some(deadline) and deadline > @now)
    or (member.stage is :queued(_) | :showing(_) and @shown is not none)
}

// Whether its question has been shown, and there's been no answer or choice since.
spec fn Coordinator.awaits_user(self, participant: Participant) -> Bool {
  @roster.get(participant)?.stage is some(:showing(_))
}

// Whether the same question is on the screen, and is still waiting for the user if it was.
spec fn Coordinator.keeps_question(self, before: Coordinator) -> Bool {
  @shown == before.shown
    and if @shown is some(poll) and before.awaits_user(poll.participant) {
      @awaits_user(poll.participant)
    }
}

// Whether a notice leaves the question on the screen alone unless it has a reason, and doesn't tell
// its participant to close or carry on while it's still up.
spec fn Coordinator.respects_question(self, notice: Notice?, now: MonotonicTime) -> Bool {
  asker = @shown?.participant else return true
  match notice {
    some(:dismiss(_)) => @may_dismiss(asker, now)
    some(:close(teardown)) => not teardown.has(asker)
    some(:cancel(cancellation)) => not cancellation.carry_on.has(asker)
    else => true
  }
}

spec fn Coordinator.may_dismiss(self, asker: Participant, now: MonotonicTime) -> Bool {
  not @awaits_user(asker)
    or (@is_opposed(asker, now) and not @is_fully_bound(asker))
    or @is_forced_next(asker, now)
}

// Whether anyone in a participant's close has objected, or has run out of time and isn't forced.
spec fn Coordinator.is_opposed(self, participant: Participant, now: MonotonicTime) -> Bool {
  any other: Participant {
    @close_of(other) == @close_of(participant) and @objection(other, now) is not none
  }
}

// Whether the oldest forced request affects a participant, or an insisted one that's ripe does.
spec fn Coordinator.is_forced_next(self, participant: Participant, now: MonotonicTime) -> Bool {
  (@forced.first() is some(request) and @tree.is_within(participant, [request.target]))
    or any request in @requests { @is_ripe(request, now) and @binds(request, participant) }
}

// If `next` has found nothing else to do, then all that's left is to show a question, or to wait.
proof fn Coordinator.has_only_to_wait(self) {
  require @forced.is_empty() and @is_unopposed(@now) and @has_none_ripe(@now)
  require @roster.has_no_answered_close() and @has_no_unbound_to_poll()

  claim @is_waiting()
    or (@shown is none
      and any each: Participant { @roster.get(each) is some(member) and member.has_question() })

  prove every each: Participant {
    if @roster.get(each) is some(member) and member.holds_up_round() {
      @waits_for(member) or (@shown is none and member.has_question())
    }
  } by {
    prove @is_unready(each) and @objection(each, @now) is none
    @is_still_waiting(each)
  }

  prove every each: Participant {
    if @roster.get(each) is some(member) {
      any other: Participant {
        @roster.get(other) is some(awaited)
          and awaited.close == member.close
          and awaited.holds_up_round()
      }
    }
  }
}

spec fn Coordinator.has_no_unbound_to_poll(self) -> Bool {
  every each: Participant {
    if @roster.get(each) is some(member) { not member.needs_unbound_poll() }
  }
}

spec fn Coordinator.may_poll(self, participant: Participant) -> Bool {
  @roster.get(participant) is some(member)
    and (member.stage is :unpolled
      or member.is_reopened
      or member.is_owed_reconsult(@limits.reconsults))
}

// Whether a notice is a new poll of this participant, and has had just the effects of one.
spec fn Coordinator.has_polled(
  self,
  participant: Participant,
  notice: Notice,
  before: Coordinator,
) -> Bool {
  notice is :prepare(poll) | :reconsult(poll)
    and poll.participant == participant
    and before.next_number < poll.number <= @next_number
    and before.permits(notice)
    and @reflects(notice, before)
    and @now == before.now
    and @times(notice, before)
    and @charges(notice, before)
    and @allowance_left() == before.allowance_left() - before.top_up(notice)
    and @tops_up_fairly(notice, before)
    and @keeps_question(before)
    and @needs_no_new_repeats(before)
    and @marks_done(notice, before)
}

// Whether a participant's answer is out of date, and nobody in its close is bound or keeps
// changing.
spec fn Coordinator.may_begin_round(self, first: Participant) -> Bool {
  @roster.get(first) is some(member)
    and member.is_stale()
    and member.has_answered()
    and every each: Participant {
      if @roster.get(each) is some(other) and other.close == member.close {
        not other.is_bound() and not other.keeps_changing(@limits.reconsults)
      }
    }
}

// Whether a participant is bound, and is to be reconsulted without waiting for anyone.
spec fn Coordinator.is_owed_poll_now(self, participant: Participant) -> Bool {
  @roster.get(participant) is some(member)
    and member.is_owed_reconsult(@limits.reconsults)
    and not (member.needs_last_repeat(@limits.reconsults) and any other: Participant {
      @roster.get(other) is some(awaited) and awaited.close == member.close and awaited.is_awaited()
    })
}

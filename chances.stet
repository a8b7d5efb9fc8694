// The terms for the claims that those who are bound get their chance to save. They're put in terms
// of polls and answers, and not of the tests that `next_action` makes. None of this is
// compiled.
part of closing

// Whether a poll, a question or the lack of a notice passes over nothing that's more urgent.
spec fn Coordinator.puts_bound_first(self, notice: Notice?) -> Bool {
  match notice {
    some(:show(poll, _)) => @has_no_agreed_shutdown()
      and (@cutoff(poll.participant) is not none or (@hides_no_question() and @has_asked_all()))
    some(:prepare(poll)) =>
      @has_no_agreed_shutdown() and @hides_no_question() and @is_first_to_ask(poll.participant)
    some(:reconsult(_)) | none =>
      @has_no_agreed_shutdown() and @hides_no_question() and @has_asked_all()
    some(:dismiss(_) | :cancel(_) | :close(_)) => true
  }
}

// Whether the close of each insisted request has someone who has neither agreed nor is done.
spec fn Coordinator.has_no_agreed_shutdown(self) -> Bool {
  opaque

  every request in @requests {
    if request.is_insisted() {
      any each: Participant {
        @close_of(each) == @close_of(request.target)
          and @consent(each) is not :given(_)
          and not @is_done(each)
      }
    }
  }
}

// Whether the screen is taken, or else nobody who's bound has a question that's up to date.
spec fn Coordinator.hides_no_question(self) -> Bool {
  opaque

  @shown is not none or every each: Participant {
    if @cutoff(each) is not none and @consent(each) is :awaited(_) {
      @turn(each)?.answer is not some(:ask(_))
    }
  }
}

// Whether a participant is bound, isn't done, and has yet to be told to prepare.
spec fn Coordinator.is_unasked(self, participant: Participant) -> Bool {
  @cutoff(participant) is not none
    and @consent(participant) is :unprepared
    and not @is_done(participant)
}

spec fn Coordinator.has_asked_all(self) -> Bool {
  every each: Participant { not @is_unasked(each) }
}

// Whether a participant's cutoff is as early as that of anyone who's unasked.
spec fn Coordinator.is_first_to_ask(self, participant: Participant) -> Bool {
  every each: Participant {
    if @is_unasked(each) and @cutoff(each) is some(cutoff) {
      @cutoff(participant) is some(earliest) and earliest <= cutoff
    }
  }
}

// Whether polling a participant would take no last reconsultation from one that's bound, or else
// all of its close has answered or objected.
spec fn Coordinator.keeps_last_reconsult(self, participant: Participant) -> Bool {
  if @cutoff(participant) is not none
      and @needs_repeat(participant)
      and @turn(participant) is some(turn)
      and turn.reconsults + 1 == @limits.reconsults {
    every each: Participant {
      if @close_of(each) == @close_of(participant) { @is_done(each) or @has_replied(each) }
    }
  }
}

// Whether it has agreed or objected, or has a question that went out of date before it was shown.
spec fn Coordinator.has_replied(self, participant: Participant) -> Bool {
  match @turn(participant)?.answer {
    some(:agree | :object(_)) => true
    some(:ask(_)) => @consent(participant) is :outdated and not @awaits_user(participant)
    some(:saving) | none => false
  }
}

// Whether everyone in these steps that's still saving has reached its earliest cutoff.
spec fn Coordinator.spares_saves(self, steps: [Step], now: MonotonicTime) -> Bool {
  every step in steps {
    if @turn(step.participant) is some(turn) and turn.answer is some(:saving) {
      turn.timer is :bound(cutoff) and cutoff <= now
    }
  }
}

// Whether everyone that these steps quit has answered a poll to quit, or reached its earliest
// cutoff.
spec fn Coordinator.spares_unasked(self, steps: [Step], now: MonotonicTime) -> Bool {
  every step in steps {
    if step.kind == :quit {
      (@cutoff(step.participant) is some(cutoff) and cutoff <= now)
        or (@has_replied(step.participant) and @turn(step.participant)?.poll.kind == :quit)
    }
  }
}

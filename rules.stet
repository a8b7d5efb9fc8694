// The terms that the Coordinator's claims use. None of this is compiled.
part of closing

// Where a participant stands. A Poll here is one that was sent after its last change.
internal spec type Consent = unprepared | outdated | awaited(Poll) | given(Poll)

internal spec fn Coordinator.consent(self, participant: Participant) -> Consent {
  member = @roster.get(participant) else return :unprepared
  poll = member.poll else return :unprepared
  if member.is_stale {
    :outdated
  } else if member.stage is :agreed {
    :given(poll)
  } else {
    :awaited(poll)
  }
}

spec fn Coordinator.has_same_consents(self, before: Coordinator) -> Bool {
  every each: Participant { @consent(each) == before.consent(each) }
}

spec fn Consent.after_change(self) -> Consent {
  if self is :unprepared { self } else { :outdated }
}

spec fn Consent.after_answer(self, poll: Poll, answer: Answer) -> Consent {
  if self != :awaited(poll) and self != :given(poll) { return self }
  if answer is :agree { :given(poll) } else { :awaited(poll) }
}

// Whether each participant stands where it did before, apart from those that the notice names.
spec fn Coordinator.reflects(self, notice: Notice?, before: Coordinator) -> Bool {
  match notice {
    some(:prepare(poll)) | some(:reconsult(poll)) => every each: Participant {
      @consent(each) == if each == poll.participant { :awaited(poll) } else { before.consent(each) }
    }
    some(:close(teardown)) => every each: Participant {
      @consent(each) == if teardown.has(each) { :unprepared } else { before.consent(each) }
    }
    some(:cancel(cancellation)) => every each: Participant {
      @consent(each)
        == if cancellation.carry_on.has(each) { :unprepared } else { before.consent(each) }
    }
    some(:show(_, _)) | some(:dismiss(_)) | none => @has_same_consents(before)
  }
}

// Whether a notice may be given in this state.
spec fn Coordinator.permits(self, notice: Notice?) -> Bool {
  match notice {
    some(:prepare(poll)) => @consent(poll.participant) is :unprepared
    some(:reconsult(poll)) => @consent(poll.participant) is :outdated
    some(:close(teardown)) => teardown.is_forced or every step in teardown.steps {
      @consent(step.participant) is :given(poll) and poll.kind == step.kind
    }
    some(:cancel(cancellation)) => every each in cancellation.carry_on {
      @consent(each) is not :unprepared
    }
    some(:show(_, _)) | some(:dismiss(_)) | none => true
  }
}

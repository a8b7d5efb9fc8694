// The terms for the claims about time, and about which answers count. None of this is compiled.
part of closing

// A prepared participant's latest poll, how it's getting on with it, and how often a change has had
// it reconsulted.
internal spec data Turn {
  poll: Poll,
  timer: Timer,
  reconsults: Int,
  answer: Answer? = none,     // Its last, since that poll or the user's choice.
  has_changed: Bool = false,  // Whether it has changed since that poll.
}

internal spec type Timer =
  | thinking(MonotonicTime)  // This and the next hold its deadline.
  | saving(MonotonicTime)
  | stopped(Duration)  // It's waiting for others or the user, and has this much time left.
  | objected(Text)
  | bound(MonotonicTime)  // Its earliest cutoff takes the place of all those.

internal spec fn Coordinator.turn(self, participant: Participant) -> Turn? {
  member = try @roster.get(participant)
  timer: Timer = match member.stage {
    :thinking => :thinking(member.since + member.time_left)
    :saving => :saving(member.since + member.time_left)
    :unpolled | :queued(_) | :showing(_) | :agreed | :done => :stopped(member.time_left)
    :objected(reason) => :objected(reason)
  }

  answer: Answer? = match member.stage {
    :unpolled | :thinking | :done => none
    :saving => :saving
    :queued(question) | :showing(question) => :ask(question)
    :agreed => :agree
    :objected(reason) => :object(reason)
  }

  Turn {
    poll: try member.poll,
    timer: timer.bound_by(member.binding?.cutoff),
    reconsults: member.reconsults,
    answer,
    has_changed: member.has_changed,
  }
}

internal spec fn Coordinator.latest_time(self) -> MonotonicTime { @now }

spec fn Coordinator.has_same_turns(self, before: Coordinator) -> Bool {
  @now == before.now and every each: Participant { @turn(each) == before.turn(each) }
}

// Whether each turn is as it was, apart from the cutoff that its participant now has.
spec fn Coordinator.has_bound_turns(self, before: Coordinator) -> Bool {
  @now == before.now and every each: Participant {
    if before.turn(each) is some(turn) {
      @turn(each) == Turn { ..turn, timer: turn.timer.bound_by(@cutoff(each)) }
    } else {
      @turn(each) is none
    }
  }
}

spec fn Timer.bound_by(self, cutoff: MonotonicTime?) -> Timer {
  if cutoff is some(time) { :bound(time) } else { self }
}

// Starts a timer that was stopped. A cutoff stays as it is.
spec fn Timer.resumed(self, now: MonotonicTime) -> Timer {
  if self is :stopped(time_left) { :thinking(now + time_left) } else { self }
}

spec fn Timer.deadline(self) -> MonotonicTime? {
  if self is :thinking(deadline) | :saving(deadline) | :bound(deadline) { deadline } else { none }
}

// Why its participant is holding up a close at this time, if it is.
spec fn Timer.cause(self, now: MonotonicTime) -> Cause? {
  match self {
    :thinking(deadline) => if deadline <= now { :timed_out } else { none }
    :saving(deadline) => if deadline <= now { :save_timed_out } else { none }
    :stopped(_) | :bound(_) => none
    :objected(reason) => :objected(reason)
  }
}

// Whether any forced request that's waiting affects a participant.
spec fn Coordinator.is_being_forced(self, participant: Participant) -> Bool {
  @tree.is_within(participant, @forced.map(request => request.target))
}

// Why a participant's close has to be canceled on its account, if it does.
spec fn Coordinator.objection(self, participant: Participant, now: MonotonicTime) -> Cause? {
  turn = try @turn(participant)
  if turn.answer is some(:object(reason)) and not @is_fully_bound(participant) {
    return :objected(reason)
  }

  cause = try turn.timer.cause(now)
  if @is_being_forced(participant) { none } else { cause }
}

// Whether an answer to this poll counts at this time.
spec fn Coordinator.is_open(self, poll: Poll, now: MonotonicTime) -> Bool {
  @turn(poll.participant) is some(turn)
    and turn.poll == poll
    and turn.answer is not some(:object(_))
    and if turn.timer.deadline() is some(deadline) { now < deadline }
}

spec fn Turn.after_answer(self, answer: Answer, now: MonotonicTime) -> Turn {
  timer: Timer = match (answer, @timer) {
    (_, :bound(cutoff)) => :bound(cutoff)
    (:object(reason), _) | (_, :objected(reason)) => :objected(reason)
    (:saving, :thinking(deadline) | :saving(deadline)) => :saving(deadline)
    (:saving, :stopped(time_left)) => :saving(now + time_left)
    (_, :thinking(deadline) | :saving(deadline)) => :stopped(deadline - now)
    (_, :stopped(time_left)) => :stopped(time_left)
  }

  Turn { ..self, timer, answer }
}

spec fn Turn.extended(self, extension: Duration) -> Turn {
  timer: Timer = match @timer {
    :thinking(deadline) => :thinking(deadline + extension)
    :saving(deadline) => :saving(deadline + extension)
    :stopped(time_left) => :stopped(time_left + extension)
    :objected(_) | :bound(_) => @timer
  }

  Turn { ..self, timer }
}

// The extra time that a notice gives its participant, if it's given in this state.
spec fn Coordinator.top_up(self, notice: Notice?) -> Duration {
  if notice is some(:reconsult(poll)) and @turn(poll.participant)?.timer is some(:stopped(left)) {
    min(max(@limits.min_reconsult_time - left, 0s), @allowance_left())
  } else {
    0s
  }
}

// Whether everyone that stays prepared has the time that it had, apart from one that's reconsulted
// and isn't bound. That one has at least what it had, and no more than that or the minimum. It has
// the minimum unless the allowance has run out.
spec fn Coordinator.tops_up_fairly(self, notice: Notice?, before: Coordinator) -> Bool {
  every each: Participant {
    if before.turn(each) is some(earlier) and @turn(each) is some(turn) {
      if notice == :reconsult(turn.poll) and before.cutoff(each) is none {
        earlier.timer is :stopped(left)
          and turn.timer is :thinking(deadline)
          and @now + left <= deadline <= @now + max(left, @limits.min_reconsult_time)
          and (deadline >= @now + @limits.min_reconsult_time or @allowance_left() == 0s)
      } else {
        turn.timer == earlier.timer
      }
    }
  }
}

// Whether each participant's turn is as it was, apart from those that the notice names.
spec fn Coordinator.times(self, notice: Notice?, before: Coordinator) -> Bool {
  every each: Participant {
    match notice {
      some(:prepare(poll)) if each == poll.participant => @turn(each) == Turn {
        poll,
        timer: Timer.thinking(@now + @limits.reply_time).bound_by(@cutoff(each)),
        reconsults: 0,
      }
      some(:reconsult(poll)) if each == poll.participant => before.turn(each) is some(earlier)
        and (earlier.answer is some(:agree | :ask(_))
          or (earlier.answer is some(:object(_))
            and earlier.poll.kind == :suspend
            and poll.kind == :quit
            and before.is_fully_bound(each)))
        and earlier.timer is :stopped(_) | :bound(_)
        and @turn(each) == Turn {
          poll,
          timer: earlier.extended(before.top_up(notice)).timer.resumed(@now),
          reconsults: earlier.reconsults + if poll.kind == earlier.poll.kind { 1 } else { 0 },
        }
      some(:close(teardown)) if teardown.has(each) => @turn(each) is none
      some(:cancel(cancellation)) if cancellation.carry_on.has(each) => @turn(each) is none
      else => @turn(each) == before.turn(each)
    }
  }
}

// Whether a cancellation names a real objector, or else one that kept changing, and no other notice
// but a dismissal passes an objector over.
spec fn Coordinator.heeds_objections(self, notice: Notice?, now: MonotonicTime) -> Bool {
  match notice {
    some(:cancel(cancellation)) => cancellation.carry_on.has(cancellation.objector)
      and @turn(cancellation.objector) is some(turn)
      and if cancellation.cause is :kept_changing {
        @is_unopposed(now)
          and @needs_repeat(cancellation.objector)
          and turn.timer is not :bound(_)
          and turn.reconsults == @limits.reconsults
      } else {
        @objection(cancellation.objector, now) == cancellation.cause
      }
    some(:dismiss(_)) => true
    else => @is_unopposed(now)
  }
}

spec fn Coordinator.is_unopposed(self, now: MonotonicTime) -> Bool {
  every each: Participant { @objection(each, now) is none }
}

// Whether a reconsultation is for a change that's within the limit, or turns a suspend into a quit.
spec fn Coordinator.may_reconsult(self, poll: Poll) -> Bool {
  @turn(poll.participant) is some(turn)
    and if poll.kind == turn.poll.kind {
      @needs_repeat(poll.participant) and turn.reconsults < @limits.reconsults
    } else {
      poll.kind == :quit
    }
}

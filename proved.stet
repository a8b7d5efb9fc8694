// The rules about one participant, proved for any series of calls. This module is only here for its
// proofs, and the package's users can't import it.
part ledger

import ./closing {
  Answer, Cause, Consent, Coordinator, Kind, Limits, Notice, Participant, Poll, Reason,
}
import ./member { CloseId }

pub type Call =
  | register(Text, Participant?)
  | request(Participant, Kind)
  | insist(Participant, Kind, MonotonicTime)
  | force(Participant, Kind)
  | answer(Poll, Answer, MonotonicTime)
  | note_choice(Poll, MonotonicTime)
  | extend(Poll, Duration, MonotonicTime)
  | note_change(Participant)
  | next(MonotonicTime)

// What one participant knows, from what it has been told and what it has said. It keeps its own
// clock, and decides for itself whether an answer was in time. It keeps no tree, so it looks up its
// cutoff.
type Witness {
  participant: Participant,
  limits: Limits,
  now: MonotonicTime = MonotonicTime.distant_past(),
  prepared: Prepared? = none,
}

// What it remembers from when it's told to prepare until it's told to close or to carry on.
type Prepared {
  poll: Poll,                 // The latest one that it was sent.
  deadline: MonotonicTime,    // This is put off for as long as it waits for others or the user.
  answer: Answer? = none,     // Its latest answer that was in time, since that poll or a choice.
  has_changed: Bool = false,  // Whether it has changed since that poll.
  reconsults: Int = 0,        // How often it has been asked the same thing again.
  cutoff: MonotonicTime?,     // If it's bound, this takes the place of its deadline.
}

// Makes the calls, and returns whether the rules held for one participant, which may be any.
pub fn rules_hold(limits: Limits, calls: [Call], participant: Participant) -> Bool {
  claim result

  var coordinator = Coordinator.new(limits)
  var witness = Witness { participant, limits }
  for call in calls {
    // After each call, the coordinator's view of the participant is one that the witness bears out.
    invariant witness.participant == participant and witness.confirms(coordinator)

    if not make_call(edit coordinator, edit witness, call) { return false }
  }

  true
}

fn make_call(edit coordinator: Coordinator, edit witness: Witness, call: Call) -> Bool {
  proved require witness.confirms(coordinator)

  claim result and witness.participant == old witness.participant
  claim witness.confirms(coordinator)

  match call {
    :register(name, parent) => _ = coordinator.register(name, parent) catch _ { return true }
    :request(target, kind) => _ = coordinator.request(target, kind) catch _ { return true }
    :insist(target, kind, cutoff) => {
      _ = coordinator.insist(target, kind, cutoff) catch _ { return true }
      witness.bind(coordinator.cutoff(witness.participant))
    }
    :force(target, kind) => _ = coordinator.force(target, kind) catch _ { return true }
    :extend(poll, wanted, now) => {
      witness.read_clock(now)
      return witness.extend(poll, coordinator.extend(poll, wanted, now))
    }
    :answer(poll, answer, now) => {
      witness.read_clock(now)
      return witness.answer(poll, answer, coordinator.answer(poll, answer, now))
    }
    :note_choice(poll, now) => {
      witness.read_clock(now)
      return witness.note_choice(poll, coordinator.note_choice(poll, now))
    }
    :note_change(participant) => {
      witness.note_change(participant)
      coordinator.note_change(participant) catch _ {}
    }
    :next(now) => return take_notice(edit coordinator, edit witness, now)
  }

  true
}

fn take_notice(edit coordinator: Coordinator, edit witness: Witness, now: MonotonicTime) -> Bool {
  proved require witness.confirms(coordinator)

  claim result and witness.participant == old witness.participant
  claim witness.confirms(coordinator)

  participant = witness.participant
  witness.read_clock(now)
  available = coordinator.allowance_left()
  notice = coordinator.next(now)
  prove witness.confirms_turn((old coordinator).turn(participant))
  prove if not witness.is_bound() and witness.objection() is some(cause) {
    notice is some(:cancel(_) | :dismiss(_))
      or (cause is not :objected(_) and notice is some(:close(teardown)) and teardown.is_forced)
  }

  prove if notice is some(:close(teardown)) {
    every step in teardown.steps {
      if step.participant == participant {
        (old coordinator).reason(step) == witness.reason(step.kind)
      }
    }
  }

  prove if notice is some(:close(teardown)) {
    every step in teardown.steps {
      if step.participant == participant {
        teardown.holdouts.first_where(holdout => holdout.participant == participant)?.reason
          == (old coordinator).reason(step)
      }
    }
  }

  prove if notice is some(:reconsult(poll)) and poll.participant == participant {
    witness.prepared is some(earlier)
      and if poll.kind == earlier.poll.kind {
        earlier.has_changed and not witness.keeps_changing()
      } else {
        poll.kind == :quit
      }
  }

  prove if notice is some(:cancel(cancellation)) and cancellation.objector == participant {
    witness.deserves(cancellation.cause)
  }

  prove if notice is some(:close(teardown)) and not teardown.is_forced {
    every step in teardown.steps {
      if step.participant == participant { witness.has_agreed_to(step.kind) }
    }
  }

  is_right = witness.hear(notice, coordinator.cutoff(participant))
  prove is_right
  if notice is some(:reconsult(poll)) and poll.participant == participant {
    return is_right and witness.top_up(available, available - coordinator.allowance_left())
  }

  is_right
}

// This and the next four return false if the coordinator has broken a rule.
fn Witness.answer(edit self, poll: Poll, answer: Answer, counted: Bool) -> Bool {
  if poll.participant != @participant { return true }

  // An answer that's in time always counts, even one that takes back an agreement. No other does.
  if not @may_answer(poll) { return not counted }
  if edit @prepared is some(prepared) { prepared.answer = answer }
  counted
}

// After a choice, it owes an answer as though it had never given one.
fn Witness.note_choice(edit self, poll: Poll, counted: Bool) -> Bool {
  if poll.participant != @participant or not counted { return true }
  if not @may_answer(poll) { return false }
  if edit @prepared is some(prepared) { prepared.answer = none }
  true
}

fn Witness.extend(edit self, poll: Poll, granted: Duration) -> Bool {
  if poll.participant != @participant { return true }
  if not @may_answer(poll) or @is_bound() { return granted == 0s }
  if edit @prepared is some(prepared) { prepared.deadline += granted }
  true
}

// When it's reconsulted, it gets what it lacks of the minimum, or else all that's available. That's
// just what the allowance is charged.
fn Witness.top_up(edit self, available: Duration, charged: Duration) -> Bool {
  if @is_bound() { return charged == 0s }
  edit prepared = @prepared else return false
  wanted = max(prepared.deadline, @now + @limits.min_reconsult_time)
  expected = min(wanted, prepared.deadline + available)
  prepared.deadline += charged
  prepared.deadline == expected
}

fn Witness.hear(edit self, notice: Notice?, cutoff: MonotonicTime?) -> Bool {
  // Once it has objected or run out of time, nothing goes ahead until its close is canceled.
  // Only a forced teardown may pass over a missed deadline. `next` claims just when, and which
  // objections count from one that's bound.
  if not @is_bound()
      and @objection() is some(cause)
      and notice is not some(:cancel(_) | :dismiss(_)) {
    is_forced = notice is some(:close(teardown)) and teardown.is_forced
    if cause is :objected(_) or not is_forced { return false }
  }

  match notice {
    some(:prepare(poll)) => if poll.participant == @participant {
      // It isn't told to prepare again until it has been told to close or to carry on.
      if @prepared is not none { return false }
      @prepared = Prepared { poll, deadline: @now + @limits.reply_time, cutoff }
    }
    some(:reconsult(poll)) => if poll.participant == @participant {
      // It's only asked again for a reason, and only so often.
      earlier = @prepared else return false
      is_repeat = poll.kind == earlier.poll.kind
      if is_repeat and (not earlier.has_changed or @keeps_changing()) { return false }
      if not is_repeat and poll.kind != :quit { return false }
      reconsults = earlier.reconsults + if is_repeat { 1 } else { 0 }
      @prepared = Prepared { poll, deadline: earlier.deadline, reconsults, cutoff: earlier.cutoff }
    }
    some(:close(teardown)) => if teardown.steps.first_where(
      step => step.participant == @participant
    ) is some(step) {
      // It's only closed in the way that it has agreed to since its last change.
      if not teardown.is_forced and not @has_agreed_to(step.kind) { return false }

      // It's named as a holdout just if it hasn't agreed, and for what it last said.
      if teardown.holdouts.first_where(holdout => holdout.participant == @participant)?.reason
          != @reason(step.kind) {
        return false
      }

      @prepared = none
    }
    some(:cancel(cancellation)) => {
      // It's only blamed for what it did.
      if cancellation.objector == @participant and not @deserves(cancellation.cause) {
        return false
      }

      // It isn't told to carry on unless it's still waiting to hear.
      if cancellation.carry_on.has(@participant) and @prepared.take() is none { return false }
    }
    some(:show(_, _)) | some(:dismiss(_)) | none => {}
  }

  true
}

fn Witness.bind(edit self, cutoff: MonotonicTime?) {
  if cutoff is not none and edit @prepared is some(prepared) { prepared.cutoff = cutoff }
}

fn Witness.is_bound(self) -> Bool { @prepared is some(prepared) and prepared.cutoff is not none }

fn Witness.note_change(edit self, participant: Participant) {
  if participant == @participant and edit @prepared is some(prepared) {
    prepared.has_changed = true
  }
}

fn Witness.read_clock(edit self, now: MonotonicTime) {
  if now <= @now { return }
  if edit @prepared is some(prepared) and not prepared.is_working() {
    prepared.deadline += now - @now
  }

  @now = now
}

fn Witness.has_agreed_to(self, kind: Kind) -> Bool {
  prepared = @prepared else return false
  prepared.answer is some(:agree) and not prepared.has_changed and prepared.poll.kind == kind
}

fn Witness.reason(self, kind: Kind) -> Reason? {
  match @prepared?.answer {
    some(:agree) => if @has_agreed_to(kind) or @has_agreed_to(:quit) { none } else { :outdated }
    some(:object(words)) => :objected(words)
    some(:saving) => :saving
    some(:ask(_)) => :asking
    none => :silent
  }
}

fn Witness.may_answer(self, poll: Poll) -> Bool {
  prepared = @prepared else return false
  if prepared.cutoff is some(cutoff) and cutoff <= @now { return false }
  prepared.poll == poll and @objection() is none
}

fn Witness.objection(self) -> Cause? {
  prepared = try @prepared
  match prepared.answer {
    some(:object(reason)) => :objected(reason)
    _ if @is_bound() => none
    some(:saving) if prepared.deadline <= @now => :save_timed_out
    none if prepared.deadline <= @now => :timed_out
    else => none
  }
}

fn Witness.keeps_changing(self) -> Bool {
  @prepared is some(prepared) and prepared.has_changed and prepared.reconsults >= @limits.reconsults
}

fn Witness.deserves(self, cause: Cause) -> Bool {
  if @objection() is some(objection) {
    cause == objection
  } else {
    cause is :kept_changing and @keeps_changing() and not @is_bound()
  }
}

fn Prepared.is_working(self) -> Bool { @answer is none | some(:saving) }

// Whether the coordinator has the same times as the witness, and credits it with no more than it
// has said.
spec fn Witness.confirms(self, coordinator: Coordinator) -> Bool {
  @now == coordinator.latest_time()
    and @limits == coordinator.limits
    and @confirms_consent(coordinator.consent(@participant))
    and @confirms_turn(coordinator.turn(@participant))
}

spec fn Witness.confirms_consent(self, consent: Consent) -> Bool {
  prepared = @prepared else return consent is :unprepared
  match consent {
    :unprepared => false
    :outdated => true
    :awaited(poll) => prepared.poll == poll and not prepared.has_changed
    :given(poll) => prepared.poll == poll and @has_agreed_to(poll.kind)
  }
}

spec fn Witness.confirms_turn(self, turn: closing.Turn?) -> Bool {
  prepared = @prepared else return turn is none
  turn is some(known)
    and known.poll == prepared.poll
    and known.reconsults == prepared.reconsults
    and known.answer == prepared.answer
    and known.has_changed == prepared.has_changed
    and (known.timer is :bound(_)) == @is_bound()
    and match known.timer {
      :bound(cutoff) => prepared.cutoff == cutoff
      :thinking(deadline) => prepared.answer is none and prepared.deadline == deadline
      :saving(deadline) => prepared.answer is some(:saving) and prepared.deadline == deadline
      :stopped(time_left) =>
        prepared.answer is some(:agree | :ask(_)) and prepared.deadline == @now + time_left
      :objected(reason) => prepared.answer == :object(reason)
    }
}

// The two main rules, proved for any series of calls. This file is only here for its proofs, and
// the package's users can't import it.
import ./closing { Answer, Consent, Coordinator, Kind, Limits, Notice, Participant, Poll }

pub type Call =
  | register(Text, Participant?)
  | request(Participant, Kind)
  | force(Participant, Kind)
  | answer(Poll, Answer, MonotonicTime)
  | extend(Poll, Duration, MonotonicTime)
  | note_change(Participant)
  | next(MonotonicTime)

// What one participant knows, from what it has been told and what it has said.
type Witness {
  participant: Participant,
  is_prepared: Bool = false,
  poll: Poll? = none,        // The latest one that it was sent, unless it has changed since.
  has_agreed: Bool = false,  // Whether it has answered that poll by agreeing.
}

// Makes the calls, and returns whether the rules held for one participant, which may be any.
pub fn rules_hold(limits: Limits, calls: [Call], participant: Participant) -> Bool {
  claim result

  var coordinator = Coordinator.new(limits), witness = Witness { participant }
  for call in calls {
    invariant witness.participant == participant

    // The coordinator never credits the participant with more than it has said.
    invariant witness.confirms(coordinator.consent(participant))

    if not make_call(edit coordinator, edit witness, call) { return false }
  }

  true
}

fn make_call(edit coordinator: Coordinator, edit witness: Witness, call: Call) -> Bool {
  proved require witness.confirms(coordinator.consent(witness.participant))

  claim result and witness.participant == old witness.participant
  claim witness.confirms(coordinator.consent(witness.participant))

  match call {
    :register(name, parent) => _ = coordinator.register(name, parent) catch _ { return true }
    :request(target, kind) => _ = coordinator.request(target, kind) catch _ { return true }
    :force(target, kind) => _ = coordinator.force(target, kind) catch _ { return true }
    :extend(poll, wanted, now) => _ = coordinator.extend(poll, wanted, now)
    :answer(poll, answer, now) => {
      counted = coordinator.answer(poll, answer, now)
      if counted and poll.participant == witness.participant and witness.poll == poll {
        witness.has_agreed = answer is :agree
      }
    }
    :note_change(participant) => {
      if participant == witness.participant { witness.forget_poll() }
      coordinator.note_change(participant) catch _ {}
    }
    :next(now) => if coordinator.next(now) is some(notice) { return witness.hear(notice) }
  }

  true
}

// Returns false if the notice breaks a rule.
fn Witness.hear(edit self, notice: Notice) -> Bool {
  match notice {
    :prepare(poll) | :reconsult(poll) => if poll.participant == @participant {
      // It isn't told to prepare again until it has been told to close or to carry on.
      if @is_prepared != (notice is :reconsult(_)) { return false }
      self = Witness { participant: @participant, is_prepared: true, poll }
    }
    :close(teardown) => if teardown.steps.first_where(step => step.participant == @participant)
        is some(step) {
      // It's only closed in the way that it has agreed to since its last change.
      if not teardown.is_forced and not (@has_agreed and @poll?.kind == step.kind) { return false }
      self = Witness { participant: @participant }
    }
    :cancel(cancellation) => if cancellation.carry_on.has(@participant) {
      // It isn't told to carry on unless it's still waiting to hear.
      if not @is_prepared { return false }
      self = Witness { participant: @participant }
    }
    :show(_, _) | :dismiss(_) => {}
  }

  true
}

fn Witness.forget_poll(edit self) {
  @poll = none
  @has_agreed = false
}

spec fn Witness.confirms(self, consent: Consent) -> Bool {
  match consent {
    :unprepared => not @is_prepared
    :outdated => @is_prepared
    :awaited(poll) => @is_prepared and @poll == poll
    :given(poll) => @is_prepared and @poll == poll and @has_agreed
  }
}

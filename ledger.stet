// The rule about the allowance, proved for any series of calls. It adds up what `extend` returned,
// and what each reconsultation was charged, which the Witness shows to be its top-up. So it doesn't
// rely on the coordinator's own idea of what's left.
part of proved

pub data Grant { participant: Participant, time: Duration }

// Makes the calls, and returns the extensions and top-ups of those who haven't been told to close
// or carry on.
pub fn extra_time_held(limits: Limits, calls: [Call]) -> List<Grant> {
  claim result.sum(grant => grant.time.micros()) <= limits.allowance.micros()

  var coordinator = Coordinator.new(limits), grants = List<Grant>()
  for call in calls {
    // The coordinator may charge a close more than its members still hold, but never less.
    invariant coordinator.limits == limits and are_paid_for(grants, coordinator)

    record_call(edit coordinator, edit grants, call)
  }

  proof stay_within_allowance(grants, coordinator)
  grants
}

fn record_call(edit coordinator: Coordinator, edit grants: List<Grant>, call: Call) {
  proved require are_paid_for(grants, coordinator)

  claim are_paid_for(grants, coordinator) and coordinator.limits == old coordinator.limits

  match call {
    :register(name, parent) => _ = coordinator.register(name, parent) catch _ { return }
    :request(target, kind) => {
      request = coordinator.request(target, kind) catch _ { return }
      proof survive_merge(grants, old coordinator, coordinator, CloseId(request.number))
    }
    :insist(target, kind, cutoff) => {
      request = coordinator.insist(target, kind, cutoff) catch _ { return }
      proof survive_merge(grants, old coordinator, coordinator, CloseId(request.number))
    }
    :force(target, kind) => _ = coordinator.force(target, kind) catch _ { return }
    :answer(poll, answer, now) => coordinator.answer(poll, answer, now)
    :note_choice(poll, now) => coordinator.note_choice(poll, now)
    :note_change(participant) => coordinator.note_change(participant) catch _ {}
    :extend(poll, wanted, now) => {
      time = coordinator.extend(poll, wanted, now)
      if time != 0s { grants.push(Grant { participant: poll.participant, time }) }
    }
    :next(now) => {
      available = coordinator.allowance_left()
      notice = coordinator.next(now) else return
      if notice is :reconsult(poll) {
        time = available - coordinator.allowance_left()
        if time != 0s { grants.push(Grant { participant: poll.participant, time }) }
      } else {
        grants.retain(grant => not releases(notice, grant.participant))
      }
    }
  }
}

fn releases(notice: Notice, participant: Participant) -> Bool {
  match notice {
    :close(teardown) => teardown.steps.any(step => step.participant == participant)
    :cancel(cancellation) => cancellation.carry_on.has(participant)
    :prepare(_) | :reconsult(_) | :show(_, _) | :dismiss(_) => false
  }
}

// Whether each close's share covers what its members hold.
spec fn are_paid_for(grants: [Grant], coordinator: Coordinator) -> Bool {
  (every grant in grants {
    grant.time > 0s and coordinator.turn(grant.participant) is not none
  })
    and every close: CloseId {
      held_in(grants, coordinator, close) <= coordinator.share(close)
    }
}

spec fn held_in(grants: [Grant], coordinator: Coordinator, close: CloseId) -> Int {
  grants.sum(grant => if coordinator.close_of(grant.participant) == close {
    grant.time.micros()
  } else {
    0
  })
}

spec fn held_among(grants: [Grant], coordinator: Coordinator, closes: [CloseId]) -> Int {
  grants.sum(grant => {
    if coordinator.close_of(grant.participant) is some(close) and closes.has(close) {
      grant.time.micros()
    } else {
      0
    }
  })
}

proof fn add_up_by_close(grants: [Grant], coordinator: Coordinator, closes: [CloseId]) {
  require are_paid_for(grants, coordinator)

  claim held_among(grants, coordinator, closes) <= closes.sum(close => coordinator.share(close))

  if closes.last() is some(last) {
    rest = closes[..closes.size - 1]
    add_up_by_close(grants, coordinator, rest)
  }
}

proof fn survive_merge(grants: [Grant], before: Coordinator, after: Coordinator, merged: CloseId) {
  require are_paid_for(grants, before)
  require any closes: List<CloseId> { after.has_merged(before, closes, merged) }

  claim every close: CloseId { held_in(grants, after, close) <= after.share(close) }

  prove every closes: List<CloseId> {
    if after.has_merged(before, closes, merged) {
      every close: CloseId { held_in(grants, after, close) <= after.share(close) }
    }
  } by {
    add_up_by_close(grants, before, closes)
    prove held_in(grants, after, merged) == held_among(grants, before, closes)
    prove every close: CloseId {
      if close != merged {
        held_in(grants, after, close)
          == if closes.has(close) { 0 } else { held_in(grants, before, close) }
      }
    }
  }
}

proof fn stay_within_allowance(grants: [Grant], coordinator: Coordinator) {
  require are_paid_for(grants, coordinator)

  claim grants.sum(grant => grant.time.micros()) <= coordinator.limits.allowance.micros()

  closes = coordinator.charged_closes()
  add_up_by_close(grants, coordinator, closes)
  prove every grant in grants {
    coordinator.close_of(grant.participant) is some(close)
      and held_in(grants, coordinator, close) > 0
  }
}

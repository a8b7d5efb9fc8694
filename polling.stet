// Who is polled next, and telling it to prepare or reconsulting it.
part of closing

// Of the bound members that have yet to be told to prepare, returns the one whose cutoff is first.
fn Coordinator.next_bound_to_prepare(self) -> Participant? {
  claim if result is some(found) {
    @is_unasked(found) and @is_first_to_ask(found)
  } else {
    @has_asked_all()
  }

  @roster.find_least(member => if member.stage is :unpolled {
    member.binding?.cutoff
  } else {
    none
  })
}

// Of the bound members that have to be polled again, returns the one whose latest poll is oldest.
// A last reconsultation waits for the rest of its close, whose saves may change it again.
fn Coordinator.next_bound_to_reconsult(self) -> Participant? {
  claim if result is some(found) {
    @is_owed_poll_now(found) and @keeps_last_reconsult(found)
  } else {
    every each: Participant { not @is_owed_poll_now(each) }
  }

  limit = @limits.reconsults

  // Finding the closes that wait for someone is slow, and most calls can do without.
  has_last = @roster.find((_, member) => member.needs_last_repeat(limit)) is not none
  waiting = if has_last {
    @roster.closes_where((_, member) => member.is_awaited())
  } else {
    Set<CloseId>()
  }

  prove every each: Participant {
    if @is_owed_poll_now(each) and @roster.get(each) is some(member) {
      not (member.needs_last_repeat(limit) and waiting.has(member.close))
    }
  }

  @roster.find_least(member => {
    if not member.is_owed_reconsult(limit) { return none }
    if member.needs_last_repeat(limit) and waiting.has(member.close) { return none }
    member.poll?.number
  })
}

// Of the members that aren't bound, returns the first that has yet to be told to prepare, or that a
// round has yet to reconsult.
fn Coordinator.next_unbound_to_poll(self) -> Participant? {
  claim if result is some(found) {
    @may_poll(found) and @cutoff(found) is none
  } else {
    @has_no_unbound_to_poll()
  }

  @roster.find((_, member) => member.needs_unbound_poll())
}

// Tells a member to prepare, or reconsults it. One that's reconsulted may be topped up.
fn Coordinator.poll(edit self, participant: Participant) -> Notice {
  proved require @may_poll(participant)

  claim @has_polled(participant, result, old self)

  // One that's bound to quit is asked to quit, so a poll after its objection isn't a repeat.
  proof @binding_fits(participant)
  number = @new_number()
  edit member = @roster.at(participant)
  poll = Poll.new(number, participant, member.kind)
  notice: Notice = if member.is_prepared() { :reconsult(poll) } else { :prepare(poll) }
  if member.is_prepared() and not member.is_bound() {
    // A top-up is extra time, so it comes out of the allowance as an extension does.
    member.extend(@allowance.grant(member.close, @limits.min_reconsult_time - member.time_left))
  }

  member.begin_poll(poll, @now)
  notice
}

// Makes each member of a close due for another poll if its answer is out of date, and reconsults
// the first of them.
fn Coordinator.begin_round(edit self, first: Participant) -> Notice {
  proved require @may_begin_round(first)

  claim @has_polled(first, result, old self) and result is :reconsult(_)

  @roster.reopen(@roster.at(first).close)
  @poll(first)
}

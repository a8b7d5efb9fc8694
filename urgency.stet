// What an insisted request needs first. The caller may save as it handles a poll, so any notice
// that goes ahead of these can use up the time until a cutoff.
part of closing

type Urgent = tear_down(CloseId) | show(Participant) | poll(Participant)

// Returns what comes before any other notice, once nothing is to be dismissed, canceled or forced.
fn Coordinator.urgent(self) -> Urgent? {
  claim match result {
    some(:tear_down(close)) => not @roster.is_unready(close)
    some(:show(asker)) =>
      @shown is none and @roster.get(asker) is some(member) and member.has_question()
    some(:poll(participant)) => @may_poll(participant)
    none => every each: Participant { not @is_owed_poll_now(each) }
  }

  claim if result is not some(:tear_down(_)) { @has_no_agreed_shutdown() }
  claim if result is none | some(:poll(_)) { @hides_no_question() }
  claim if result is some(:show(asker)) { @cutoff(asker) is not none }
  claim if result is some(:poll(participant)) {
    @keeps_last_reconsult(participant)
      and (@has_asked_all() or (@is_unasked(participant) and @is_first_to_ask(participant)))
  }

  claim if result is none { @has_asked_all() }

  // This saves a few passes over the members, where nobody insists.
  if not @requests.any(request => request.is_insisted()) {
    prove every each: Participant { @roster.binding(each) is none } by { @has_binder(each) }
    return none
  }

  if @roster.ready_bound_close() is some(close) { return :tear_down(close) }
  prove every request in @requests {
    if request.is_insisted() { @is_unready(request.target) }
  } by {
    @is_bound_by(request, request.target)
  }

  prove @has_no_agreed_shutdown()
  if @shown is none
      and @roster.find((_, member) => member.is_bound() and member.has_question()) is some(asker) {
    return :show(asker)
  }

  :poll(try (@next_to_prepare() else @next_to_reconsult()))
}

// Of the bound members that have yet to be told to prepare, returns the one whose cutoff is first.
fn Coordinator.next_to_prepare(self) -> Participant? {
  claim if result is some(found) {
    @is_unasked(found) and @is_first_to_ask(found)
  } else {
    @has_asked_all()
  }

  @roster.find_least(member => if member.stage is :unpolled {
    member.binding?.cutoff
  } else {
    none
  })
}

// Of the bound members that have to be polled again, returns the one whose latest poll is oldest.
// A last reconsultation waits for the rest of its close, whose saves may change it again.
fn Coordinator.next_to_reconsult(self) -> Participant? {
  claim if result is some(found) {
    @is_owed_poll_now(found) and @keeps_last_reconsult(found)
  } else {
    every each: Participant { not @is_owed_poll_now(each) }
  }

  limit = @limits.reconsults

  // Finding the closes that wait for someone is slow, and most calls can do without.
  has_last = @roster.find((_, member) => member.needs_last_repeat(limit)) is not none
  waiting = if has_last {
    @roster.closes_where((_, member) => member.is_awaited())
  } else {
    Set<CloseId>()
  }

  prove every each: Participant {
    if @is_owed_poll_now(each) and @roster.get(each) is some(member) {
      not (member.needs_last_repeat(limit) and waiting.has(member.close))
    }
  }

  @roster.find_least(member => {
    if not member.is_owed_reconsult(limit) { return none }
    if member.needs_last_repeat(limit) and waiting.has(member.close) { return none }
    member.poll?.number
  })
}

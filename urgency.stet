// What an insisted request needs first. The caller may save as it handles a poll, so any notice
// that goes ahead of these can use up the time until a cutoff.
part of closing

type Urgent = tear_down(CloseId) | show(Participant) | poll(Participant)

// Returns what comes before any other notice, once nothing is to be dismissed, canceled or forced.
fn Coordinator.urgent(self) -> Urgent? {
  // This saves a few passes over the members, where nobody insists.
  if not @requests.any(request => request.is_insisted()) { return none }

  if @roster.ready_bound_close() is some(close) { return :tear_down(close) }
  if @shown is none
      and @roster.find((_, member) => member.is_bound() and member.has_question()) is some(asker) {
    return :show(asker)
  }

  :poll(try (@next_to_prepare() else @next_to_reconsult()))
}

// Of the bound members that have yet to be told to prepare, returns the one whose cutoff is first.
fn Coordinator.next_to_prepare(self) -> Participant? {
  @roster.find_least(member => if member.stage is :unpolled {
    member.binding?.cutoff
  } else {
    none
  })
}

// Of the bound members that have to be polled again, returns the one whose latest poll is oldest.
fn Coordinator.next_to_reconsult(self) -> Participant? {
  @roster.find_least(member => {
    if member.is_owed_reconsult(@limits.reconsults) { member.poll?.number } else { none }
  })
}

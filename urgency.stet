// What an insisted request needs first. The caller may save as it handles a poll, so any notice
// that goes ahead of these can use up the time until a cutoff.
part of closing

// Returns the bound member that's to be polled next. Each is told to prepare before any is asked
// again, and then they take turns.
fn Coordinator.urgent_poll(self) -> Participant? {
  // This saves a few passes over the members, where nobody insists.
  if not @requests.any(request => request.is_insisted()) { return none }

  @roster.find_least(member => if member.stage is :unpolled {
    member.binding?.cutoff
  } else {
    none
  })
    else @roster.find_least(member => {
      if member.is_owed_reconsult(@limits.reconsults) { member.poll?.number } else { none }
    })
}

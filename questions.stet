// Putting questions on the screen, one at a time, and taking them down.
part of closing

// Returns the participant whose question is on the screen.
fn Coordinator.asker(self) -> Participant? { @shown?.participant }

fn Coordinator.show(edit self, asker: Participant) -> Notice {
  proved require @shown is none and @roster.get(asker) is some(member) and member.has_question()

  claim (old self).permits(result) and @reflects(result, old self)
  claim @has_same_turns(old self) and @needs_no_new_repeats(old self)
  claim @marks_done(result, old self)
  claim result is :show(poll, _) and poll.participant == asker and @shown == poll
  claim @awaits_user(asker)

  edit member = @roster.at(asker)
  poll = member.poll else panic("a question is an answer to a poll")
  @shown = poll
  :show(poll, member.show_question())
}

fn Coordinator.dismiss(edit self) -> Notice {
  claim result is :dismiss(_) and @has_same_consents(old self) and @has_same_turns(old self)
  claim @marks_done(result, old self)
  claim result is :dismiss(poll) and old @shown == poll and @shown is none

  poll = @shown.take() else panic("only a question that's shown is dismissed")
  if edit @roster.get(poll.participant) is some(member) { member.hide_question() }
  :dismiss(poll)
}

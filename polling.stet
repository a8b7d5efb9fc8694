// Telling a participant to prepare, and reconsulting it.
part of closing

// Polls the first member that's due, if any is.
fn Coordinator.poll_next(edit self) -> Notice? {
  claim (old self).permits(result) and @reflects(result, old self)
  claim @now == old @now and @times(result, old self) and @charges(result, old self)
  claim @allowance_left() == (old self).allowance_left() - (old self).top_up(result)
  claim @keeps_question(old self) and @needs_no_new_repeats(old self)
  claim @marks_done(result, old self)
  claim @tops_up_fairly(result, old self)
  claim result is none | some(:prepare(_) | :reconsult(_))
  claim if result is some(:reconsult(poll)) { (old self).cutoff(poll.participant) is none }
  claim if result is none { identical(self, old self) and @has_none_due() }

  @poll(try @roster.find((_, member) => member.is_due()))
}

// Tells a member to prepare, or reconsults it. One that's reconsulted may be topped up.
fn Coordinator.poll(edit self, participant: Participant) -> Notice {
  proved require @may_poll(participant)

  claim (old self).permits(result) and @reflects(result, old self)
  claim @now == old @now and @times(result, old self) and @charges(result, old self)
  claim @allowance_left() == (old self).allowance_left() - (old self).top_up(result)
  claim @keeps_question(old self) and @needs_no_new_repeats(old self)
  claim @marks_done(result, old self)
  claim @tops_up_fairly(result, old self)
  claim result is :prepare(poll) | :reconsult(poll)
    and poll.participant == participant
    and old @next_number < poll.number <= @next_number

  // One that's bound to quit is asked to quit, so a poll after its objection isn't a repeat.
  proof @binding_fits(participant)
  number = @new_number()
  edit member = @roster.at(participant)
  poll = Poll.new(number, participant, member.kind)
  notice: Notice = if member.is_prepared() { :reconsult(poll) } else { :prepare(poll) }
  if member.is_prepared() and not member.is_bound() {
    // A top-up is extra time, so it comes out of the allowance as an extension does.
    member.extend(@allowance.grant(member.close, @limits.min_reconsult_time - member.time_left))
  }

  member.begin_poll(poll, @now)
  notice
}

// Tears down a close whose members have all answered, or reconsults those who have changed. If one
// of them has changed too often, it cancels the close instead.
fn Coordinator.conclude(edit self, close: CloseId) -> Notice? {
  proved require @forced.is_empty()
  proved require every each: Participant {
    if @roster.get(each) is some(member) and member.close == close {
      member.has_answered() and not member.is_reopened
    }
  }

  // Otherwise an insisted request would have been carried out.
  proved require every each: Participant {
    if @close_of(each) == close and @is_unready(each) { @cutoff(each) is none }
  }

  claim result is some(:prepare(_) | :reconsult(_) | :close(_) | :cancel(_))
  claim if result is some(:reconsult(poll)) { (old self).cutoff(poll.participant) is none }
  claim @next_number >= old @next_number and @limits == old @limits and @forced.is_empty()
  claim if result is some(:prepare(poll) | :reconsult(poll)) {
    old @next_number < poll.number <= @next_number
  }

  claim (old self).permits(result) and @reflects(result, old self)
  claim @now == old @now and @times(result, old self) and @charges(result, old self)
  claim result is some(:close(_) | :cancel(_))
    or @allowance_left() == (old self).allowance_left() - (old self).top_up(result)
  claim @tops_up_fairly(result, old self)
  claim @keeps_question(old self) and @needs_no_new_repeats(old self)
  claim @marks_done(result, old self)
  claim (old self).is_orderly(result) and @unregisters(result, old self)
  claim if result is some(:close(teardown)) {
    not teardown.is_forced
      and (old self).is_asked_for(teardown)
      and (old self).names_holdouts(teardown)
  }

  claim if (old self).is_unopposed(@now) { (old self).heeds_objections(result, @now) }
  claim (old self).may_settle(result) and @settles(result, old self)
  claim if result is some(:close(_) | :cancel(_)) { @has_only_open_shares() }
  claim if @shown is some(poll) and (old self).awaits_user(poll.participant) {
    (old self).respects_question(result, @now)
  }

  if @roster.find((_, member) => member.close == close and not member.is_ready()) is none {
    return :close(@tear_down(close))
  }

  if @restless(other => other == close) is some(objector) {
    return :cancel(@cancel(objector, :kept_changing))
  }

  @roster.reopen(close)
  @poll_next()
}

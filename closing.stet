// Coordinates quitting or suspending across nested participants, which may object before anything
// is torn down.
//
// A Coordinator draws a random identity when it's made, and does no other input or output. Tell it
// what has happened, and then call `next` and act on each notice, until there are none.

pub module

// These parts decide on each notice, and make it.
part canceling, forcing, insisting, order, polling, questions, teardown

// These have the terms that the claims use.
part chances, cutoffs, requests, rules, scope, spending, timing

must only panic explicitly

import ./allowance { Allowance }
import ./binding { Binding, combined }
import ./member { CloseId, Member }
import ./messages
import ./roster { Roster }
import ./tree { Tree, newest_first, oldest_first }

pub type Participant = tree.Participant
pub type Gone = tree.Gone
pub type Kind = messages.Kind
pub type Request = messages.Request
pub type Poll = messages.Poll
pub type Answer = messages.Answer
pub type Question = messages.Question
pub type Notice = messages.Notice
pub type Teardown = messages.Teardown
pub type Step = messages.Step
pub type Holdout = messages.Holdout
pub type Reason = messages.Reason
pub type Cancellation = messages.Cancellation
pub type Cause = messages.Cause

pub data Limits {
  // How long each participant may take, over all of its polls in one close.
  reply_time: Duration = 5s,

  // The most that extensions and top-ups may add up to, over all the closes that are in progress.
  allowance: Duration = 30s,

  // How often a participant may be reconsulted over a change, in one close. Time alone can't stop
  // one that changes whenever it's polled, since its answers may take none.
  reconsults: Int = 100,

  // One that's reconsulted with less time left than this is topped up to it, as far as the
  // allowance goes, unless it's bound.
  min_reconsult_time: Duration = 1s,
} where reply_time > 0s and allowance >= 0s and reconsults >= 0 and min_reconsult_time >= 0s

pub type Coordinator {
  pub readonly limits: Limits,
  tree: Tree,
  roster: Roster = Roster.new(),

  // The requests that haven't ended, oldest first. Each belongs to its target's close.
  requests: List<Request> = [],

  // The forced requests that `next` hasn't carried out yet, oldest first.
  forced: List<Request> = [],
  allowance: Allowance,

  // The poll whose question has been shown, and not dismissed.
  shown: Poll? = none,
  next_number: Int = 0,

  // The latest time that the caller has given. An earlier one is taken to mean this.
  now: MonotonicTime = MonotonicTime.distant_past(),
}
  claim every each: Participant {
    if @roster.has(each) { @tree.has(each) }
  }
  claim every request in @forced { @tree.has(request.target) and not request.is_insisted() }

  // No two requests are equal, and only the caller makes one.
  claim every request in @requests { request.number <= @next_number }
  claim every request in @forced { request.number <= @next_number }
  claim @requests.all_distinct(request => request.number)
  claim @forced.all_distinct(request => request.number)
  claim every ordinary in @requests {
    every forced in @forced { ordinary.number != forced.number }
  }
  claim every pub method except [request, insist, next] { @requests == old @requests }
  claim every pub method except [force, next] { @forced == old @forced }

  // A close affects the target of each of its requests, and each child of anyone that it affects.
  claim every request in @requests {
    @roster.get(request.target) is some(member)
      and member.kind.covers(request.kind)
      and not member.is_done()
  }

  claim every child: Participant {
    if @tree.parent(child) is some(parent) and @roster.get(parent) is some(outer) {
      @roster.get(child) is some(inner)
        and inner.close == outer.close
        and inner.kind.covers(outer.kind)
    }
  }

  // It affects nobody else, and only quits those that a request asks it to.
  claim every each: Participant {
    if @roster.get(each) is some(member) {
      asks_for(@requests, each, member.kind)
        or (@tree.parent(each) is some(parent) and @roster.get(parent)?.kind == member.kind)
    }
  }

  // Just those that an insisted request affects are bound.
  claim every each: Participant { is_bound_right(@roster, @tree, @requests, each) }

  claim every pub method except [register, next] { identical(@tree, old @tree) }

  // It keeps its identity, and the Tree only has participants that carry it. So another
  // coordinator's are never registered here, or members of a close.
  claim every pub method { @tree.id == old @tree.id }

  // A member's poll is its own, and it only waits for the user while its question is on the screen.
  claim every each: Participant {
    if @roster.get(each) is some(member) and member.poll is some(poll) {
      poll.participant == each and if member.stage is :showing(_) { @shown == poll }
    }
  }

  // Only these five methods change where a participant stands, and each of them claims how.
  claim every pub method except [request, insist, answer, note_change, next] {
    @has_same_consents(old self)
  }

  // Nobody is taken to have changed unless the caller says so.
  claim every pub method except [note_change] { @needs_no_new_repeats(old self) }

  // Only these four methods change who's done with a close, and each of them claims how.
  claim every pub method except [request, insist, note_change, next] {
    every each: Participant { @is_done(each) == (old self).is_done(each) }
  }

  // A member is only due for another poll while the limit allows one.
  claim every each: Participant {
    if @roster.get(each) is some(member) {
      member.reconsults + (if member.is_reopened and member.needs_repeat() { 1 } else { 0 })
        <= @limits.reconsults
    }
  }

  // Everyone starts with the caller's reply time, and only the calls that take a time change that.
  // Those that may change a turn each claim how.
  claim every each: Participant {
    if @roster.get(each) is some(member) and member.poll is none {
      member.time_left == @limits.reply_time
    }
  }

  claim every pub method except [insist, answer, note_choice, extend, note_change, next] {
    @has_same_turns(old self)
  }

  claim every pub method { @next_number >= old @next_number }

  // Only an extension or a top-up spends the allowance, and only the end of a close gives any back.
  claim @allowance.total == @limits.allowance
  claim every pub method { @limits == old @limits }
  claim every pub method except [extend, next] { @allowance_left() == (old self).allowance_left() }
  claim every pub method except [request, insist, extend, next] { @has_same_shares(old self) }

  // A close's id isn't used again.
  claim every each: Participant {
    if @close_of(each) is some(close) { Int(close) <= @next_number }
  }

  // Only `next` puts a question on the screen or takes one off.
  claim every pub method except [next] { @shown == old @shown }
  claim every pub method except [answer, note_choice, next] {
    every each: Participant { @awaits_user(each) == (old self).awaits_user(each) }
  }

  // Nothing is forced unless the caller forces it.
  claim every pub method except [force] {
    every request in @forced { (old @forced).has(request) }
  }

// Each coordinator that this makes has an identity of its own. A copy of one shares it.
pub fn Coordinator.new(limits: Limits = Limits {}) -> Coordinator uses Random {
  claim every each: Participant { result.consent(each) is :unprepared }
  claim every each: Participant { result.turn(each) is none }
  claim result.now == MonotonicTime.distant_past()
  claim result.requests.is_empty() and result.forced.is_empty() and result.shown is none
  claim result.limits == limits and result.allowance_left() == limits.allowance

  Coordinator { limits, tree: Tree.new(), allowance: Allowance.new(limits.allowance) }
}

// Adds a participant, inside `parent` or at the top. If the parent is being closed, the newcomer is
// polled too, and it's bound if the parent is.
pub fn Coordinator.register(edit self, take name: Text, parent: Participant? = none) -> Participant
    fails Gone {
  claim fails == (parent is some(outer) and not (old @tree).has(outer))
  claim if succeeds {
    not (old @tree).has(result) and @tree.has(result) and @tree.parent(result) == parent
  }

  claim every each: Participant {
    if (old @tree).has(each) {
      @tree.has(each) and @tree.parent(each) == (old @tree).parent(each)
    }
  }

  added = @tree.add(name, parent)
  if parent is some(outer) and @roster.get(outer) is some(member) {
    @roster.enlist(added, Member.new(member.close, member.kind, @limits.reply_time, member.binding))
  }

  added
}

// Returns the name that a participant registered with, or none if it has quit or is another
// coordinator's.
pub fn Coordinator.name(self, participant: Participant) -> Str? { @tree.name(participant) }

// Asks to close a participant and everything inside it. The request is later listed in exactly one
// Teardown or Cancellation.
//
// If it overlaps closes that are in progress, they all become one close, with one outcome. Answers
// that have been given still count, except that an agreement to suspend isn't one to quit.
pub fn Coordinator.request(edit self, target: Participant, kind: Kind) -> ignorable Request
    fails Gone {
  claim fails == not @tree.has(target)
  claim if fails { identical(self, old self) }
  claim if succeeds {
    result.asks(target, kind, none) and @has_added(result, old self)
  }

  @add_request(target, kind, none)
}

// Asks to close a participant and everything inside it, as `request` does, but binds them all until
// the request ends, which is always in a Teardown. Unless its whole close agrees first, it's
// carried out like a forced one, at the cutoff or once there's nobody left to wait for.
pub fn Coordinator.insist(
  edit self,
  target: Participant,
  kind: Kind,
  cutoff: MonotonicTime,
) -> ignorable Request fails Gone {
  claim fails == not @tree.has(target)
  claim if fails { identical(self, old self) }
  claim if succeeds {
    result.asks(target, kind, cutoff) and @has_added(result, old self)
  }

  // A cutoff takes the place of a participant's own time, and its answer still stands.
  claim @has_bound_turns(old self)

  @add_request(target, kind, cutoff)
}

// Returns the earliest cutoff of the insisted requests that affect a participant, or none if it
// isn't bound by any.
pub fn Coordinator.cutoff(self, participant: Participant) -> MonotonicTime? {
  claim every request in @requests {
    if @binds(request, participant) and request.cutoff is some(cutoff) {
      result is some(earliest) and earliest <= cutoff
    }
  } by {
    @is_bound_by(request, participant)
  }

  claim if result is not none {
    any request in @requests { @binds(request, participant) and request.cutoff == result }
  } by {
    @has_binder(participant)
  }

  @roster.binding(participant)?.cutoff
}

// Closes a participant and everything inside it without asking anyone. `next` returns the Teardown.
// This is also the way to remove a participant that has crashed. Until that Teardown, none of them
// cancels a close by running out of time.
//
// A close in progress carries on with whatever it still has to do. A participant that this suspends
// is told to prepare again if it's asked to quit. Otherwise it's done with that close, unless it
// changes after the teardown, or a later request affects it.
pub fn Coordinator.force(edit self, target: Participant, kind: Kind) -> ignorable Request
    fails Gone {
  claim fails == not @tree.has(target)
  claim if succeeds { result.target == target and result.kind == kind }
  claim if succeeds { old @next_number < result.number }
  claim @forced == if succeeds { old @forced + [result] } else { old @forced }

  if not @tree.has(target) { fail Gone { participant: target } }
  request = Request.new(@new_number(), target, kind)
  @forced.push(request)
  request
}

// Records a participant's answer, and returns whether it counted. It doesn't if the poll's close
// has ended, there's been a newer poll, or the participant has objected to it or run out of time.
// Nor does it if the poll is another coordinator's.
pub fn Coordinator.answer(
  edit self,
  poll: Poll,
  take answer: Answer,
  now: MonotonicTime,
) -> ignorable Bool {
  claim @now == max(old @now, now) and result == (old self).is_open(poll, @now)
  claim if result { poll.participant.tree == @tree.id }
  claim every each: Participant {
    if result and each == poll.participant and (old self).turn(each) is some(turn) {
      @turn(each) == turn.after_answer(old answer, @now)
    } else {
      @turn(each) == (old self).turn(each)
    }
  }

  claim every each: Participant {
    if result and each == poll.participant {
      @consent(each) == (old self).consent(each).after_answer(poll, old answer)
    } else {
      @consent(each) == (old self).consent(each)
    }
  }

  // Nobody else's answer settles a participant's question.
  claim every each: Participant {
    (result and each == poll.participant) or @awaits_user(each) == (old self).awaits_user(each)
  }

  @now = max(@now, now)
  edit member = @roster.get(poll.participant) else return false
  if not member.may_answer(poll, @now) { return false }
  member.record(answer, @now)
  true
}

// Reports that the user has chosen, and returns whether this poll's question was waiting for that:
// it's been shown, and hasn't since been dismissed, answered or chosen. If so, `next` dismisses it,
// and the participant's time runs again. It still has to answer, and may ask again. A choice is too
// late at the participant's cutoff.
pub fn Coordinator.note_choice(edit self, poll: Poll, now: MonotonicTime) -> ignorable Bool {
  claim @now == max(old @now, now)
  claim result
    == (@shown == poll
      and (old self).awaits_user(poll.participant)
      and if @cutoff(poll.participant) is some(cutoff) { @now < cutoff })
  claim if result {
    poll.participant.tree == @tree.id and (old self).is_open(poll, @now)
  }

  // This participant has a deadline again, with just the time that it had left, or its cutoff.
  claim every each: Participant {
    if result and each == poll.participant {
      (old self).turn(each) is some(turn)
        and turn.timer is :stopped(_) | :bound(_)
        and @turn(each) == Turn { ..turn, timer: turn.timer.resumed(@now), answer: none }
        and not @awaits_user(each)
    } else {
      @turn(each) == (old self).turn(each) and @awaits_user(each) == (old self).awaits_user(each)
    }
  }

  @now = max(@now, now)
  edit member = @roster.get(poll.participant) else return false
  if not member.may_answer(poll, @now) or member.stage is not :showing(_) { return false }
  member.note_choice(@now)
  true
}

// Asks for more time on a participant's behalf, and returns how much was added to its deadline.
// That's less than it wanted if the allowance has run short. It's 0s if an answer to this poll
// wouldn't count, or the participant is bound.
pub fn Coordinator.extend(edit self, poll: Poll, wanted: Duration, now: MonotonicTime) -> Duration {
  claim 0s <= result <= max(wanted, 0s)
  claim if result > 0s { poll.participant.tree == @tree.id }
  claim @allowance_left() == (old self).allowance_left() - result
  claim @now == max(old @now, now)
  claim result
    == if (old self).is_open(poll, @now) and @cutoff(poll.participant) is none {
      min(max(wanted, 0s), (old self).allowance_left())
    } else {
      0s
    }

  // It's charged to the participant's own close.
  claim every each: Participant { @close_of(each) == (old self).close_of(each) }
  claim every close: CloseId {
    @share(close)
      == (old self).share(close)
        + if @close_of(poll.participant) == close { result.micros() } else { 0 }
  }

  // This participant gets just the time that was granted, and nobody else gets any.
  claim every each: Participant {
    if each == poll.participant and (old self).turn(each) is some(turn) {
      @turn(each) == turn.extended(result)
    } else {
      @turn(each) == (old self).turn(each)
    }
  }

  @now = max(@now, now)
  edit member = @roster.get(poll.participant) else return 0s
  if not member.may_answer(poll, @now) or member.is_bound() { return 0s }
  granted = @allowance.grant(member.close, wanted)
  member.extend(granted)
  granted
}

// Returns how much extra time can still be granted. A close gives its share back when it ends.
pub fn Coordinator.allowance_left(self) -> Duration {
  claim 0s <= result <= @limits.allowance

  @allowance.left()
}

// Reports that a participant has something new to lose. If it has been polled, then it's polled
// again before it's closed, even if its agreement is still on the way. This fails if the change has
// come too late, because the participant has quit.
pub fn Coordinator.note_change(edit self, participant: Participant) fails Gone {
  claim fails == not @tree.has(participant)
  claim @consent(participant) == (old self).consent(participant).after_change()
  claim every each: Participant {
    each == participant
      or (@consent(each) == (old self).consent(each)
        and @needs_repeat(each) == (old self).needs_repeat(each))
  }

  claim every each: Participant {
    @is_done(each) == ((old self).is_done(each) and each != participant)
  }

  claim @now == old @now and every each: Participant {
    @turn(each) == (old self).turn(each)
      .map(turn => Turn { ..turn, has_changed: turn.has_changed or each == participant })
  }

  if not @tree.has(participant) { fail Gone { participant } }
  if edit @roster.get(participant) is some(member) { member.note_change() }
}

// Returns the next thing for the caller to do, or none if there's nothing until something else
// happens. Each notice is decided by this call, so act on it before you ask for another.
// order.stet gives the order that they come in.
pub fn Coordinator.next(edit self, now: MonotonicTime) -> Notice? {
  // Nobody is closed without its consent, unless it's forced, or is released without being told.
  claim (old self).permits(result) and @reflects(result, old self)

  // A teardown has all that was asked for, in order, and nothing else.
  claim (old self).is_orderly(result) and @unregisters(result, old self)
  claim if result is some(:close(teardown)) and not teardown.is_forced {
    (old self).is_asked_for(teardown)
  }

  claim if result is some(:close(teardown)) and teardown.is_forced {
    (old self).was_told_to_force(teardown, @now)
  }

  // Whoever is torn down has either agreed or is named as a holdout, never both.
  claim if result is some(:close(teardown)) { (old self).names_holdouts(teardown) }

  // An insisted request is carried out as soon as it's ripe, and never outlasts its cutoff.
  claim if result is none | some(:prepare(_) | :reconsult(_) | :show(_, _)) {
    (old self).has_none_ripe(@now)
  }

  claim if result is none {
    every request in @requests { not request.is_cut_off(@now) }
  }

  // Nobody is polled while an insisted close that all have agreed to, or a bound participant's
  // question, is waiting. Those who are bound are all told to prepare before any other poll.
  claim (old self).puts_bound_first(result)

  // A bound participant's last reconsultation waits for the rest of its close.
  claim if result is some(:reconsult(poll)) { (old self).keeps_last_reconsult(poll.participant) }

  // Nobody is done with a close, and so left out of it, without having been forced to suspend.
  claim @marks_done(result, old self)

  // A poll starts its participant's time, and an objection or a missed deadline is never passed
  // over, apart from the deadline of one that's bound or being forced, and an objection to what's
  // insisted on.
  claim @now == max(old @now, now) and @times(result, old self)
  claim (old self).heeds_objections(result, @now)

  // Only a reconsultation tops anyone up, and never one that's bound. That never shortens its time,
  // or takes it past the minimum, and only falls short if it uses up the allowance.
  claim @tops_up_fairly(result, old self)

  // A request ends when a notice lists it, and not otherwise.
  claim (old self).may_settle(result) and @settles(result, old self)

  // A top-up is charged to its participant's close. A close keeps all of its share until it ends,
  // and then gives it all back.
  claim result is some(:close(_) | :cancel(_))
    or @allowance_left() == (old self).allowance_left() - (old self).top_up(result)
  claim @charges(result, old self)
  claim if result is some(:close(_) | :cancel(_)) { @has_only_open_shares() }

  // No two polls are equal, so an answer to an old one can't pass for an answer to a new one.
  claim if result is some(:prepare(poll) | :reconsult(poll)) {
    old @next_number < poll.number <= @next_number
  }

  // A close never gets stuck.
  claim if result is none { @is_waiting() }

  // A question is only shown when the last one has been dismissed.
  claim match result {
    some(:show(poll, _)) => old @shown is none and @shown == poll
    some(:dismiss(poll)) => old @shown == poll and @shown is none
    else => @shown == old @shown
  }

  // It then stays up until there's a reason to dismiss it.
  claim (old self).respects_question(result, @now)
  claim if @shown is some(poll) { @awaits_user(poll.participant) }

  @now = max(@now, now)
  match try @next_action() {
    :dismiss => @dismiss()
    :cancel(objector, cause) => :cancel(@cancel(objector, cause))
    :force(request, affected) => :close(@tear_down_forced(request, affected))
    :tear_down(close) => :close(@tear_down(close))
    :show(asker) => @show(asker)
    :poll(participant) => @poll(participant)
    :begin_round(first) => @begin_round(first)
  }
}

// Once `next` has returned none, this says when to call it again if nothing else has happened. It's
// none if nobody's time is running, and no cutoff is pending.
pub fn Coordinator.deadline(self) -> MonotonicTime? {
  claim every each: Participant {
    if @turn(each) is some(turn) and turn.timer.deadline() is some(deadline) {
      result is some(soonest) and soonest <= deadline
    }
  }

  claim every request in @requests {
    if request.cutoff is some(cutoff) { result is some(soonest) and soonest <= cutoff }
  }

  claim if result is some(soonest) {
    any each: Participant {
      (@turn(each) is some(turn) and turn.timer.deadline() == soonest) or @cutoff(each) == soonest
    }
  }

  @roster.deadline()
}

fn Coordinator.add_request(
  edit self,
  target: Participant,
  kind: Kind,
  cutoff: MonotonicTime?,
) -> Request fails Gone {
  claim if succeeds { @has_added(result, old self) }
  claim @needs_no_new_repeats(old self) and @has_bound_turns(old self)

  if not @tree.has(target) { fail Gone { participant: target } }
  request = Request.new(@new_number(), target, kind, cutoff)
  close = CloseId(request.number)
  affected = @tree.subtree(target)
  @merge_overlapping(affected, close)
  spec merged = self
  @enlist(affected, request, close)
  prove every each: Participant { affected.has(each) == @tree.is_within(each, [target]) }
  prove every each: Participant {
    if merged.close_of(each) is not none { @close_of(each) == merged.close_of(each) }
  }

  prove @needs_no_new_repeats(merged)
  prove every each in affected {
    if request.is_insisted() { @cutoff(each) is not none }
  } by {
    @is_bound_by(request, each)
  }

  // Only a cutoff has come into anyone's turn.
  prove @has_bound_turns(merged)
  prove merged.has_same_turns(old self) and @has_bound_turns(old self)
  request
}

// Moves each close that has one of the affected participants into `merged`.
fn Coordinator.merge_overlapping(edit self, affected: Set<Participant>, merged: CloseId) {
  proved require Int(merged) <= @next_number
  proved require every each: Participant { @close_of(each) != merged }

  claim any closes: List<CloseId> { @has_merged(old self, closes, merged) }
  claim @has_same_consents(old self) and @allowance_left() == (old self).allowance_left()
  claim @has_same_turns(old self) and @needs_no_new_repeats(old self)
  claim every each: Participant { @is_done(each) == (old self).is_done(each) }
  claim every each: Participant { @awaits_user(each) == (old self).awaits_user(each) }
  claim every each in affected {
    if @roster.get(each) is some(member) { member.close == merged }
  }

  overlapping = @roster.closes_where((participant, _) => affected.has(participant))
  @roster.merge(overlapping, merged)
  @allowance.merge(overlapping, merged)
}

// Adds a request, and makes a member of each participant that it affects.
fn Coordinator.enlist(edit self, affected: Set<Participant>, request: Request, close: CloseId) {
  proved require @tree.has(request.target) and @tree.is_subtree(affected, request.target)
  proved require every each in affected { @tree.has(each) }

  proved require Int(close) <= @next_number and request.number == @next_number
  proved require every other in @requests + @forced { other.number < request.number }
  proved require every each in affected {
    if @roster.get(each) is some(member) { member.close == close }
  }

  claim every each: Participant {
    if affected.has(each) {
      @roster.get(each) is some(member)
        and member
          == ((old @roster).get(each)
              else Member.new(close, request.kind, @limits.reply_time)).with_kind(request.kind)
            .with_binding(member.binding)
    } else {
      @roster.get(each) == (old @roster).get(each)
    }
  }

  claim if not request.is_insisted() {
    every each: Participant { @roster.binding(each) == (old @roster).binding(each) }
  }

  newcomer = Member.new(close, request.kind, @limits.reply_time)
  @roster.enlist_all(newest_first(affected.keys()), newcomer)
  @requests.push(request)
  if request.is_insisted() { rebind(edit @roster, @tree, @requests, affected) }

  // Whoever this doesn't bind is bound as it was, by the same requests.
  prove every each: Participant {
    if not (request.is_insisted() and affected.has(each)) {
      @roster.binding(each) == (old @roster).binding(each)
        and outer_binding(@roster, @tree, each) == outer_binding(old @roster, @tree, each)
    }
  }

  proof keeps_bindings(old self, @roster, @tree, @requests)
}

fn Coordinator.name_of(self, participant: Participant) -> Text {
  @tree.name(participant) else panic("only one that's registered is named in a notice")
}

fn Coordinator.new_number(edit self) -> Int {
  @next_number += 1
  @next_number
}

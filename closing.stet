// Coordinates quitting or suspending across nested participants, which may object before anything
// is torn down.
//
// A Coordinator does no input or output. Tell it what has happened, and then call `next` and act on
// each notice, until there are none.

pub module

import ./allowance { Allowance }
import ./member { CloseId, Member }
import ./messages
import ./tree { Tree, newest_first, oldest_first }

pub type Participant = tree.Participant
pub type Gone = tree.Gone
pub type Kind = messages.Kind
pub type Request = messages.Request
pub type Poll = messages.Poll
pub type Answer = messages.Answer
pub type Question = messages.Question
pub type Notice = messages.Notice
pub type Teardown = messages.Teardown
pub type Step = messages.Step
pub type Cancellation = messages.Cancellation
pub type Cause = messages.Cause

pub data Limits {
  // How long each participant may take, over all of its polls in one close.
  reply_time: Duration = 5s,

  // The most that extensions may add up to, over all the closes that are in progress.
  allowance: Duration = 30s,
} where reply_time > 0s and allowance >= 0s

pub type Coordinator {
  pub readonly limits: Limits,
  tree: Tree = Tree.new(),

  // Everyone who is affected by a close in progress, in the order that they're polled.
  members: Map<Participant, Member> = Map(),

  // The requests that haven't ended, oldest first. Each belongs to its target's close.
  requests: List<Request> = [],

  // The forced requests that `next` hasn't carried out yet, oldest first.
  forced: List<Request> = [],
  allowance: Allowance,

  // The poll whose question has been shown, and not dismissed.
  shown: Poll? = none,
  next_number: Int = 0,

  // The latest time that the caller has given. An earlier one is taken to mean this.
  now: MonotonicTime = MonotonicTime.distant_past(),
}

pub fn Coordinator.new(limits: Limits = Limits {}) -> Coordinator {
  Coordinator { limits, allowance: Allowance.new(limits.allowance) }
}

// Adds a participant, inside `parent` or at the top. If the parent is being closed, the newcomer is
// polled too.
pub fn Coordinator.register(edit self, take name: Text, parent: Participant? = none) -> Participant
    fails Gone {
  added = @tree.add(name, parent)
  if parent is some(outer) and @members.get(outer) is some(member) {
    @members[added] = Member.new(member.close, member.kind, @limits.reply_time)
  }

  added
}

// Returns the name that a participant registered with, or none if it has quit.
pub fn Coordinator.name(self, participant: Participant) -> Str? { @tree.name(participant) }

// Asks to close a participant and everything inside it. The request is later listed in exactly one
// Teardown or Cancellation.
//
// If it overlaps closes that are in progress, they all become one close, with one outcome. Answers
// that have been given still count, except that an agreement to suspend isn't one to quit.
pub fn Coordinator.request(edit self, target: Participant, kind: Kind) -> ignorable Request
    fails Gone {
  if not @tree.has(target) { fail Gone { participant: target } }
  request = Request.new(@new_number(), target, kind)
  close = CloseId(request.number)
  affected = @tree.subtree(target)
  @merge_overlapping(affected, close)
  for participant in newest_first(affected.keys()) {
    @members.get_or_insert(participant, Member.new(close, kind, @limits.reply_time)).add_kind(kind)
  }

  @requests.push(request)
  request
}

// Closes a participant and everything inside it without asking anyone. `next` returns the Teardown.
// This is also the way to remove a participant that has crashed.
//
// A close in progress carries on with whatever it still has to do. So if this only suspends a
// participant that it was going to quit, that participant is told to prepare again.
pub fn Coordinator.force(edit self, target: Participant, kind: Kind) -> ignorable Request
    fails Gone {
  if not @tree.has(target) { fail Gone { participant: target } }
  request = Request.new(@new_number(), target, kind)
  @forced.push(request)
  request
}

// Records a participant's answer, and returns whether it counted. It doesn't if the poll's close
// has ended, there's been a newer poll, or the participant has already objected or run out of time.
pub fn Coordinator.answer(
  edit self,
  poll: Poll,
  take answer: Answer,
  now: MonotonicTime,
) -> ignorable Bool {
  @now = max(@now, now)
  edit member = @members.get(poll.participant) else return false
  if not member.may_answer(poll, @now) { return false }
  member.record(answer, @now)
  true
}

// Asks for more time on a participant's behalf, and returns how much was added to its deadline.
// That's less than it wanted if the allowance has run short. It's 0s if an answer to this poll
// wouldn't count.
pub fn Coordinator.extend(edit self, poll: Poll, wanted: Duration, now: MonotonicTime) -> Duration {
  @now = max(@now, now)
  edit member = @members.get(poll.participant) else return 0s
  if not member.may_answer(poll, @now) { return 0s }
  granted = @allowance.grant(member.close, wanted)
  member.extend(granted)
  granted
}

// Returns how much extra time can still be granted. A close gives its share back when it ends.
pub fn Coordinator.allowance_left(self) -> Duration { @allowance.left() }

// Reports that a participant has something new to lose. If it has been polled, then it's polled
// again before it's closed, even if its agreement is still on the way. This fails if the change has
// come too late, because the participant has quit.
pub fn Coordinator.note_change(edit self, participant: Participant) fails Gone {
  if not @tree.has(participant) { fail Gone { participant } }
  if edit @members.get(participant) is some(member) { member.note_change() }
}

// Returns the next thing for the caller to do, or none if there's nothing until something else
// happens. Each notice is decided by this call, so act on it before you ask for another.
pub fn Coordinator.next(edit self, now: MonotonicTime) -> Notice? {
  @now = max(@now, now)
  if @asker() is some(asker) and @members.get(asker)?.stage is not some(:showing(_)) {
    return @dismiss()
  }

  if @find(member => member.objects(@now)) is some(objector) {
    close = @members[objector].close
    if @asker() is some(asker) and @members[asker].close == close { return @dismiss() }
    return :cancel(@cancel(objector))
  }

  if @forced.first() is some(request) {
    affected = @tree.subtree(request.target)
    if @asker() is some(asker) and affected.has(asker) { return @dismiss() }
    return :close(@tear_down_forced(request, affected))
  }

  if @poll_next() is some(notice) { return notice }

  // Nobody is reconsulted until the rest of its close has answered. Otherwise one that changes
  // often would be polled over and over while the others make up their minds.
  if @answered_close() is some(close) { return @conclude(close) }
  if @shown is none { @show_next() } else { none }
}

// Once `next` has returned none, this says when to call it again if nothing else has happened. It's
// none if nobody's time is running.
pub fn Coordinator.deadline(self) -> MonotonicTime? {
  @members.filter_map((_, member) => member.deadline()).min()
}

fn Coordinator.new_number(edit self) -> Int {
  @next_number += 1
  @next_number
}

fn Coordinator.find(self, matches: fn(Member) -> Bool) -> Participant? {
  for participant, member in @members {
    if matches(member) { return participant }
  }

  none
}

// Moves each close that has one of the affected participants into `merged`.
fn Coordinator.merge_overlapping(edit self, affected: Set<Participant>, merged: CloseId) {
  var overlapping = Set<CloseId>()
  for participant, member in @members {
    if affected.has(participant) { overlapping.add(member.close) }
  }

  for _, edit member in @members {
    if overlapping.has(member.close) { member.close = merged }
  }

  for close in overlapping { @allowance.transfer(close, merged) }
}

// Polls the first member that's due, if any is.
fn Coordinator.poll_next(edit self) -> Notice? {
  participant = try @find(member => member.stage is :due)
  number = @new_number()
  edit member = @members[participant]
  poll = Poll.new(number, participant, member.kind)
  notice: Notice = if member.is_prepared() { :reconsult(poll) } else { :prepare(poll) }
  member.begin_poll(poll, @now)
  notice
}

// Returns a close whose members have all answered, if there is one.
fn Coordinator.answered_close(self) -> CloseId? {
  var waiting = Set<CloseId>()
  for _, member in @members {
    if not member.has_answered() { waiting.add(member.close) }
  }

  @members[try @find(member => not waiting.has(member.close))].close
}

// Tears down a close whose members have all answered, or reconsults those who have changed.
fn Coordinator.conclude(edit self, close: CloseId) -> Notice? {
  if @members.all((_, member) => member.close != close or member.has_agreed()) {
    return :close(@tear_down(close))
  }

  for _, edit member in @members {
    if member.close == close { member.reopen() }
  }

  @poll_next()
}

// Returns the participant whose question is on the screen.
fn Coordinator.asker(self) -> Participant? { @shown?.participant }

// Shows the first question that's waiting, if any is.
fn Coordinator.show_next(edit self) -> Notice? {
  asker = try @find(member => member.has_question())
  edit member = @members[asker]
  poll = member.poll else panic("a question is an answer to a poll")
  @shown = poll
  :show(poll, member.show_question())
}

fn Coordinator.dismiss(edit self) -> Notice {
  poll = @shown.take() else panic("only a question that's shown is dismissed")
  if edit @members.get(poll.participant) is some(member) { member.hide_question() }
  :dismiss(poll)
}

fn Coordinator.members_of(self, close: CloseId) -> List<Participant> {
  @members.keys().filter(participant => @members[participant].close == close)
}

fn Coordinator.tear_down(edit self, close: CloseId) -> Teardown {
  order = newest_first(@members_of(close))
  steps = order.map(participant => Step { participant, kind: @members[participant].kind })
  @tree.remove(Set.of(order.filter(participant => @members[participant].kind == :quit)))
  Teardown { requests: @end(close), steps, is_forced: false }
}

fn Coordinator.tear_down_forced(
  edit self,
  request: Request,
  affected: Set<Participant>,
) -> Teardown {
  kind = request.kind
  fulfilled = (@requests + @forced).filter(other => is_fulfilled(other, affected, kind))
  @requests.retain(other => not is_fulfilled(other, affected, kind))
  @forced.retain(other => not is_fulfilled(other, affected, kind))

  match kind {
    :quit => {
      @members.retain((participant, _) => not affected.has(participant))
      @tree.remove(affected)
    }
    :suspend => {
      // A member stays if a request that's left still affects it, and then it starts over.
      has_outer_request = @tree.parent(request.target) is some(parent) and @members.has(parent)
      @members.retain((participant, member) => {
        not affected.has(participant) or has_outer_request or member.kind == :quit
      })

      for participant, edit member in @members {
        if affected.has(participant) {
          member = Member.new(member.close, member.kind, @limits.reply_time)
        }
      }
    }
  }

  @release_allowance()
  Teardown {
    requests: fulfilled.sorted_by(other => other.number),
    steps: newest_first(affected.keys()).map(participant => Step { participant, kind }),
    is_forced: true,
  }
}

fn is_fulfilled(request: Request, closed: Set<Participant>, kind: Kind) -> Bool {
  closed.has(request.target) and kind.covers(request.kind)
}

fn Coordinator.cancel(edit self, objector: Participant) -> Cancellation {
  close = @members[objector].close
  cause = @members[objector].cause()
  objector_name: Text = @tree.name(objector) else panic("a member is registered")
  prepared = @members_of(close).filter(participant => @members[participant].is_prepared())
  carry_on = oldest_first(prepared)
  Cancellation { requests: @end(close), objector, objector_name, cause, carry_on }
}

// Forgets a close, and returns its requests.
fn Coordinator.end(edit self, close: CloseId) -> List<Request> {
  ended = @requests.filter(request => @members[request.target].close == close)
  @requests.retain(request => @members[request.target].close != close)
  @members.retain((_, member) => member.close != close)
  @release_allowance()
  ended
}

fn Coordinator.release_allowance(edit self) {
  @allowance.keep_only(Set.of(@members.map((_, member) => member.close)))
}

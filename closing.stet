// Coordinates quitting or suspending across nested participants, which may object before anything
// is torn down.
//
// A Coordinator does no input or output. Tell it what has happened, and then call `next` and act on
// each notice, until there are none.

pub module

import ./member { CloseId, Member }
import ./messages
import ./tree { Tree, newest_first, oldest_first }

pub type Participant = tree.Participant
pub type Gone = tree.Gone
pub type Kind = messages.Kind
pub type Request = messages.Request
pub type Poll = messages.Poll
pub type Answer = messages.Answer
pub type Notice = messages.Notice
pub type Teardown = messages.Teardown
pub type Step = messages.Step
pub type Cancellation = messages.Cancellation
pub type Cause = messages.Cause

pub type Coordinator {
  tree: Tree = Tree.new(),

  // Everyone who is affected by a close in progress, in the order that they're polled.
  members: Map<Participant, Member> = Map(),

  // The requests that haven't ended, oldest first. Each belongs to its target's close.
  requests: List<Request> = [],
  next_number: Int = 0,
}

pub fn Coordinator.new() -> Coordinator { Coordinator {} }

// Adds a participant, inside `parent` or at the top. If the parent is being closed, the newcomer is
// polled too.
pub fn Coordinator.register(edit self, take name: Text, parent: Participant? = none) -> Participant
    fails Gone {
  added = @tree.add(name, parent)
  if parent is some(outer) and @members.get(outer) is some(member) {
    @members[added] = Member.new(member.close, member.kind)
  }

  added
}

// Returns the name that a participant registered with, or none if it has quit.
pub fn Coordinator.name(self, participant: Participant) -> Str? { @tree.name(participant) }

// Asks to close a participant and everything inside it. The request is later listed in exactly one
// Teardown or Cancellation.
pub fn Coordinator.request(edit self, target: Participant, kind: Kind) -> ignorable Request
    fails Gone {
  if not @tree.has(target) { fail Gone { participant: target } }
  request = Request.new(@new_number(), target, kind)
  for participant in newest_first(@tree.subtree(target).keys()) {
    if @members.has(participant) { panic("overlapping requests aren't merged yet") }
    @members[participant] = Member.new(CloseId(request.number), kind)
  }

  @requests.push(request)
  request
}

// Records a participant's answer, and returns whether it counted. It doesn't if the poll's close
// has ended, or the participant has already objected.
pub fn Coordinator.answer(edit self, poll: Poll, take answer: Answer) -> ignorable Bool {
  edit member = @members.get(poll.participant) else return false
  if not member.may_answer(poll) { return false }
  member.record(answer)
  true
}

// Returns the next thing for the caller to do, or none if there's nothing until something else
// happens. Each notice is decided by this call, so act on it before you ask for another.
pub fn Coordinator.next(edit self) -> Notice? {
  if @find(member => member.objection() is not none) is some(objector) {
    return :cancel(@cancel(objector))
  }

  if @find(member => member.stage is :due) is some(participant) { return @poll(participant) }
  :close(@tear_down(try @agreed_close()))
}

fn Coordinator.new_number(edit self) -> Int {
  @next_number += 1
  @next_number
}

fn Coordinator.find(self, matches: fn(Member) -> Bool) -> Participant? {
  for participant, member in @members {
    if matches(member) { return participant }
  }

  none
}

fn Coordinator.poll(edit self, participant: Participant) -> Notice {
  number = @new_number()
  edit member = @members[participant]
  poll = Poll.new(number, participant, member.kind)
  member.begin_poll(poll)
  :prepare(poll)
}

// Returns a close whose members have all agreed, if there is one.
fn Coordinator.agreed_close(self) -> CloseId? {
  var waiting = Set<CloseId>()
  for _, member in @members {
    if not member.has_agreed() { waiting.add(member.close) }
  }

  @members[try @find(member => not waiting.has(member.close))].close
}

fn Coordinator.members_of(self, close: CloseId) -> List<Participant> {
  @members.keys().filter(participant => @members[participant].close == close)
}

fn Coordinator.tear_down(edit self, close: CloseId) -> Teardown {
  order = newest_first(@members_of(close))
  steps = order.map(participant => Step { participant, kind: @members[participant].kind })
  @tree.remove(Set.of(order.filter(participant => @members[participant].kind == :quit)))
  Teardown { requests: @end(close), steps }
}

fn Coordinator.cancel(edit self, objector: Participant) -> Cancellation {
  close = @members[objector].close
  cause = @members[objector].objection() else panic("an objector has an objection")
  objector_name: Text = @tree.name(objector) else panic("a member is registered")
  prepared = @members_of(close).filter(participant => @members[participant].is_prepared())
  carry_on = oldest_first(prepared)
  Cancellation { requests: @end(close), objector, objector_name, cause, carry_on }
}

// Forgets a close, and returns its requests.
fn Coordinator.end(edit self, close: CloseId) -> List<Request> {
  ended = @requests.filter(request => @members[request.target].close == close)
  @requests.retain(request => @members[request.target].close != close)
  @members.retain((_, member) => member.close != close)
  ended
}

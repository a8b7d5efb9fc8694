// Checks the rules in README.md and NOTES.md from outside. The Referee keeps its own books, using
// only the calls that it makes and the notices that it gets.
import closing {
  Answer, Cancellation, Coordinator, Gone, Holdout, Kind, Limits, Notice, Participant, Poll, Reason,
  Request, Teardown,
}

// What's known of a participant that has been told to prepare.
type Prepared {
  poll: Poll,
  answer: Answer? = none,
  has_changed: Bool = false,
  time_left: Duration,
  reconsults: Int = 0,
  is_in_round: Bool = false,  // Whether a round of reconsultations has yet to reach it.
}

fn Prepared.is_working(self) -> Bool { @answer is none or @answer == :saving }

// Requests that have been merged, and the extra time that they've been granted.
type Group { requests: List<Request>, granted: Duration }

pub type Referee {
  limits: Limits,
  coordinator: Coordinator,
  clock: MonotonicTime = MonotonicTime.distant_past(),  // The caller's, which may go back.
  now: MonotonicTime = MonotonicTime.distant_past(),  // The latest time that a call has given.
  parents: Map<Participant, Participant?> = Map(),  // Oldest first.
  joined: List<Participant> = [],  // Those that a request affects, in the order that they joined.
  prepared: Map<Participant, Prepared> = Map(),
  done: Set<Participant> = Set(),  // Those that were forced to do all that their close asks.
  groups: List<Group> = [],
  forced: List<Request> = [],
  made: List<Request> = [],  // All that are pending, of any sort, oldest first.
  // Those of the pending requests that were insisted on.
  cutoffs: Map<Request, MonotonicTime> = Map(),
  pub readonly shown: Poll? = none,
  is_shown_settled: Bool = false,  // Whether there's been an answer or a choice since it was shown.
  pub readonly polls: List<Poll> = [],
  pub readonly seen: Set<Text> = Set(),  // The kinds of event that it has checked.
}

pub fn Referee.new(limits: Limits) -> Referee {
  Referee { limits, coordinator: Coordinator.new(limits) }
}

pub fn Referee.participants(self) -> List<Participant> { @parents.keys() }

pub fn Referee.register(edit self, parent: Participant?) {
  added = @coordinator.register("part", parent)
  @parents[added] = parent
  @update_joined()
}

pub fn Referee.request(edit self, target: Participant, kind: Kind) {
  @merge(@coordinator.request(target, kind))
}

// The cutoff is `delay` from now, and so may have passed.
pub fn Referee.insist(edit self, target: Participant, kind: Kind, delay: Duration) {
  request = @coordinator.insist(target, kind, @now + delay)
  @cutoffs[request] = @now + delay
  @merge(request)
}

fn Referee.merge(edit self, request: Request) {
  target = request.target
  @made.push(request)
  var merged = Group { requests: [request], granted: 0s }
  var apart = List<Group>()
  for group in @groups {
    if group.requests.any(r => @is_inside(r.target, target) or @is_inside(target, r.target)) {
      merged.requests.extend(group.requests)
      merged.granted += group.granted
    } else {
      apart.push(group)
    }
  }

  @groups = apart + [merged]
  for each in @participants().filter(each => @is_inside(each, target)) { @done.swap_remove(each) }
  @update_joined()
}

pub fn Referee.force(edit self, target: Participant, kind: Kind) {
  request = @coordinator.force(target, kind)
  @forced.push(request)
  @made.push(request)
}

pub fn Referee.change(edit self, participant: Participant) {
  @coordinator.note_change(participant)
  @done.swap_remove(participant)
  if edit @prepared.get(participant) is some(prepared) { prepared.has_changed = true }
}

pub fn Referee.answer(edit self, poll: Poll, answer: Answer) {
  now = @read_clock()
  expect @coordinator.answer(poll, answer, now) == @is_open(poll)
  if not @is_open(poll) { return }
  @prepared[poll.participant].answer = answer
  @prepared[poll.participant].is_in_round = false
  if @shown == poll { @is_shown_settled = true }
}

// After a choice, the participant owes an answer as though it had never given one.
pub fn Referee.choose(edit self, poll: Poll) {
  now = @read_clock()
  is_awaited = @shown == poll and not @is_shown_settled and @is_open(poll)
  expect @coordinator.note_choice(poll, now) == is_awaited
  if not is_awaited { return }
  @prepared[poll.participant].answer = none
  @is_shown_settled = true
  @seen.add("chosen")
  expect @coordinator.deadline() is some(soonest) and soonest <= @deadline(poll.participant)
}

pub fn Referee.extend(edit self, poll: Poll, wanted: Duration) {
  now = @read_clock()
  granted = @coordinator.extend(poll, wanted, now)
  if not @is_open(poll) or @is_bound(poll.participant) {
    expect granted == 0s
    return
  }

  expect 0s <= granted <= wanted
  @prepared[poll.participant].time_left += granted
  @groups[@group_of(poll.participant)].granted += granted
  expect @allowance_left() >= 0s
  expect granted == wanted or @allowance_left() == 0s
}

// Gives another coordinator's poll, or its participant, to each call that takes one. The books are
// left alone, so any effect that it has shows up in a later check.
pub fn Referee.intrude(edit self, poll: Poll, answer: Answer) {
  participant = poll.participant
  expect not @coordinator.answer(poll, answer, @now)
  expect not @coordinator.note_choice(poll, @now)
  expect @coordinator.extend(poll, 1s, @now) == 0s
  expect @coordinator.request(participant, poll.kind) fails Gone { participant }
  expect @coordinator.force(participant, poll.kind) fails Gone { participant }
  expect @coordinator.insist(participant, poll.kind, @now) fails Gone { participant }
  expect @coordinator.cutoff(participant) is none
  expect @coordinator.note_change(participant) fails Gone { participant }
  expect @coordinator.register("part", participant) fails Gone { participant }
  expect @coordinator.name(participant) is none
}

pub fn Referee.move_clock(edit self, change: Duration) { @clock += change }

// Returns the time to give a call, and charges those who are working for any time that's new.
fn Referee.read_clock(edit self) -> MonotonicTime {
  elapsed = max(@clock - @now, 0s)
  @now += elapsed
  for _, edit prepared in @prepared {
    if prepared.is_working() { prepared.time_left -= elapsed }
  }

  @clock
}

// Takes one notice, and returns false if there was none.
pub fn Referee.next(edit self) -> ignorable Bool {
  now = @read_clock()
  for each in @participants() { expect @coordinator.cutoff(each) == @cutoff(each) }
  notice = @coordinator.next(now) else {
    @check_nothing_is_stuck()
    if @joined.any(each => @waits_for_last(each)) { @seen.add("last reconsultation waits") }
    return false
  }

  if notice is not :dismiss(_) | :cancel(_) {
    expect not @joined.any(each => @objects(each))
    if @prepared.any((each, prepared) => prepared.time_left <= 0s and not @is_bound(each)) {
      @seen.add("excused")
    }

    expect (@next_to_force() is not none) == (notice is :close(teardown) and teardown.is_forced)
  }

  if not @goes_before_polls(notice) { @check_order(notice) }
  @seen.add(@receive(notice))
  expect @coordinator.allowance_left() == @allowance_left()
  true
}

// Has everyone agree until that leads to no more polls, and expects that nothing is then left
// unfinished. It can't go on for ever, since `receive` refuses a poll that has no reason.
pub fn Referee.finish(edit self) {
  while @next() {}
  loop {
    answered = @polls.size
    for prepared in @prepared.values() { @answer(prepared.poll, :agree) }
    while @next() {}
    if @polls.size == answered { break }
  }

  @expect_all_ended()
}

pub fn Referee.expect_all_ended(self) {
  expect @prepared.is_empty() and @groups.is_empty() and @forced.is_empty() and @shown is none
  expect @coordinator.allowance_left() == @limits.allowance
  for participant in @participants() { expect @coordinator.name(participant) == "part" }
}

fn Referee.goes_before_polls(self, notice: Notice) -> Bool {
  match notice {
    :dismiss(_) => true
    :cancel(cancellation) => cancellation.cause != :kept_changing or @next_to_force() is not none
    :close(teardown) => teardown.is_forced
    :prepare(_) | :reconsult(_) | :show(_, _) => false
  }
}

// Checks that what an insisted request needs comes before any other notice, and in order.
fn Referee.check_order(self, notice: Notice) {
  bound = @joined.filter(each => @is_bound(each) and not @done.has(each))
  unprepared = bound.filter(each => not @prepared.has(each))
  outdated = bound.filter(each => @is_owed_reconsult(each))
  if @first_agreed_to_insisted() is some(group) {
    expect notice is :close(teardown) and Set.of(teardown.requests) == Set.of(group.requests)
  } else if @shown is none and bound.first_where(each => @has_question(each)) is some(asker) {
    expect notice is :show(poll, _) and poll.participant == asker
  } else if unprepared.sorted_by(each => @deadline(each)).first() is some(first) {
    expect notice is :prepare(poll) and poll.participant == first
  } else if @polls.first_where(
    poll => outdated.has(poll.participant) and @prepared[poll.participant].poll == poll
  ) is some(oldest) {
    expect notice is :reconsult(poll) and poll.participant == oldest.participant
  } else if notice is :prepare(poll) | :reconsult(poll) {
    expect not @is_bound(poll.participant)
  }
}

// Of the closes that have an insisted request and that all have agreed to, returns the one whose
// participant joined first.
fn Referee.first_agreed_to_insisted(self) -> Group? {
  agreed = @groups.filter(group => {
    group.requests.any(request => @cutoffs.has(request)) and @has_all_agreed(group.requests)
  })

  for each in @joined {
    for group in agreed {
      if @wanted(group.requests, each) is not none { return group }
    }
  }

  none
}

// Whether it's bound, and is to be reconsulted now.
fn Referee.is_owed_reconsult(self, participant: Participant) -> Bool {
  @is_bound(participant)
    and (@has_answered(participant) or @is_unaware_of_quit(participant))
    and @is_outdated(participant)
    and not @keeps_changing(participant)
    and not @waits_for_last(participant)
}

// Whether it's bound and has changed, and its last reconsultation has someone to wait for.
fn Referee.waits_for_last(self, participant: Participant) -> Bool {
  prepared = @prepared.get(participant) else return false
  @is_bound(participant)
    and @has_answered(participant)
    and prepared.has_changed
    and @asked_of(participant) == prepared.poll.kind
    and @limits.reconsults - prepared.reconsults == 1
    and not @has_all_answered(@groups[@group_of(participant)])
}

fn Referee.receive(edit self, notice: Notice) -> Text {
  match notice {
    :prepare(poll) => {
      expect not @prepared.has(poll.participant)
      @check_poll(poll)
      @prepared[poll.participant] = Prepared { poll, time_left: @limits.reply_time }
      "prepare"
    }
    :reconsult(poll) => {
      earlier = copy @prepared[poll.participant]
      is_repeat = earlier.poll.kind == poll.kind
      reconsults = earlier.reconsults + if is_repeat { 1 } else { 0 }
      expect earlier.has_changed or not is_repeat
      expect reconsults <= @limits.reconsults
      expect @has_answered(poll.participant) or @is_unaware_of_quit(poll.participant)
      if @has_objected(poll.participant) { @seen.add("reconsulted after objecting") }
      if not @is_bound(poll.participant) and not earlier.is_in_round {
        @begin_round(poll.participant)
      }

      @check_poll(poll)
      @prepared[poll.participant] = Prepared { poll, time_left: earlier.time_left, reconsults }
      @top_up(poll.participant)
      "reconsult"
    }
    :show(poll, question) => {
      expect @shown is none and @is_open(poll)
      expect @prepared[poll.participant].answer == :ask(question)
      expect not @prepared[poll.participant].has_changed
      askers = @joined.filter(each => @has_question(each))
      expect (askers.first_where(each => @is_bound(each)) else askers.first()) == poll.participant
      @shown = poll
      @is_shown_settled = false
      "show"
    }
    :dismiss(poll) => {
      expect @shown.take() == poll
      expect @is_shown_settled
        or (@first_objector(poll.participant) is not none and not @is_fully_bound(poll.participant))
        or (@next_to_force() is some(request) and @is_inside(poll.participant, request.target))
      "dismiss"
    }
    :close(teardown) => {
      is_insisted =
        teardown.is_forced and @next_to_force() is some(request) and @cutoffs.has(request)
      if teardown.is_forced { @check_forced(teardown) } else { @check_agreed(teardown) }
      @check_holdouts(teardown)
      @close(teardown, leaves_out: is_insisted or not teardown.is_forced)
      if teardown.is_forced { "forced" } else { "agreed" }
    }
    :cancel(cancellation) => @cancel(cancellation)
  }
}

// Those who aren't bound are reconsulted in rounds. One begins when the last is over, and takes in
// everyone in the close whose answer is then out of date.
fn Referee.begin_round(edit self, first: Participant) {
  group = copy @groups[@group_of(first)]
  expect @is_round_over(group) and @first_restless(group.requests) is none
  for each in @prepared.keys() {
    if @wanted(group.requests, each) is not none and @is_outdated(each) {
      @prepared[each].is_in_round = true
    }
  }
}

// Gives one that's reconsulted what it lacks of the minimum, or else the rest of the allowance.
fn Referee.top_up(edit self, participant: Participant) {
  lacking = @limits.min_reconsult_time - @prepared[participant].time_left
  if lacking <= 0s { return }
  if @is_bound(participant) {
    @seen.add("bound, so no top-up")
    return
  }

  granted = min(lacking, @allowance_left())
  @seen.add(if granted == lacking { "topped up" } else { "top-up cut down" })
  @prepared[participant].time_left += granted
  @groups[@group_of(participant)].granted += granted
}

fn Referee.check_poll(edit self, poll: Poll) {
  expect not @polls.has(poll) and not @done.has(poll.participant)
  expect @asked_of(poll.participant) == poll.kind
  @polls.push(poll)
}

fn Referee.check_agreed(self, teardown: Teardown) {
  expect @groups.any(group => Set.of(group.requests) == Set.of(teardown.requests))
  for step in teardown.steps {
    prepared = @prepared[step.participant]
    expect prepared.answer == :agree and not prepared.has_changed
    expect prepared.poll.kind == step.kind
  }
}

fn Referee.check_forced(edit self, teardown: Teardown) {
  request = @next_to_force() else panic("nothing was to be forced")
  expect teardown.requests == @made.filter(
    other => @is_inside(other.target, request.target)
      and (request.kind == :quit or other.kind == :suspend)
  )
  for step in teardown.steps { expect @wanted([request], step.participant) == step.kind }
  cutoff = @cutoffs.get(request) else return
  @seen.add(if cutoff <= @now { "cut off" } else { "settled" })
  expect @groups.all(group => not @is_round_over(group) or @first_restless(group.requests) is none)
  for step in teardown.steps {
    if @prepared.get(step.participant)?.answer == :saving {
      expect @cutoff(step.participant) is some(earliest) and earliest <= @now
    }

    if step.kind == :quit and @deadline(step.participant) > @now {
      expect @prepared.get(step.participant) is some(prepared)
        and prepared.poll.kind == :quit
        and prepared.answer is not none
    }
  }
}

fn Referee.check_holdouts(edit self, teardown: Teardown) {
  var holdouts = List<Holdout>()
  for step in teardown.steps.filter(step => not @has_agreed(step.participant, step.kind)) {
    (reason, event): (Reason, Text) = match @prepared.get(step.participant)?.answer {
      some(:object(words)) => (:objected(words), "objecting holdout")
      some(:saving) => (:saving, "saving holdout")
      some(:ask(_)) => (:asking, "asking holdout")
      some(:agree) => (:outdated, "outdated holdout")
      none => (:silent, "silent holdout")
    }

    holdouts.push(Holdout { participant: step.participant, name: "part", reason })
    @seen.add(event)
  }

  expect teardown.holdouts == holdouts
}

fn Referee.close(edit self, teardown: Teardown, leaves_out: Bool) {
  for participant in @participants() {
    kinds = teardown.steps.filter(step => step.participant == participant).map(step => step.kind)
    wanted = @wanted(teardown.requests, participant)
    if wanted is not none and @done.has(participant) and leaves_out {
      expect kinds.is_empty()
      @seen.add(if teardown.is_forced { "left out by insisting" } else { "left out" })
    } else {
      expect kinds.size <= 1 and kinds.first() == wanted
    }
  }

  for at, step in teardown.steps {
    expect @parents.has(step.participant) and @shown?.participant != step.participant
    expect not teardown.steps[at + 1..].any(
      later => @is_inside(later.participant, step.participant)
    )
  }

  closed = teardown.steps.map(step => step.participant)
  expect closed == @participants().filter(each => closed.has(each)).reversed()
  for step in teardown.steps {
    @prepared.swap_remove(step.participant)
    if step.kind == :quit { @parents.retain((each, _) => each != step.participant) }
    expect (@coordinator.name(step.participant) is none) == (step.kind == :quit)
  }

  @end(teardown.requests)
  requests = @groups.flat_map(group => group.requests)
  for step in teardown.steps {
    if step.kind == :suspend and @wanted(requests, step.participant) == :suspend {
      expect teardown.is_forced
      @done.add(step.participant)
    }
  }
}

fn Referee.cancel(edit self, cancellation: Cancellation) -> Text {
  group = copy @groups[@group_of(cancellation.objector)]
  requests = group.requests
  expect cancellation.requests
    == @made.filter(each => requests.has(each) and not @cutoffs.has(each))
  expect cancellation.cause != :kept_changing or @is_round_over(group)
  expect (@first_objector(cancellation.objector) else @first_restless(requests))
    == cancellation.objector
  expect cancellation.carry_on == @participants().filter(each => cancellation.carry_on.has(each))
  objector = copy @prepared[cancellation.objector]
  for participant in cancellation.carry_on {
    expect @wanted(requests, participant) is not none and @shown?.participant != participant
    expect @prepared.swap_remove(participant) is not none and not @is_fully_bound(participant)
    if @is_bound(participant) { @seen.add("started over") }
  }

  expect @prepared.all((each, _) => @wanted(requests, each) is none or @is_fully_bound(each))
  if @prepared.any((each, _) => @wanted(requests, each) is not none) { @seen.add("spared") }
  @end(cancellation.requests)
  match cancellation.cause {
    :objected(reason) => {
      expect objector.answer == :object(reason)
      "objected"
    }
    :timed_out => {
      expect objector.answer is none and objector.time_left <= 0s
      "timed out"
    }
    :save_timed_out => {
      expect objector.answer == :saving and objector.time_left <= 0s
      "save timed out"
    }
    :kept_changing => {
      expect objector.answer is some(:agree | :ask(_)) and objector.has_changed
      "kept changing"
    }
  }
}

fn Referee.end(edit self, requests: [Request]) {
  for request in requests {
    expect @forced.has(request) or @groups.any(group => group.requests.has(request))
    @forced.retain(other => other != request)
    @made.retain(other => other != request)
    @cutoffs.swap_remove(request)
    for edit group in @groups { group.requests.retain(other => other != request) }
  }

  @groups.retain(group => not group.requests.is_empty())
  @update_joined()
}

// Drops those that no request affects any more, and adds those that one now does, newest first.
fn Referee.update_joined(edit self) {
  requests = @groups.flat_map(group => group.requests)
  affected = @participants().filter(each => @wanted(requests, each) is not none)
  @joined.retain(each => affected.has(each))
  @done.retain(each => affected.has(each))
  for each in reverse affected { @joined.push_unique(each) }
}

// When there are no notices, each close has to be waiting for a participant or for the user.
fn Referee.check_nothing_is_stuck(self) {
  expect @next_to_force() is none and @cutoffs.all((_, cutoff) => cutoff > @now)
  for each, prepared in @prepared {
    expect @is_open(prepared.poll)
      or (@is_fully_bound(each) and prepared.answer is some(:object(_)))

    // Nobody that's bound is left waiting for a reconsultation, unless it's the last.
    expect not @is_owed_reconsult(each)
  }

  for group in @groups {
    affected = @participants().filter(each => {
      @wanted(group.requests, each) is not none and not @done.has(each)
    })

    expect affected.all(each => @prepared.has(each))
    expect affected.any(each => {
      @prepared[each].is_working()
        or (@prepared[each].answer is some(:ask(_)) and @shown is not none)
    })
  }

  if @shown is some(poll) { expect @prepared[poll.participant].answer is some(:ask(_)) }
  expect @shown is none or not @is_shown_settled
  working = @prepared.keys().filter(each => @prepared[each].is_working())
  expect @coordinator.deadline() == (working.map(each => @deadline(each)) + @cutoffs.values()).min()
}

// Returns the oldest request that's forced, or that's insisted on and is to be carried out now.
fn Referee.next_to_force(self) -> Request? {
  @made.first_where(request => {
    cutoff = @cutoffs.get(request) else return @forced.has(request)
    is_agreed = @has_all_agreed(@groups[@group_of(request.target)].requests)
    is_settled = @joined.filter(each => @is_inside(each, request.target)).all(each => {
      @has_agreed(each, request.kind)
        or (@has_objected(each) and (request.kind == :suspend or not @is_unaware_of_quit(each)))
        or @done.has(each)
        or (@has_answered(each) and @keeps_changing(each))
    })

    not is_agreed and (cutoff <= @now or is_settled)
  })
}

fn Referee.cutoff(self, participant: Participant) -> MonotonicTime? {
  @cutoffs.keys().filter(r => @is_inside(participant, r.target)).map(r => @cutoffs[r]).min()
}

fn Referee.is_bound(self, participant: Participant) -> Bool { @cutoff(participant) is not none }

// Whether the insisted requests ask as much of a participant as all of them do.
fn Referee.is_fully_bound(self, participant: Participant) -> Bool {
  @wanted(@cutoffs.keys(), participant) == @asked_of(participant)
}

fn Referee.asked_of(self, participant: Participant) -> Kind? {
  @wanted(@groups[@group_of(participant)].requests, participant)
}

// The deadline that a prepared participant has while it's working.
fn Referee.deadline(self, participant: Participant) -> MonotonicTime {
  @cutoff(participant) else (@now + @prepared[participant].time_left)
}

fn Referee.has_objected(self, participant: Participant) -> Bool {
  @prepared.get(participant)?.answer is some(:object(_))
}

// Whether it has objected to a poll to suspend, and an insisted request asks it to quit.
fn Referee.is_unaware_of_quit(self, participant: Participant) -> Bool {
  @has_objected(participant)
    and @prepared[participant].poll.kind == :suspend
    and @wanted(@cutoffs.keys(), participant) == :quit
}

fn Referee.is_outdated(self, participant: Participant) -> Bool {
  prepared = @prepared[participant]
  prepared.has_changed or @asked_of(participant) != prepared.poll.kind
}

// Whether it has agreed, or has a question that's out of date and isn't on the screen.
fn Referee.has_answered(self, participant: Participant) -> Bool {
  prepared = @prepared.get(participant) else return false
  is_on_screen = @shown == prepared.poll and not @is_shown_settled
  prepared.answer == :agree
    or (prepared.answer is some(:ask(_)) and @is_outdated(participant) and not is_on_screen)
}

// Whether everyone that these requests affect has agreed to them, or is done.
fn Referee.has_all_agreed(self, requests: [Request]) -> Bool {
  @joined.all(each => {
    kind = @wanted(requests, each) else return true
    @has_agreed(each, kind) or @done.has(each)
  })
}

fn Referee.has_all_answered(self, group: Group) -> Bool {
  @joined.all(
    each => @wanted(group.requests, each) is none
      or @has_answered(each)
      or @has_objected(each)
      or @done.has(each)
  )
}

// Whether everyone has answered, and nobody's turn to be reconsulted is still to come.
fn Referee.is_round_over(self, group: Group) -> Bool {
  @has_all_answered(group)
    and not @prepared.any(
      (each, prepared) => prepared.is_in_round and @wanted(group.requests, each) is not none
    )
}

// Whether it has changed after its last allowed reconsultation.
fn Referee.keeps_changing(self, participant: Participant) -> Bool {
  prepared = @prepared.get(participant) else return false
  @asked_of(participant) == prepared.poll.kind
    and prepared.has_changed
    and prepared.reconsults == @limits.reconsults
}

fn Referee.allowance_left(self) -> Duration {
  @limits.allowance - @groups.sum(group => group.granted.micros()) * 1us
}

fn Referee.is_open(self, poll: Poll) -> Bool {
  prepared = @prepared.get(poll.participant) else return false
  prepared.poll == poll
    and not @has_objected(poll.participant)
    and @deadline(poll.participant) > @now
}

fn Referee.has_agreed(self, participant: Participant, kind: Kind) -> Bool {
  prepared = @prepared.get(participant) else return false
  prepared.answer == :agree
    and not prepared.has_changed
    and (prepared.poll.kind == :quit or kind == :suspend)
}

fn Referee.has_question(self, participant: Participant) -> Bool {
  prepared = @prepared.get(participant) else return false
  prepared.answer is some(:ask(_))
    and not prepared.has_changed
    and @asked_of(participant) == prepared.poll.kind
}

// Whether it has objected to more than is insisted on, or has run out of time and isn't bound or
// being forced.
fn Referee.objects(self, participant: Participant) -> Bool {
  prepared = @prepared.get(participant) else return false
  (@has_objected(participant) and not @is_fully_bound(participant))
    or (prepared.time_left <= 0s
      and not @is_bound(participant)
      and @wanted(@forced, participant) is none)
}

// Of those in a participant's close who object, returns the first to join.
fn Referee.first_objector(self, participant: Participant) -> Participant? {
  requests = @groups[@group_of(participant)].requests
  @joined.first_where(each => @wanted(requests, each) is not none and @objects(each))
}

// Of those who keep changing and aren't bound, returns the first to join.
fn Referee.first_restless(self, requests: [Request]) -> Participant? {
  @joined.first_where(each => {
    @wanted(requests, each) is not none and @keeps_changing(each) and not @is_bound(each)
  })
}

fn Referee.is_inside(self, inner: Participant, outer: Participant) -> Bool {
  inner == outer or (@parents[inner] is some(parent) and @is_inside(parent, outer))
}

// What these requests ask of a participant, if they affect it.
fn Referee.wanted(self, requests: [Request], participant: Participant) -> Kind? {
  kinds = requests.filter(r => @is_inside(participant, r.target)).map(r => r.kind)
  if kinds.has(:quit) { :quit } else { kinds.first() }
}

fn Referee.group_of(self, participant: Participant) -> Int {
  @groups.find_where(group => @wanted(group.requests, participant) is not none)
    else panic("no request affects this participant")
}

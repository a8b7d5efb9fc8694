// One participant's part in a close that's in progress.
import ./binding { Binding }
import ./messages { Answer, Cause, Kind, Poll, Question, Reason }

// Tells the closes that are in progress apart.
pub type CloseId = distinct Int

pub type Stage =
  | unpolled
  | thinking
  | saving
  | queued(Question)
  | showing(Question)
  | agreed
  | objected(Text)
  | done  // It's been forced to suspend, which is all that its close asks.

pub type Member {
  pub readonly close: CloseId,
  pub readonly kind: Kind,
  pub readonly stage: Stage = :unpolled,
  pub readonly poll: Poll? = none,         // The latest one. It's none until it's told to prepare.
  pub readonly has_changed: Bool = false,  // Whether it has changed since that poll was sent.
  pub readonly is_reopened: Bool = false,  // Whether it's about to be reconsulted.
  pub readonly reconsults: Int = 0,        // How often a change has had it polled again.
  pub readonly binding: Binding? = none,

  // What was left of its time at `since`. The time only runs down while it's working on a poll, and
  // isn't bound.
  pub readonly time_left: Duration,
  pub readonly since: MonotonicTime = MonotonicTime.distant_past(),
}
  claim (@poll is none) == (@stage is :unpolled | :done)
  claim if @poll is some(poll) {
    @kind.covers(poll.kind)
  } else {
    @reconsults == 0 and not @has_changed
  }
  claim if @stage is :done { @kind == :suspend }
  claim if @is_reopened { @is_stale() and @stage is :agreed | :queued(_) }
  claim @time_left >= 0s

pub fn Member.new(
  close: CloseId,
  kind: Kind,
  reply_time: Duration,
  binding: Binding? = none,
) -> Member {
  proved require reply_time > 0s

  Member { close, kind, binding, time_left: reply_time }
}

// Returns what a forced suspend leaves of it. It's done, unless it's asked to quit. Whenever it's
// next polled, it starts over, as though it had never been told to prepare.
pub fn Member.after_forced_suspend(self, reply_time: Duration) -> Member {
  proved require reply_time > 0s

  stage: Stage = if @kind == :quit { :unpolled } else { :done }
  Member { close: @close, kind: @kind, stage, time_left: reply_time }
}

// Returns what a cancellation leaves of it, given that it's bound. If it was asked for more than is
// insisted on, it starts over.
pub fn Member.after_cancellation(self, reply_time: Duration) -> Member {
  proved require reply_time > 0s

  binding = @binding else return self
  if @is_fully_bound() { self } else { Member.new(@close, binding.kind, reply_time, binding) }
}

pub fn Member.is_bound(self) -> Bool { @binding is not none }

// Whether all that its close asks of it is insisted on, so that no cancellation affects it.
pub fn Member.is_fully_bound(self) -> Bool { @binding?.kind == @kind }

pub fn Member.is_done(self) -> Bool { @stage is :done }

pub fn Member.is_prepared(self) -> Bool { @poll is not none }

// Whether it isn't bound, and has to be polled.
pub fn Member.needs_unbound_poll(self) -> Bool {
  (@stage is :unpolled or @is_reopened) and not @is_bound()
}

// Whether it's bound, and has to be polled again. It doesn't wait to be reopened.
pub fn Member.is_owed_reconsult(self, max_reconsults: Int) -> Bool {
  if not @is_stale() { return false }
  binding = @binding else return false
  if @has_objected() { return not @has_objected_to(binding.kind) }
  @has_answered() and not @keeps_changing(max_reconsults)
}

// Whether it's told to carry on if this close is canceled.
pub fn Member.carries_on(self, close: CloseId) -> Bool {
  @close == close and @is_prepared() and not @is_fully_bound()
}

pub fn Member.has_agreed_to(self, kind: Kind) -> Bool {
  @stage is :agreed and not @has_changed and @poll is some(poll) and poll.kind.covers(kind)
}

// Says why it hasn't agreed to this kind of close, or returns none if it has.
pub fn Member.holdout_reason(self, kind: Kind) -> Reason? {
  match @stage {
    :agreed => if @has_agreed_to(kind) { none } else { :outdated }
    :objected(words) => :objected(words)
    :saving => :saving
    :queued(_) | :showing(_) => :asking
    :unpolled | :thinking | :done => :silent
  }
}

// Whether its close may be torn down without hearing any more from it.
pub fn Member.is_ready(self) -> Bool { @has_agreed_to(@kind) or @is_done() }

// Whether its latest poll is out of date, because it has changed or a suspend has become a quit.
pub fn Member.is_stale(self) -> Bool {
  @has_changed or (@poll is some(poll) and poll.kind != @kind)
}

// Whether a change is all that has put its poll out of date, so that the next would repeat it.
pub fn Member.needs_repeat(self) -> Bool { @has_changed and @poll?.kind == @kind }

// Whether it has changed again after the last reconsultation that it's allowed.
pub fn Member.keeps_changing(self, max_reconsults: Int) -> Bool {
  @needs_repeat() and @reconsults >= max_reconsults
}

// Whether it has changed, and has just one reconsultation left.
pub fn Member.needs_last_repeat(self, max_reconsults: Int) -> Bool {
  @needs_repeat() and @reconsults < max_reconsults and @reconsults + 1 == max_reconsults
}

// Whether it has finished answering, though perhaps to a poll that's out of date. A question that
// went out of date in the queue is dropped, or the user would have to answer twice.
pub fn Member.has_answered(self) -> Bool {
  @stage is :agreed | :done or (@stage is :queued(_) and @is_stale())
}

// Whether its close has yet to hear from it. Nobody waits for an objector, whose answer is final.
// This is what a bound participant's last reconsultation waits for.
pub fn Member.is_awaited(self) -> Bool { not (@has_answered() or @has_objected()) }

// Whether its close's round of polls isn't over, because it's awaited or is about to be
// reconsulted. Until then, no new round begins, and nobody is blamed for changing too often.
//
// A last reconsultation can't wait for this. Two members that were reopened and then bound would
// each wait for the other.
pub fn Member.holds_up_round(self) -> Bool { @is_awaited() or @is_reopened }

// Whether an insisted request of this kind has nothing more to wait for from it.
pub fn Member.is_settled(self, kind: Kind, max_reconsults: Int) -> Bool {
  @has_agreed_to(kind)
    or @has_objected_to(kind)
    or @is_done()
    or (@has_answered() and @keeps_changing(max_reconsults))
}

pub fn Member.has_question(self) -> Bool { @stage is :queued(_) and not @is_stale() }

pub fn Member.is_working(self) -> Bool { @stage is :thinking | :saving }

// Returns when its time runs out, or none if its time isn't running.
pub fn Member.deadline(self) -> MonotonicTime? {
  if @binding is some(binding) { return binding.cutoff }
  if @is_working() { @since + @time_left } else { none }
}

pub fn Member.has_objected(self) -> Bool { @stage is :objected(_) }

// An objection to quitting answers for suspending too, but not the other way around.
pub fn Member.has_objected_to(self, kind: Kind) -> Bool {
  @has_objected() and @poll is some(poll) and poll.kind.covers(kind)
}

// Whether it has objected to something that can be canceled.
pub fn Member.has_vetoed(self) -> Bool { @has_objected() and not @is_fully_bound() }

pub fn Member.is_late(self, now: MonotonicTime) -> Bool {
  @deadline() is some(deadline) and deadline <= now
}

// Running out of time counts as an objection, unless it's bound.
pub fn Member.objects(self, now: MonotonicTime) -> Bool {
  @has_vetoed() or (@is_working() and not @is_bound() and @is_late(now))
}

// Says why it objects, given that it does.
pub fn Member.cause(self) -> Cause {
  match @stage {
    :objected(reason) => :objected(reason)
    :saving => :save_timed_out
    else => :timed_out
  }
}

// An objection is the final answer to its poll. Until then, a later answer replaces an earlier one.
pub fn Member.may_answer(self, poll: Poll, now: MonotonicTime) -> Bool {
  @poll == poll and not @has_objected() and not @is_late(now)
}

// Its time isn't renewed. It runs on from what's left, with any top-up.
pub fn Member.begin_poll(edit self, poll: Poll, now: MonotonicTime) {
  proved require poll.kind == @kind

  if @needs_repeat() { @reconsults += 1 }
  @since = now
  @poll = poll
  @stage = :thinking
  @has_changed = false
  @is_reopened = false
}

// A poll that's under way is left to finish, so that an objection to it is still heard.
pub fn Member.note_change(edit self) {
  if @is_done() { @stage = :unpolled }
  if @is_prepared() { @has_changed = true }
}

// Adds another request for it. Quitting outranks suspending, and needs an agreement of its own.
pub fn Member.add_kind(edit self, kind: Kind) {
  if @is_done() { @stage = :unpolled }
  if not @kind.covers(kind) { @kind = kind }
}

pub fn Member.merge_into(edit self, close: CloseId) {
  claim self == (old self).with_close(close)

  @close = close
}

pub fn Member.bind(edit self, binding: Binding?) { @binding = binding }

pub fn Member.extend(edit self, extension: Duration) {
  proved require extension >= 0s

  @time_left += extension
}

// Makes it due for another poll, if its answer is out of date.
pub fn Member.reopen(edit self) {
  if @is_stale() and @has_answered() { @is_reopened = true }
}

pub fn Member.record(edit self, take answer: Answer, now: MonotonicTime) {
  proved require @is_prepared() and not @is_late(now)

  if not @is_bound() and @deadline() is some(deadline) { @time_left = deadline - now }
  @since = now
  @is_reopened = false
  @stage = match take answer {
    :agree => :agreed
    :object(reason) => :objected(reason)
    :saving => :saving
    :ask(question) => :queued(question)
  }
}

pub fn Member.show_question(edit self) -> Question {
  proved require @has_question()

  :queued(question) = copy @stage else panic("only a queued question is shown")
  @stage = :showing(question)
  question
}

// It has the user's choice, so it's working on its poll again.
pub fn Member.note_choice(edit self, now: MonotonicTime) {
  proved require @stage is :showing(_)

  @since = now
  @stage = :thinking
}

pub fn Member.hide_question(edit self) {
  if @stage is :showing(question) { @stage = :queued(question) }
}

// These say what `add_kind`, `merge_into`, `bind` and `reopen` make of a member, for the Roster's
// claims.

pub spec fn Member.with_kind(self, kind: Kind) -> Member {
  stage: Stage = if @is_done() { :unpolled } else { @stage }
  Member { ..self, stage, kind: if @kind.covers(kind) { @kind } else { kind } }
}

pub spec fn Member.with_close(self, close: CloseId) -> Member { Member { ..self, close } }

pub spec fn Member.with_binding(self, binding: Binding?) -> Member { Member { ..self, binding } }

pub spec fn Member.reopened(self) -> Member {
  if @is_stale() and @has_answered() { Member { ..self, is_reopened: true } } else { self }
}

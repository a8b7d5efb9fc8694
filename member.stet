// One participant's part in a close that's in progress.
import ./messages { Answer, Cause, Kind, Poll }

// Tells the closes that are in progress apart.
pub type CloseId = distinct Int

pub type Stage =
  | due  // It has to be polled.
  | thinking
  | agreed
  | objected(Text)

pub type Member {
  pub close: CloseId,
  pub readonly kind: Kind,
  pub readonly stage: Stage = :due,
  pub readonly poll: Poll? = none,      // The latest one. It's none until it's told to prepare.
  pub readonly is_stale: Bool = false,  // Something has changed since that poll was sent.
}

pub fn Member.new(close: CloseId, kind: Kind) -> Member { Member { close, kind } }

pub fn Member.is_prepared(self) -> Bool { @poll is not none }

pub fn Member.has_agreed(self) -> Bool { @stage is :agreed and not @is_stale }

// Whether it has finished answering, though perhaps to a poll that's out of date.
pub fn Member.has_answered(self) -> Bool { @stage is :agreed }

// Returns why its close has to be canceled, if it does.
pub fn Member.objection(self) -> Cause? {
  if @stage is :objected(reason) { :objected(reason) } else { none }
}

// An objection is final. Until then, a later answer replaces an earlier one.
pub fn Member.may_answer(self, poll: Poll) -> Bool { @poll == poll and @objection() is none }

pub fn Member.begin_poll(edit self, poll: Poll) {
  @poll = poll
  @stage = :thinking
  @is_stale = false
}

// A poll that's under way is left to finish, so that an objection to it is still heard.
pub fn Member.note_change(edit self) { @is_stale = true }

// Adds another request for it. Quitting outranks suspending, and needs an agreement of its own.
pub fn Member.add_kind(edit self, kind: Kind) {
  if kind == :quit and @kind == :suspend {
    @kind = :quit
    @is_stale = true
  }
}

// Makes it due for another poll, if its answer is out of date.
pub fn Member.reopen(edit self) {
  if @is_stale { @stage = :due }
}

pub fn Member.record(edit self, take answer: Answer) {
  @stage = match take answer {
    :agree => :agreed
    :object(reason) => :objected(reason)
  }
}

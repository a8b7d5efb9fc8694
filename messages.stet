// What a coordinator and its caller say to each other.
import ./tree { Participant }

// After `quit`, a participant is no longer registered. After `suspend`, it still is.
pub type Kind = suspend | quit

// Quitting satisfies a request to suspend, but not the other way around.
internal fn Kind.covers(self, other: Kind) -> Bool { self == :quit or other == :suspend }

// A request to close a participant and everything inside it.
pub type Request {
  internal number: Int,
  pub readonly target: Participant,
  pub readonly kind: Kind,
  pub readonly cutoff: MonotonicTime?,  // It only has one if the caller insisted on it.
}

pub Request is Equal

internal fn Request.new(
  number: Int,
  target: Participant,
  kind: Kind,
  cutoff: MonotonicTime? = none,
) -> Request {
  Request { number, target, kind, cutoff }
}

internal spec fn Request.asks(
  self,
  target: Participant,
  kind: Kind,
  cutoff: MonotonicTime?,
) -> Bool {
  @target == target and @kind == kind and @cutoff == cutoff
}

internal fn Request.is_insisted(self) -> Bool { @cutoff is not none }

internal fn Request.is_cut_off(self, now: MonotonicTime) -> Bool {
  @cutoff is some(cutoff) and cutoff <= now
}

// Asks one participant whether it may be closed. An answer has to quote its poll, so that a late
// answer to an earlier one isn't taken for agreement.
pub type Poll {
  internal number: Int,
  pub readonly participant: Participant,
  pub readonly kind: Kind,
}

pub Poll is Equal

internal fn Poll.new(number: Int, participant: Participant, kind: Kind) -> Poll {
  Poll { number, participant, kind }
}

pub type Answer =
  | agree          // Nothing would be lost.
  | object(Text)   // The close has to be canceled, for this reason.
  | saving         // It's saving its work, and will answer again. Its time keeps running.
  | ask(Question)  // It needs the user's decision. Its time stops until the choice or an answer.

// The coordinator only decides when a question is shown. It doesn't look inside.
pub data Question { text: Text, choices: List<Text> = [] }

// Something that the caller has to do.
pub type Notice =
  | prepare(Poll)         // Tell the participant to prepare, and bring back its answer.
  | reconsult(Poll)       // It's already prepared, but its answer is out of date. Ask it again.
  | show(Poll, Question)  // Ask the user, call `note_choice`, and pass the choice on.
  | dismiss(Poll)         // Take that question down, if it's still up. One follows each `show`.
  | close(Teardown)
  | cancel(Cancellation)

// Tell each step's participant to close, in order. Children come before their parents, and
// otherwise the last to register comes first. `requests` are the ones that this fulfills. Unless it
// comes of `force`, it leaves out those who are done with its close, as they're already suspended.
pub data Teardown {
  requests: List<Request>,
  steps: List<Step>,
  is_forced: Bool,
  holdouts: List<Holdout> = [],  // Those in `steps` who hadn't agreed, in the same order.
}

internal spec fn Teardown.has(self, participant: Participant) -> Bool {
  any step in @steps { step.participant == participant }
}

internal spec fn Teardown.closes(self, participant: Participant, kind: Kind) -> Bool {
  any step in @steps { step.participant == participant and step.kind == kind }
}

pub data Step { participant: Participant, kind: Kind }

pub data Holdout { participant: Participant, name: Text, reason: Reason }

// What a holdout last answered to its latest poll.
pub type Reason =
  | objected(Text)
  | saving
  | asking    // Its question may or may not have been shown.
  | outdated  // It agreed, but has changed since that poll, or only agreed to suspend.
  | silent    // It wasn't polled, or hasn't answered since its poll or the user's choice.

// Tell each of `carry_on` to carry on. They're the ones that were told to prepare, parents first,
// apart from those who are still bound to do the same. `requests` are the close's ordinary ones.
pub data Cancellation {
  requests: List<Request>,
  objector: Participant,
  objector_name: Text,
  cause: Cause,
  carry_on: List<Participant>,
}

pub type Cause =
  | objected(Text)
  | timed_out
  | save_timed_out
  | kept_changing  // It changed again, after as many reconsultations as the Limits allow.

Cancellation is Shown {
  fn text(self) -> Text {
    match @cause {
      :objected(reason) => "{@objector_name} objected: {reason}"
      :timed_out => "{@objector_name} didn't answer in time"
      :save_timed_out => "{@objector_name} didn't finish saving in time"
      :kept_changing => "{@objector_name} kept changing"
    }
  }
}

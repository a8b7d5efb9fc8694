// A small editor for the tests to close. It refers to participants by name, and writes each notice
// as a line of text.
//
//     app
//       window
//         notes
//         draft
//       terminal
import closing {
  Answer, Coordinator, Holdout, Kind, Limits, Notice, Participant, Poll, Question, Request,
}
import random

pub type Editor {
  pub coordinator: Coordinator,
  pub now: MonotonicTime = MonotonicTime.distant_past(),
  participants: Map<Text, Participant> = Map(),
  names: Map<Participant, Text> = Map(),
  pub readonly polls: Map<Text, Poll> = Map(),  // Each participant's latest.
  pub readonly ended: List<Request> = [],
  pub readonly holdouts: Text = "",  // The latest teardown's.
}

// Returns the time that's this long after an Editor starts.
pub fn time_at(elapsed: Duration) -> MonotonicTime { MonotonicTime.distant_past() + elapsed }

pub fn Editor.new(limits: Limits = Limits {}) -> Editor {
  var editor = Editor { coordinator: Coordinator.new(limits) }
  editor.register("app", none)
  editor.register("window", "app")
  editor.register("notes", "window")
  editor.register("draft", "window")
  editor.register("terminal", "app")
  editor
}

// Returns an editor that has only the window, and notes inside it.
pub fn Editor.with_one_document(limits: Limits = Limits {}) -> Editor {
  var editor = Editor { coordinator: Coordinator.new(limits) }
  editor.register("window", none)
  editor.register("notes", "window")
  editor
}

// Returns an editor that has only the window, and notes and draft inside it.
pub fn Editor.with_two_documents(limits: Limits = Limits {}) -> Editor {
  var editor = Editor.with_one_document(limits)
  editor.register("draft", "window")
  editor
}

// Registers `count` more parts, each inside a random one of those before it, and returns their
// names.
pub fn Editor.register_at_random(edit self, edit rng: random.Rng, count: Int) -> List<Text> {
  parts = List.filled_by(count, number => "part{number}")
  for name in parts {
    earlier = @participants.keys()
    @register(name, earlier[rng.below(earlier.size)])
  }

  parts
}

pub fn Editor.id(self, name: Str) -> Participant { @participants[name] }

pub fn Editor.register(edit self, name: Str, parent: Str?) {
  participant = @coordinator.register(name, parent.map(outer => @id(outer)))
  @participants[name] = participant
  @names[participant] = name
}

pub fn Editor.request(edit self, name: Str, kind: Kind) -> ignorable Request {
  @coordinator.request(@id(name), kind)
}

// The cutoff is measured from the start.
pub fn Editor.insist(edit self, name: Str, kind: Kind, cutoff: Duration) -> ignorable Request {
  @coordinator.insist(@id(name), kind, time_at(cutoff))
}

pub fn Editor.cutoff(self, name: Str) -> MonotonicTime? { @coordinator.cutoff(@id(name)) }

pub fn Editor.force(edit self, name: Str, kind: Kind) -> ignorable Request {
  @coordinator.force(@id(name), kind)
}

pub fn Editor.answer(edit self, name: Str, answer: Answer) -> ignorable Bool {
  @coordinator.answer(@polls[name], answer, @now)
}

pub fn Editor.ask(edit self, name: Str, text: Str) { expect @answer(name, :ask(Question { text })) }

pub fn Editor.choose(edit self, name: Str) -> ignorable Bool {
  @coordinator.note_choice(@polls[name], @now)
}

pub fn Editor.extend(edit self, name: Str, wanted: Duration) -> Duration {
  @coordinator.extend(@polls[name], wanted, @now)
}

pub fn Editor.change(edit self, name: Str) { @coordinator.note_change(@id(name)) }

// Has each of the named participants agree.
pub fn Editor.agree(edit self, names: Str) {
  for name in names.words() { expect @answer(name, :agree) }
}

// Takes one notice.
pub fn Editor.next(edit self) -> Text? { @receive(try @coordinator.next(@now)) }

// Takes all of the notices.
pub fn Editor.notices(edit self) -> ignorable Text {
  var lines = List<Text>()
  while @next() is some(line) { lines.push(line) }
  lines.join("; ")
}

// Takes one notice, and handles it at once. If it's a poll, `respond` gets its participant, and
// whether it's the first. If it's a question, the user chooses, and its participant agrees.
pub fn Editor.step(edit self, respond: fn(edit Editor, Str, Bool)) -> Text? {
  notice = try @coordinator.next(@now)
  line = @receive(notice)
  match notice {
    :prepare(poll) | :reconsult(poll) =>
      respond(edit self, @names[poll.participant], notice is :prepare(_))
    :show(poll, _) => {
      name = @names[poll.participant]
      expect @choose(name)
      @agree(name)
    }
    :dismiss(_) | :close(_) | :cancel(_) => {}
  }

  line
}

// Takes steps until there are no more notices, and returns them.
pub fn Editor.run(edit self, respond: fn(edit Editor, Str, Bool)) -> ignorable List<Text> {
  var lines = List<Text>()
  while @step(respond) is some(line) { lines.push(line) }
  lines
}

fn Editor.receive(edit self, notice: Notice) -> Text {
  match notice {
    :prepare(poll) => "prepare {@keep(poll)}"
    :reconsult(poll) => "reconsult {@keep(poll)}"
    :show(poll, question) => "show {@names[poll.participant]}: {question.text}"
    :dismiss(poll) => "dismiss {@names[poll.participant]}"
    :close(teardown) => {
      @ended.extend(teardown.requests)
      @holdouts = teardown.holdouts.map(holdout => @describe(holdout)).join(", ")
      steps = teardown.steps.map(step => "{step.kind.name} {@names[step.participant]}").join(", ")
      if teardown.is_forced { "forced: {steps}" } else { steps }
    }
    :cancel(cancellation) => {
      @ended.extend(cancellation.requests)
      expect @names[cancellation.objector] == cancellation.objector_name
      "{cancellation}, so carry on {cancellation.carry_on.map(each => @names[each]).join(" ")}"
    }
  }
}

fn Editor.describe(self, holdout: Holdout) -> Text {
  expect @names[holdout.participant] == holdout.name
  reason: Text = match holdout.reason {
    :objected(words) => "objected: {words}"
    :saving => "saving"
    :asking => "asking"
    :outdated => "outdated"
    :silent => "silent"
  }

  "{holdout.name} ({reason})"
}

fn Editor.keep(edit self, poll: Poll) -> Text {
  name = @names[poll.participant]
  @polls[name] = poll
  "{name} to {poll.kind.name}"
}

// An editor that's asked to quit twice. The first time, the user cancels. The second time, they
// save, and the save changes the window, which had already agreed.
import closing { Coordinator, Notice, Participant, Poll, Question }

type Part { name: Text, is_unsaved: Bool }

// A save that's going on in the background.
type Save { poll: Poll, ends: MonotonicTime }

type Editor {
  coordinator: Coordinator,
  parts: Map<Participant, Part> = Map(),
  window: Participant? = none,
  save: Save? = none,
  now: MonotonicTime,
}

fn Editor.open(
  edit self,
  name: Str,
  parent: Participant?,
  is_unsaved: Bool = false,
) -> Participant {
  participant = @coordinator.register(name, parent)
  @parts[participant] = Part { name, is_unsaved }
  participant
}

// Runs until the request has ended. The user gives `choice` in reply to any question.
fn Editor.quit(edit self, target: Participant, choice: Str) {
  @coordinator.request(target, :quit)
  loop {
    while @coordinator.next(@now) is some(notice) { @handle(notice, choice) }

    // A real program would wait here, for its next event or for the deadline.
    deadline = @coordinator.deadline() else return
    @now = min(deadline, @save?.ends else deadline)
    if @save?.ends == @now and @save.take() is some(save) { @finish_saving(save.poll) }
  }
}

fn Editor.handle(edit self, notice: Notice, choice: Str) {
  match notice {
    :prepare(poll) => @consult(poll, "agrees")
    :reconsult(poll) => @consult(poll, "has changed, and agrees again")
    :show(poll, question) => {
      Console.print("\"{question.text}\" [{question.choices.join("/")}] {choice}")
      if @coordinator.note_choice(poll, @now) { @decide(poll, choice) }
    }
    :dismiss(_) => {}
    :close(teardown) => for step in teardown.steps { @say(step.participant, "closes") }
    :cancel(cancellation) => {
      Console.print("{cancellation}")
      for participant in cancellation.carry_on { @say(participant, "carries on") }
    }
  }
}

fn Editor.consult(edit self, poll: Poll, agreement: Str) {
  part = @parts[poll.participant]
  if part.is_unsaved {
    question = Question { text: "Save {part.name}?", choices: ["Save", "Discard", "Cancel"] }
    @coordinator.answer(poll, :ask(question), @now)
  } else {
    @say(poll.participant, agreement)
    @coordinator.answer(poll, :agree, @now)
  }
}

fn Editor.decide(edit self, poll: Poll, choice: Str) {
  match choice {
    "Save" => {
      granted = @coordinator.extend(poll, 10s, @now)
      @say(poll.participant, "starts saving, with {granted} more to do it in")
      @save = Save { poll, ends: @now + 8s }
      @coordinator.answer(poll, :saving, @now)
    }
    "Discard" => @coordinator.answer(poll, :agree, @now)
    else => @coordinator.answer(poll, :object("the user canceled"), @now)
  }
}

fn Editor.finish_saving(edit self, poll: Poll) {
  @parts[poll.participant].is_unsaved = false
  @say(poll.participant, "is saved, and agrees")

  // The window keeps a list of recent files.
  if @window is some(window) { @coordinator.note_change(window) }
  @coordinator.answer(poll, :agree, @now)
}

fn Editor.say(self, participant: Participant, what: Str) {
  Console.print("{@parts[participant].name} {what}")
}

fn main() {
  var editor = Editor { coordinator: Coordinator.new(), now: Clock.monotonic() }
  window = editor.open("window", none)
  editor.window = window
  _ = editor.open("notes.txt", window, is_unsaved: true)
  _ = editor.open("terminal", window)

  editor.quit(window, "Cancel")
  Console.print("")
  editor.quit(window, "Save")
}

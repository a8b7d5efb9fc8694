import ./editor { Editor }

test "silence until the deadline cancels the close" {
  var editor = Editor()
  expect editor.coordinator.deadline() is none
  editor.request("window", :quit)
  editor.notices()
  editor.agree("draft window")
  expect editor.coordinator.deadline() == editor.now + 5s
  editor.now += 5s - 1us
  expect editor.notices() == ""
  editor.now += 1us
  expect editor.notices() == "notes didn't answer in time, so carry on window notes draft"
  expect editor.coordinator.deadline() is none
}

test "a late answer doesn't count, even if the caller hasn't noticed the deadline yet" {
  var editor = Editor()
  editor.request("notes", :quit)
  editor.notices()
  editor.now += 5s
  expect not editor.answer("notes", :agree)
  expect editor.notices() == "notes didn't answer in time, so carry on notes"
}

test "each participant's time starts when it's polled" {
  var editor = Editor()
  editor.request("window", :quit)
  for name in ["draft", "notes", "window"] {
    expect editor.next() == "prepare {name} to quit"
    editor.now += 4s
    editor.agree(name)
  }

  expect editor.notices() == "quit draft, quit notes, quit window"
}

test "a participant that keeps changing runs out of time" {
  var editor = Editor()
  editor.request("terminal", :quit)
  editor.notices()
  for _ in 0..4 {
    editor.now += 1s
    editor.change("terminal")
    editor.agree("terminal")
    expect editor.notices() == "reconsult terminal to quit"
  }

  editor.now += 1s
  expect editor.notices() == "terminal didn't answer in time, so carry on terminal"
}

test "repeating a request doesn't put off the deadline" {
  var editor = Editor()
  editor.request("notes", :quit)
  editor.notices()
  editor.now += 4s
  editor.request("notes", :quit)
  editor.notices()
  expect editor.coordinator.deadline() == editor.now + 1s
}

test "a time from the past doesn't win any back" {
  var editor = Editor()
  editor.now += 1h
  editor.request("notes", :quit)
  editor.notices()
  deadline = editor.coordinator.deadline()
  editor.now -= 1m
  editor.change("notes")
  editor.agree("notes")
  editor.now += 1m
  expect editor.notices() == "reconsult notes to quit"
  expect editor.coordinator.deadline() == deadline
}

type Call = answer | extend | next

// Gives the coordinator the time, by a call that has no other effect.
fn tell_time(edit editor: Editor, call: Call) {
  match call {
    :answer => _ = editor.answer("terminal", :agree)
    :extend => _ = editor.extend("terminal", 0s)
    :next => _ = editor.next()
  }
}

// Returns an editor whose terminal has a poll to quote, which may or may not be open.
fn editor_with_poll(is_open: Bool) -> Editor {
  var editor = Editor()
  editor.request("terminal", :suspend)
  editor.notices()
  if is_open { editor.ask("terminal", "Stop the build?") } else { editor.agree("terminal") }
  editor.notices()
  editor
}

test "a poll starts at the latest time that any call has given" {
  var editor = editor_with_poll(each(false, true))
  latest = editor.now + 1h
  editor.now = latest
  tell_time(edit editor, each(Call.all))
  editor.now -= 1m
  tell_time(edit editor, each(Call.all))
  editor.notices()
  editor.request("notes", :quit)
  expect editor.notices() == "prepare notes to quit"
  expect editor.coordinator.deadline() == latest + 5s
}

test "once any call has given the deadline, an earlier time is too late as well" {
  var editor = editor_with_poll(each(false, true))
  editor.request("notes", :quit)
  editor.notices()
  editor.now += 5s
  tell_time(edit editor, each(Call.answer, Call.extend))
  editor.now -= 1s
  expect editor.extend("notes", 10s) == 0s
  expect not editor.answer("notes", :agree)
  expect editor.notices().contains("notes didn't answer in time, so carry on notes")
}

import ./editor { Editor }

test "silence until the deadline cancels the close" {
  var editor = Editor()
  expect editor.coordinator.deadline() is none
  editor.request("window", :quit)
  editor.notices()
  editor.agree("draft window")
  expect editor.coordinator.deadline() == editor.now + 5s
  editor.now += 5s - 1us
  expect editor.notices() == ""
  editor.now += 1us
  expect editor.notices() == "notes didn't answer in time, so carry on window notes draft"
  expect editor.coordinator.deadline() is none
}

test "a late answer doesn't count, even if the caller hasn't noticed the deadline yet" {
  var editor = Editor()
  editor.request("notes", :quit)
  editor.notices()
  editor.now += 5s
  expect not editor.answer("notes", :agree)
  expect editor.notices() == "notes didn't answer in time, so carry on notes"
}

test "each participant's time starts when it's polled" {
  var editor = Editor()
  editor.request("window", :quit)
  for name in ["draft", "notes", "window"] {
    expect editor.next() == "prepare {name} to quit"
    editor.now += 4s
    editor.agree(name)
  }

  expect editor.notices() == "quit draft, quit notes, quit window"
}

test "a participant that keeps changing runs out of time" {
  var editor = Editor()
  editor.request("terminal", :quit)
  editor.notices()
  for _ in 0..4 {
    editor.now += 1s
    editor.change("terminal")
    editor.agree("terminal")
    expect editor.notices() == "reconsult terminal to quit"
  }

  editor.now += 1s
  expect editor.notices() == "terminal didn't answer in time, so carry on terminal"
}

test "repeating a request doesn't put off the deadline" {
  var editor = Editor()
  editor.request("notes", :quit)
  editor.notices()
  editor.now += 4s
  editor.request("notes", :quit)
  editor.notices()
  expect editor.coordinator.deadline() == editor.now + 1s
}

test "a time from the past doesn't win any back" {
  var editor = Editor()
  editor.now += 1h
  editor.request("notes", :quit)
  editor.notices()
  deadline = editor.coordinator.deadline()
  editor.now -= 1m
  editor.change("notes")
  editor.agree("notes")
  editor.now += 1m
  expect editor.notices() == "reconsult notes to quit"
  expect editor.coordinator.deadline() == deadline
}

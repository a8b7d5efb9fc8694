import ./editor { Editor }

test "a participant gets more time, saves its work, and then agrees" {
  var editor = Editor()
  editor.request("notes", :quit)
  editor.notices()
  editor.now += 1s
  expect editor.extend("notes", 10s) == 10s
  expect editor.answer("notes", :saving)
  expect editor.coordinator.deadline() == editor.now + 14s
  editor.now += 13s
  expect editor.notices() == ""
  editor.agree("notes")
  expect editor.notices() == "quit notes"
}

test "a save that overruns cancels the close, however often it's reported" {
  var editor = Editor()
  editor.request("notes", :quit)
  editor.notices()
  for _ in 0..5 {
    expect editor.answer("notes", :saving)
    editor.now += 1s
  }

  expect editor.notices() == "notes didn't finish saving in time, so carry on notes"
}

test "extensions come out of one allowance, which is whole again when the close ends" {
  var editor = Editor()
  editor.request("window", :quit)
  editor.notices()
  expect editor.extend("notes", 20s) == 20s
  expect editor.extend("draft", Duration.from_seconds(Int.max_value())) == 10s
  expect editor.extend("window", 1us) == 0s
  editor.now += 5s
  expect editor.notices() == "window didn't answer in time, so carry on window notes draft"
  expect editor.coordinator.allowance_left() == 30s
}

test "merging closes doesn't make the allowance go further" {
  var editor = Editor()
  editor.request("notes", :quit)
  editor.request("draft", :quit)
  editor.notices()
  expect editor.extend("notes", 20s) == 20s and editor.extend("draft", 20s) == 10s
  editor.request("window", :quit)
  editor.notices()
  expect editor.extend("window", 20s) == 0s
  editor.agree("notes draft window")
  editor.notices()
  expect editor.coordinator.allowance_left() == 30s
}

test "nothing is granted for a negative time, or too late" {
  var editor = Editor()
  editor.request("window", :quit)
  editor.notices()
  expect editor.extend("window", -1s) == 0s
  editor.now += 5s
  expect editor.extend("notes", 1s) == 0s
  expect editor.coordinator.allowance_left() == 30s
  editor.notices()
  expect editor.extend("notes", 1s) == 0s
}

test "a participant that has agreed can still get time for a late save" {
  var editor = Editor()
  editor.request("window", :quit)
  editor.notices()
  editor.agree("notes draft window")
  editor.change("notes")
  editor.change("draft")
  expect editor.extend("draft", 1s) == 1s
  expect editor.next() == "reconsult draft to quit"
  expect editor.extend("notes", 1s) == 1s
}

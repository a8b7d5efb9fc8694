import ./editor { Editor }

test "questions are shown one at a time, even from separate closes" {
  var editor = Editor()
  editor.request("notes", :quit)
  editor.request("terminal", :quit)
  editor.notices()
  editor.ask("notes", "Save?")
  editor.ask("terminal", "Stop the build?")
  expect editor.notices() == "show notes: Save?"
  editor.answer("notes", :saving)
  expect editor.notices() == "dismiss notes; show terminal: Stop the build?"
  editor.agree("terminal")
  expect editor.notices() == "dismiss terminal; quit terminal"
}

test "a follow-up question keeps its participant's place in the queue" {
  var editor = Editor()
  editor.request("window", :quit)
  editor.notices()
  editor.ask("notes", "Save?")
  editor.ask("draft", "Save?")
  expect editor.notices() == "show draft: Save?"
  editor.ask("draft", "Under what name?")
  expect editor.notices() == "dismiss draft; show draft: Under what name?"
}

test "once the user cancels, the questions that were waiting are never shown" {
  var editor = Editor()
  editor.request("window", :quit)
  editor.notices()
  editor.ask("draft", "Save?")
  editor.ask("notes", "Save?")
  editor.notices()
  editor.answer("draft", :object("canceled"))
  expect editor.notices()
    == "dismiss draft; draft objected: canceled, so carry on window notes draft"
}

test "a question is taken down before its close is canceled, and not for another close" {
  var editor = Editor()
  editor.request("window", :quit)
  editor.request("terminal", :quit)
  editor.notices()
  editor.ask("draft", "Save?")
  editor.notices()
  editor.answer("terminal", :object("busy"))
  expect editor.notices() == "terminal objected: busy, so carry on terminal"
  editor.answer("notes", :object("printing"))
  expect editor.notices()
    == "dismiss draft; notes objected: printing, so carry on window notes draft"
}

test "waiting for the user doesn't use up a participant's time" {
  var editor = Editor()
  editor.request("window", :quit)
  editor.notices()
  editor.now += 2s
  editor.agree("window")
  editor.ask("draft", "Save?")
  editor.ask("notes", "Save?")
  editor.notices()
  expect editor.coordinator.deadline() is none
  editor.now += 24h
  expect editor.notices() == ""
  expect editor.extend("draft", 10s) == 10s
  editor.answer("draft", :saving)
  expect editor.coordinator.deadline() == editor.now + 13s
}

test "a question that goes out of date in the queue isn't shown" {
  var editor = Editor()
  editor.request("window", :quit)
  editor.notices()
  editor.ask("draft", "Save?")
  editor.ask("notes", "Save 1 edit?")
  editor.notices()
  editor.change("notes")
  editor.agree("draft window")
  expect editor.notices() == "dismiss draft; reconsult notes to quit"
  editor.ask("notes", "Save 2 edits?")
  expect editor.notices() == "show notes: Save 2 edits?"
}

test "the user's decision doesn't cover a change made while the question was up" {
  var editor = Editor()
  editor.request("notes", :quit)
  editor.notices()
  editor.ask("notes", "Discard?")
  editor.notices()
  editor.change("notes")
  expect editor.notices() == ""
  editor.agree("notes")
  expect editor.notices() == "dismiss notes; reconsult notes to quit"
}

test "answering for a participant when the user chooses keeps it from hanging its close" {
  var editor = Editor()
  editor.request("notes", :quit)
  editor.request("terminal", :quit)
  editor.notices()
  editor.ask("notes", "Save?")
  editor.ask("terminal", "Stop the build?")
  expect editor.notices() == "show notes: Save?"
  editor.now += 1h
  editor.answer("notes", :saving)
  expect editor.notices() == "dismiss notes; show terminal: Stop the build?"
  editor.now += 5s
  expect editor.notices() == "notes didn't finish saving in time, so carry on notes"
}

import closing { Gone }
import ./editor { Editor }

test "once everyone affected agrees, children close before their parents" {
  var editor = Editor()
  request = editor.request("window", :quit)
  expect editor.notices() == "prepare draft to quit; prepare notes to quit; prepare window to quit"
  editor.agree("window draft")
  expect editor.notices() == ""
  editor.agree("notes")
  expect editor.notices() == "quit draft, quit notes, quit window"
  expect editor.ended == [request]
}

test "a participant that has quit is gone, and a suspended one isn't" {
  var editor = Editor()
  editor.request("notes", :quit)
  editor.request("draft", :suspend)
  editor.notices()
  editor.agree("notes draft")
  expect editor.notices() == "quit notes; suspend draft"
  expect editor.coordinator.name(editor.id("notes")) is none
  expect editor.request("notes", :quit) fails Gone { participant: editor.id("notes") }
  expect editor.register("preview", "notes") fails Gone { participant: editor.id("notes") }
  editor.request("window", :quit)
  expect editor.notices() == "prepare draft to quit; prepare window to quit"
}

test "an objection cancels the close at once, and names the objector" {
  var editor = Editor()
  request = editor.request("window", :quit)
  editor.notices()
  editor.agree("draft")
  editor.answer("notes", :object("printing"))
  expect not editor.answer("notes", :agree)
  expect editor.notices() == "notes objected: printing, so carry on window notes draft"
  expect editor.ended == [request]
}

test "only those who were told to prepare are told to carry on" {
  var editor = Editor()
  editor.request("app", :quit)
  expect editor.next() == "prepare terminal to quit"
  editor.answer("terminal", :object("busy"))
  expect editor.notices() == "terminal objected: busy, so carry on terminal"
}

test "a participant can take its agreement back" {
  var editor = Editor()
  editor.request("notes", :quit)
  editor.notices()
  editor.agree("notes")
  editor.answer("notes", :object("on second thought"))
  expect editor.notices() == "notes objected: on second thought, so carry on notes"
}

test "an answer to a canceled close doesn't count in the next one" {
  var editor = Editor()
  editor.request("notes", :quit)
  editor.notices()
  first = editor.polls["notes"]
  editor.answer("notes", :object("no"))
  editor.notices()
  editor.request("notes", :quit)
  expect editor.notices() == "prepare notes to quit"
  expect not editor.coordinator.answer(first, :agree, editor.now)
  expect editor.notices() == ""
}

test "a participant that registers during a close is polled too" {
  var editor = Editor()
  editor.request("notes", :quit)
  editor.notices()
  editor.agree("notes")
  editor.register("preview", "notes")
  editor.register("bystander", "window")
  expect editor.notices() == "prepare preview to quit"
  editor.agree("preview")
  expect editor.notices() == "quit preview, quit notes"
}

test "closes that don't overlap end separately" {
  var editor = Editor()
  editor.request("notes", :quit)
  editor.request("terminal", :quit)
  editor.notices()
  editor.answer("notes", :object("no"))
  expect editor.notices() == "notes objected: no, so carry on notes"
  editor.agree("terminal")
  expect editor.notices() == "quit terminal"
}

test "of several objectors, the one that joined first is named, whoever spoke first" {
  var editor = Editor()
  editor.request("window", :quit)
  editor.notices()
  for name in each("draft notes window", "window notes draft", "notes draft window").words() {
    editor.answer(name, :object("{name} is busy"))
  }

  expect editor.notices() == "draft objected: draft is busy, so carry on window notes draft"
}

test "a merge keeps the order of joining, and silence ranks with an objection" {
  var editor = Editor()
  editor.request("notes", :quit)
  editor.request("window", :quit)
  editor.notices()
  editor.answer("draft", :object("no"))
  editor.now += 5s
  expect editor.notices() == "notes didn't answer in time, so carry on window notes draft"
}

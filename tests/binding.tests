// What an objection, a cancellation or a change does to those who are bound.
import ./editor { Editor, time_at }

test "a bound participant's objection is final, but cancels nothing" {
  var editor = Editor()
  editor.request("app", :quit)
  editor.insist("window", :quit, 20s)
  editor.notices()
  editor.agree("app terminal")
  editor.answer("draft", :object("busy"))
  expect editor.notices() == "" and not editor.answer("draft", :agree)
  editor.now = time_at(20s)
  expect editor.notices() == "forced: quit draft, quit notes, quit window; quit terminal, quit app"
}

test "a cancellation ends only the ordinary requests, and leaves a bound question up" {
  var editor = Editor()
  ordinary = editor.request("window", :quit)
  editor.notices()
  editor.agree("window")
  editor.ask("notes", "Save?")
  expect editor.notices() == "show notes: Save?"
  insisted = editor.insist("notes", :quit, 20s)
  expect editor.notices() == "" and editor.cutoff("window") is none
  expect editor.coordinator.deadline() == time_at(5s)
  editor.now = time_at(2s)
  editor.answer("draft", :object("busy"))
  expect editor.notices() == "draft objected: busy, so carry on window draft"
  expect editor.ended == [ordinary] and editor.coordinator.deadline() == time_at(20s)
  editor.now = time_at(10s)
  expect editor.choose("notes")
  editor.agree("notes")
  expect editor.notices() == "dismiss notes; quit notes"
  expect editor.ended == [ordinary, insisted]
}

test "one that's only bound to suspend can refuse to quit, and then starts over" {
  var editor = Editor()
  ordinary = editor.request("notes", :quit)
  editor.insist("window", :suspend, 20s)
  editor.notices()
  editor.agree("window draft")
  editor.answer("notes", :object("busy"))
  expect editor.notices() == "notes objected: busy, so carry on notes; prepare notes to suspend"
  expect editor.ended == [ordinary] and editor.cutoff("notes") == time_at(20s)
  editor.agree("notes")
  expect editor.notices() == "suspend draft, suspend notes, suspend window"
}

test "the question of one that no longer has to quit is dismissed before it carries on" {
  var editor = Editor()
  editor.request("window", :quit)
  editor.insist("notes", :suspend, 20s)
  editor.notices()
  editor.agree("window")
  editor.ask("notes", "Save?")
  editor.notices()
  editor.now = time_at(5s)
  expect editor.notices()
    == "dismiss notes; draft didn't answer in time, so carry on window notes draft; prepare notes to suspend"
}

test "one that wasn't prepared doesn't carry on, and a cancellation goes before a cutoff" {
  var editor = Editor()
  editor.request("window", :quit)
  expect editor.next() == "prepare draft to quit"
  editor.answer("draft", :object("busy"))
  editor.insist("notes", :suspend, 0s)
  expect editor.notices() == "draft objected: busy, so carry on draft; forced: suspend notes"
}

test "a close keeps its share of the allowance until its last request ends" {
  var editor = Editor()
  editor.request("window", :quit)
  editor.notices()
  expect editor.extend("draft", 10s) == 10s
  editor.insist("notes", :quit, 20s)
  editor.answer("draft", :object("busy"))
  editor.notices()
  expect editor.coordinator.allowance_left() == 20s
  editor.agree("notes")
  expect editor.notices() == "quit notes" and editor.coordinator.allowance_left() == 30s
}

test "insisted requests stay merged when the one that joined them is canceled" {
  var editor = Editor()
  editor.insist("notes", :quit, 20s)
  editor.insist("draft", :quit, 20s)
  editor.request("window", :quit)
  editor.notices()
  editor.answer("window", :object("busy"))
  expect editor.notices() == "window objected: busy, so carry on window"
  editor.agree("notes draft")
  expect editor.notices() == "quit draft, quit notes"
}

test "a bound participant that changes is reconsulted at once, but not after the cutoff" {
  var editor = Editor()
  editor.insist("window", :quit, 20s)
  editor.notices()
  editor.agree("window notes")
  editor.ask("draft", "Save?")
  expect editor.notices() == "show draft: Save?"
  editor.now = time_at(3s)
  editor.change("window")
  expect editor.notices() == "reconsult window to quit"
  editor.agree("window")
  editor.now = time_at(20s)
  editor.change("notes")
  expect editor.notices() == "dismiss draft; forced: quit draft, quit notes, quit window"
  expect editor.holdouts == "draft (asking), notes (outdated)"
}

test "it's only reconsulted once it has answered, and those who aren't bound still wait" {
  var editor = Editor()
  editor.request("window", :quit)
  editor.insist("notes", :quit, 20s)
  editor.notices()
  editor.agree("window")
  editor.answer("notes", :saving)
  editor.change("notes")
  editor.change("window")
  expect editor.notices() == ""
  editor.agree("notes")
  expect editor.notices() == "reconsult notes to quit"
}

test "one that agreed to suspend is asked at once when the caller insists that it quit" {
  var editor = Editor()
  editor.request("window", :suspend)
  editor.notices()
  editor.agree("notes window")
  editor.insist("notes", :quit, 20s)
  expect editor.notices() == "reconsult notes to quit"
}

// Insisting on a close: who is bound, and what happens at the cutoff.
import closing { Gone, Kind }
import ./editor { Editor, time_at }

test "a close that everyone agrees to by the cutoff ends unforced, however long they took" {
  var editor = Editor()
  request = editor.insist("window", :quit, 20s)
  expect editor.notices() == "prepare draft to quit; prepare notes to quit; prepare window to quit"
  expect editor.cutoff("notes") == time_at(20s) and editor.coordinator.deadline() == time_at(20s)
  editor.agree("window")
  expect editor.extend("notes", 10s) == 0s and editor.coordinator.allowance_left() == 30s
  expect editor.answer("notes", :saving) and editor.answer("draft", :saving)
  editor.now = time_at(8s)
  editor.agree("draft")
  expect editor.notices() == ""
  editor.now = time_at(12s)
  editor.agree("notes")
  expect editor.notices() == "quit draft, quit notes, quit window" and editor.holdouts == ""
  expect editor.ended == [request] and editor.coordinator.deadline() is none
  expect editor.cutoff("notes") is none
  expect editor.insist("notes", :quit, 20s) fails Gone { participant: editor.id("notes") }
}

test "at the cutoff, answers and choices are too late, and the close is forced" {
  var editor = Editor()
  editor.insist("window", :quit, 20s)
  editor.notices()
  editor.ask("draft", "Save?")
  expect editor.notices() == "show draft: Save?"
  editor.answer("notes", :saving)
  editor.now = time_at(each(19s, 20s - 1us))
  expect editor.notices() == ""
  editor.now = time_at(20s)
  expect not editor.choose("draft") and not editor.answer("notes", :agree)
  expect editor.notices() == "dismiss draft; forced: quit draft, quit notes, quit window"
  expect editor.holdouts == "draft (asking), notes (saving), window (silent)"
}

test "a cutoff that has already come is like forcing, with no further poll" {
  var editor = Editor()
  suspend = editor.request("window", :suspend)
  editor.notices()
  editor.agree("window")
  editor.answer("notes", :saving)
  quit = editor.insist("window", :quit, 0s)
  expect editor.notices() == "forced: quit draft, quit notes, quit window"
  expect editor.ended == [suspend, quit]
  expect editor.holdouts == "draft (silent), notes (saving), window (outdated)"
}

test "if everyone agreed in time, it's unforced even when the notices are taken late" {
  var editor = Editor()
  editor.insist("window", :quit, 20s)
  editor.notices()
  editor.agree("window notes draft")
  editor.now = time_at(1h)
  expect editor.notices() == "quit draft, quit notes, quit window"
}

test "each participant has the earliest cutoff that affects it, newcomers too" {
  var editor = Editor()
  editor.insist("draft", :suspend, 30s)
  editor.insist("notes", :suspend, 10s)
  editor.insist("window", :quit, 20s)
  editor.request("app", :quit)
  editor.register("preview", "notes")
  expect editor.cutoff("draft") == time_at(20s) and editor.cutoff("preview") == time_at(10s)
  expect editor.cutoff("app") is none and editor.cutoff("terminal") is none
  expect editor.coordinator.deadline() == time_at(10s)
}

test "the cutoff replaces a deadline that has passed, and holds while the user is asked" {
  var editor = Editor()
  editor.request("notes", :quit)
  editor.notices()
  editor.now = time_at(6s)
  editor.insist("notes", :quit, 20s)
  expect editor.notices() == ""
  editor.ask("notes", "Save?")
  expect editor.notices() == "show notes: Save?" and editor.coordinator.deadline() == time_at(20s)
  expect editor.choose("notes") and editor.coordinator.deadline() == time_at(20s)
}

test "only its own subtree is forced, and those who are done are left out" {
  var editor = Editor()
  outer = editor.insist("window", :suspend, 20s)
  inner = editor.insist("draft", :suspend, 10s)
  editor.notices()
  editor.agree("window")
  editor.now = time_at(10s)
  expect editor.notices() == "forced: suspend draft" and editor.ended == [inner]
  expect editor.cutoff("draft") == time_at(20s)
  editor.now = time_at(20s)
  expect editor.notices() == "forced: suspend notes, suspend window"
  expect editor.ended == [inner, outer] and editor.holdouts == "notes (silent)"
}

test "one that's also asked to quit is only forced to suspend, and then has its own time again" {
  var editor = Editor()
  editor.request("notes", :quit)
  editor.insist("notes", :suspend, 20s)
  editor.notices()
  editor.now = time_at(20s)
  expect editor.notices() == "forced: suspend notes; prepare notes to quit"
  expect editor.cutoff("notes") is none and editor.coordinator.deadline() == time_at(25s)
}

test "forced requests and insisted ones go oldest first, before any poll" {
  var editor = Editor()
  editor.request("app", :quit)
  editor.insist("notes", :quit, 2s)
  editor.force("terminal", :quit)
  editor.insist("draft", :quit, 1s)
  editor.now = time_at(2s)
  expect editor.notices()
    == "forced: quit notes; forced: quit terminal; forced: quit draft; prepare window to quit; prepare app to quit"
}

test "forcing fulfills an insisted request as it would an ordinary one" {
  kind = each(Kind.all)
  var editor = Editor()
  insisted = editor.insist("notes", :quit, 20s)
  editor.notices()
  editor.force("window", kind)
  editor.notices()
  expect editor.ended.has(insisted) == (kind == :quit)
  expect editor.cutoff("notes") == if kind == :quit { none } else { time_at(20s) }
  expect editor.coordinator.deadline() == editor.cutoff("notes")
}

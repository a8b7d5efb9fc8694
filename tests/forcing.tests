import closing { Gone, Kind }
import ./editor { Editor }

test "a forced close asks nobody, and keeps the order" {
  var editor = Editor()
  request = editor.force("window", :quit)
  expect editor.notices() == "forced: quit draft, quit notes, quit window"
  expect editor.ended == [request]
  expect editor.force("notes", :quit) fails Gone { participant: editor.id("notes") }
}

test "forcing ends a close that's stuck, and takes its question down first" {
  var editor = Editor()
  polite = editor.request("window", :quit)
  editor.notices()
  _ = editor.extend("draft", 10s)
  editor.ask("notes", "Save?")
  editor.notices()
  forced = editor.force("window", :quit)
  expect editor.notices() == "dismiss notes; forced: quit draft, quit notes, quit window"
  expect editor.ended == [polite, forced]
  expect editor.coordinator.deadline() is none and editor.coordinator.allowance_left() == 30s
}

test "forcing one part doesn't force the rest of its close, or refund its extension" {
  var editor = Editor()
  editor.request("window", :quit)
  editor.notices()
  _ = editor.extend("draft", 10s)
  editor.force("draft", :quit)
  expect editor.notices() == "forced: quit draft"
  expect editor.coordinator.allowance_left() == 20s
  editor.answer("notes", :object("no"))
  expect editor.notices() == "notes objected: no, so carry on window notes"
}

test "a forced suspend doesn't turn a request to quit into a forced one" {
  var editor = Editor()
  quit = editor.request("notes", :quit)
  suspend = editor.request("window", :suspend)
  editor.notices()
  editor.agree("notes")
  forced = editor.force("window", :suspend)
  expect editor.notices()
    == "forced: suspend draft, suspend notes, suspend window; prepare notes to quit"
  expect editor.ended == [suspend, forced]
  editor.agree("notes")
  expect editor.notices() == "quit notes"
  expect editor.ended == [suspend, forced, quit]
}

test "nobody quits twice when forced requests overlap" {
  var editor = Editor()
  notes = editor.force("notes", :quit)
  window = editor.force("window", :quit)
  draft = editor.force("draft", :quit)
  expect editor.notices() == "forced: quit notes; forced: quit draft, quit window"
  expect editor.ended == [notes, window, draft]
}

test "an objection can't stop a forced close, and isn't lost to one" {
  var editor = Editor()
  editor.request("window", :quit)
  editor.notices()
  editor.answer("notes", :object("no"))
  editor.force("notes", :quit)
  expect editor.notices()
    == "notes objected: no, so carry on window notes draft; forced: quit notes"
}

test "a question stays up when someone else is forced, even in the same close" {
  (other, kind) = (each("terminal", "draft"), each(Kind.all))
  var editor = Editor()
  editor.request("window", :quit)
  editor.notices()
  editor.ask("notes", "Save?")
  expect editor.notices() == "show notes: Save?"
  editor.force(other, kind)
  expect editor.next() == "forced: {kind.name} {other}"
  expect not editor.notices().contains("notes")
}

test "a question is only taken down for the forced close that affects it" {
  var editor = Editor()
  editor.request("notes", :quit)
  editor.notices()
  editor.ask("notes", "Save?")
  editor.notices()
  editor.force("terminal", :quit)
  editor.force("notes", :quit)
  expect editor.notices() == "forced: quit terminal; dismiss notes; forced: quit notes"
}

test "a forced teardown lists the requests that it fulfills, oldest first" {
  var editor = Editor()
  notes = editor.request("notes", :quit)
  window = editor.force("window", :quit)
  draft = editor.request("draft", :suspend)
  expect editor.notices() == "forced: quit draft, quit notes, quit window"
  expect editor.ended == [notes, window, draft]
}

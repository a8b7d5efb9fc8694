import closing { Gone, Kind }
import ./editor { Editor }

test "a forced close asks nobody, and keeps the order" {
  var editor = Editor()
  request = editor.force("window", :quit)
  expect editor.notices() == "forced: quit draft, quit notes, quit window"
  expect editor.ended == [request]
  expect editor.force("notes", :quit) fails Gone { participant: editor.id("notes") }
}

test "forcing ends a close that's stuck, and takes its question down first" {
  var editor = Editor()
  polite = editor.request("window", :quit)
  editor.notices()
  _ = editor.extend("draft", 10s)
  editor.ask("notes", "Save?")
  editor.notices()
  forced = editor.force("window", :quit)
  expect editor.notices() == "dismiss notes; forced: quit draft, quit notes, quit window"
  expect editor.ended == [polite, forced]
  expect editor.coordinator.deadline() is none and editor.coordinator.allowance_left() == 30s
}

test "forcing one part doesn't force the rest of its close, or refund its extension" {
  var editor = Editor()
  editor.request("window", :quit)
  editor.notices()
  _ = editor.extend("draft", 10s)
  editor.force("draft", :quit)
  expect editor.notices() == "forced: quit draft"
  expect editor.coordinator.allowance_left() == 20s
  editor.answer("notes", :object("no"))
  expect editor.notices() == "notes objected: no, so carry on window notes"
}

test "a forced suspend doesn't turn a request to quit into a forced one" {
  var editor = Editor()
  quit = editor.request("notes", :quit)
  suspend = editor.request("window", :suspend)
  editor.notices()
  editor.agree("notes")
  forced = editor.force("window", :suspend)
  expect editor.notices()
    == "forced: suspend draft, suspend notes, suspend window; prepare notes to quit"
  expect editor.ended == [suspend, forced]
  editor.agree("notes")
  expect editor.notices() == "quit notes"
  expect editor.ended == [suspend, forced, quit]
}

test "nobody quits twice when forced requests overlap" {
  var editor = Editor()
  notes = editor.force("notes", :quit)
  window = editor.force("window", :quit)
  draft = editor.force("draft", :quit)
  expect editor.notices() == "forced: quit notes; forced: quit draft, quit window"
  expect editor.ended == [notes, window, draft]
}

test "an objection can't stop a forced close, and isn't lost to one" {
  var editor = Editor()
  editor.request("window", :quit)
  editor.notices()
  editor.answer("notes", :object("no"))
  editor.force("notes", :quit)
  expect editor.notices()
    == "notes objected: no, so carry on window notes draft; forced: quit notes"
}

test "a question stays up when someone else is forced, even in the same close" {
  (other, kind) = (each("terminal", "draft"), each(Kind.all))
  var editor = Editor()
  editor.request("window", :quit)
  editor.notices()
  editor.ask("notes", "Save?")
  expect editor.notices() == "show notes: Save?"
  editor.force(other, kind)
  expect editor.next() == "forced: {kind.name} {other}"
  expect not editor.notices().contains("notes")
}

test "a question is only taken down for the forced close that affects it" {
  var editor = Editor()
  editor.request("notes", :quit)
  editor.notices()
  editor.ask("notes", "Save?")
  editor.notices()
  editor.force("terminal", :quit)
  editor.force("notes", :quit)
  expect editor.notices() == "forced: quit terminal; dismiss notes; forced: quit notes"
}

test "a forced teardown lists the requests that it fulfills, oldest first" {
  var editor = Editor()
  notes = editor.request("notes", :quit)
  window = editor.force("window", :quit)
  draft = editor.request("draft", :suspend)
  expect editor.notices() == "forced: quit draft, quit notes, quit window"
  expect editor.ended == [notes, window, draft]
}

test "a crashed participant that's being forced doesn't cancel its close by running out of time" {
  (kind, forced_at) = (each(Kind.all), each(4s, 5s, 6s))
  var editor = Editor()
  start = editor.now
  request = editor.request("window", kind)
  editor.notices()
  editor.agree("window notes")
  editor.now = start + forced_at
  expect editor.answer("draft", :saving) == (forced_at < 5s)
  forced = editor.force("draft", kind)
  editor.now = start + 6s
  expect not editor.answer("draft", :agree) and editor.extend("draft", 10s) == 0s
  expect editor.notices() == "forced: {kind.name} draft; {kind.name} notes, {kind.name} window"
  expect editor.ended == [forced, request]
}

test "a silent participant that's forced out before its deadline lets the rest quit after it" {
  var editor = Editor()
  editor.request("window", :quit)
  editor.notices()
  editor.agree("window notes")
  editor.now += 4s
  editor.force("draft", :quit)
  editor.now += 2s
  expect editor.notices() == "forced: quit draft; quit notes, quit window"
}

test "one that isn't being forced still cancels first, by running out of time" {
  var editor = Editor()
  editor.request("window", :quit)
  editor.notices()
  editor.agree("window")
  editor.now += 4s
  editor.force("draft", :quit)
  editor.now += 2s
  expect editor.notices()
    == "notes didn't answer in time, so carry on window notes draft; forced: quit draft"
}

test "a forced request excuses everyone inside its target, even while it waits behind another" {
  var editor = Editor()
  editor.register("preview", "draft")
  editor.request("app", :quit)
  editor.notices()
  editor.agree("app")
  editor.force("terminal", :quit)
  editor.force("window", :quit)
  editor.now += 1h
  expect editor.notices()
    == "forced: quit terminal; forced: quit preview, quit draft, quit notes, quit window; quit app"
}

test "one that ran out of time while being forced to suspend still has to agree to quit" {
  var editor = Editor()
  editor.request("notes", :quit)
  editor.notices()
  editor.force("notes", :suspend)
  editor.now += 6s
  expect editor.notices() == "forced: suspend notes; prepare notes to quit"
  editor.now += 5s
  expect editor.notices() == "notes didn't answer in time, so carry on notes"
}

test "a question stays up when someone who's being forced out of its close runs out of time" {
  var editor = Editor()
  editor.request("window", :quit)
  editor.notices()
  editor.agree("window")
  editor.ask("notes", "Save?")
  expect editor.notices() == "show notes: Save?"
  editor.force("draft", :quit)
  editor.now += 6s
  expect editor.notices() == "forced: quit draft"
}

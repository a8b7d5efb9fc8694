// What a forced suspend means for a larger close that's still going.
import closing { Kind }
import ./editor { Editor }

// Asks to suspend the window, which agrees, and then forces the draft to suspend.
fn with_draft_done() -> Editor {
  var editor = Editor()
  editor.request("window", :suspend)
  editor.notices()
  editor.agree("window")
  editor.now += 1s
  editor.force("draft", :suspend)
  expect editor.notices() == "forced: suspend draft"
  editor
}

test "forcing a hung part to suspend lets the larger suspend go ahead without it" {
  var editor = Editor()
  request = editor.request("window", :suspend)
  editor.notices()
  editor.agree("window notes")
  editor.now += 1s
  forced = editor.force("draft", :suspend)
  expect editor.notices() == "forced: suspend draft; suspend notes, suspend window"
  expect editor.ended == [forced, request]
}

test "one that's done isn't told to carry on, and its answer doesn't count" {
  var editor = with_draft_done()
  expect not editor.answer("draft", :object("late"))
  editor.answer("notes", :object("no"))
  expect editor.notices() == "notes objected: no, so carry on window notes"
}

test "one that's done starts over if it changes" {
  var editor = with_draft_done()
  editor.now += 1s
  editor.change("draft")
  expect editor.notices() == "prepare draft to suspend"
  editor.agree("notes")
  expect editor.notices() == "" and editor.coordinator.deadline() == editor.now + 5s
  editor.agree("draft")
  expect editor.notices() == "suspend draft, suspend notes, suspend window"
}

test "one that's done starts over if a new request affects it" {
  (target, kind) = each(("draft", Kind.quit), ("draft", Kind.suspend), ("window", Kind.suspend))
  var editor = with_draft_done()
  editor.request(target, kind)
  expect editor.notices() == "prepare draft to {kind.name}"
  editor.agree("draft notes")
  expect editor.notices() == "{kind.name} draft, suspend notes, suspend window"
}

test "it stays done if a request that's merged with its close doesn't affect it" {
  var editor = with_draft_done()
  editor.request("notes", :suspend)
  editor.agree("notes")
  expect editor.notices() == "suspend notes, suspend window"
}

test "a change or a request before the forced teardown doesn't bring it back" {
  var editor = Editor()
  editor.request("window", :suspend)
  editor.notices()
  editor.agree("window notes")
  editor.force("draft", :suspend)
  editor.change("draft")
  editor.request("window", :suspend)
  expect editor.notices() == "forced: suspend draft; suspend notes, suspend window"
}

test "it's only done with that close" {
  var editor = with_draft_done()
  editor.agree("notes")
  expect editor.notices() == "suspend notes, suspend window"
  editor.change("draft")
  expect editor.notices() == ""
  editor.request("window", :suspend)
  expect editor.notices().starts_with("prepare draft to suspend")
}

test "a newcomer inside one that's done joins the close, and its parent stays done" {
  var editor = with_draft_done()
  editor.register("preview", "draft")
  editor.agree("notes")
  expect editor.notices() == "prepare preview to suspend"
  editor.agree("preview")
  expect editor.notices() == "suspend preview, suspend notes, suspend window"
}

test "of those that are forced to suspend, only one that's asked to quit prepares again" {
  var editor = Editor()
  editor.request("app", :suspend)
  editor.request("notes", :quit)
  editor.notices()
  editor.agree("app terminal")
  editor.force("window", :suspend)
  expect editor.notices()
    == "forced: suspend draft, suspend notes, suspend window; prepare notes to quit"
  editor.agree("notes")
  expect editor.notices() == "suspend terminal, quit notes, suspend app"
}

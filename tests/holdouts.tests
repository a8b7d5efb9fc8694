// Who a teardown says hadn't agreed, and why.
import closing { Kind }
import ./editor { Editor }

test "a forced teardown names those who hadn't agreed, in the order of its steps" {
  var editor = Editor()
  suspend = editor.request("window", :suspend)
  editor.notices()
  editor.agree("window")
  editor.answer("notes", :saving)
  quit = editor.force("window", :quit)
  expect editor.notices() == "forced: quit draft, quit notes, quit window"
  expect editor.ended == [suspend, quit]
  expect editor.holdouts == "draft (silent), notes (saving), window (outdated)"
}

test "those who were never polled are silent" {
  var editor = Editor()
  if each(false, true) { editor.request("window", :quit) }
  editor.force("window", :quit)
  editor.notices()
  expect editor.holdouts == "draft (silent), notes (silent), window (silent)"
}

test "a question counts whether or not it was shown, until the user's choice" {
  has_chosen = each(false, true)
  var editor = Editor()
  editor.request("window", :quit)
  editor.notices()
  editor.agree("window")
  editor.ask("draft", "Save?")
  editor.ask("notes", "Save?")
  expect editor.notices() == "show draft: Save?"
  if has_chosen { editor.choose("draft") }
  editor.force("window", :quit)
  editor.notices()
  expect editor.holdouts == "draft ({if has_chosen { "silent" } else { "asking" }}), notes (asking)"
}

test "agreeing to quit covers suspending, unless it has changed" {
  var editor = Editor()
  editor.request("window", :quit)
  editor.notices()
  editor.change("notes")
  editor.agree("draft notes window")
  editor.force("window", each(Kind.all))
  editor.notices()
  expect editor.holdouts == "notes (outdated)"
}

test "those who are about to be reconsulted keep their last answers" {
  var editor = Editor()
  editor.request("window", :suspend)
  editor.notices()
  editor.agree("draft window")
  editor.ask("notes", "Save?")
  editor.request("window", :quit)
  expect editor.next() == "reconsult draft to quit"
  editor.force("window", :suspend)
  expect editor.next() == "forced: suspend draft, suspend notes, suspend window"
  expect editor.holdouts == "draft (silent), notes (asking)"
}

test "an answer doesn't outlive being told to close" {
  kind = each(Kind.all)
  var editor = Editor()
  editor.request("window", kind)
  editor.notices()
  editor.agree("draft")
  editor.force("draft", :suspend)
  expect editor.next() == "forced: suspend draft" and editor.holdouts == ""
  editor.force("draft", kind)
  expect editor.next() == "forced: {kind.name} draft" and editor.holdouts == "draft (silent)"
}

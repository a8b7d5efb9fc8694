// An insisted request is carried out before its cutoff, once there's nobody left to wait for.
import closing { Limits }
import ./editor { Editor, time_at }

test "an objection doesn't cut a save short, and the close is forced when the save ends" {
  var editor = Editor()
  editor.insist("window", :quit, 20s)
  editor.notices()
  editor.agree("window")
  editor.answer("draft", :object("busy"))
  editor.answer("notes", :saving)
  expect editor.notices() == ""
  editor.now = time_at(1s)
  expect not editor.answer("draft", :agree) and editor.notices() == ""
  editor.now = time_at(9s)
  editor.agree("notes")
  expect editor.notices() == "forced: quit draft, quit notes, quit window"
  expect editor.holdouts == "draft (objected: busy)"
}

test "nobody waits for one that's done" {
  var editor = Editor()
  outer = editor.insist("window", :suspend, 20s)
  inner = editor.insist("draft", :suspend, 10s)
  editor.notices()
  expect editor.cutoff("draft") == time_at(10s) and editor.cutoff("notes") == time_at(20s)
  editor.agree("window")
  editor.now = time_at(10s)
  expect editor.notices() == "forced: suspend draft"
  expect editor.ended == [inner] and editor.holdouts == "draft (silent)"
  expect editor.coordinator.deadline() == time_at(20s)
  editor.now = time_at(15s)
  editor.answer("notes", :object("busy"))
  expect editor.notices() == "forced: suspend notes, suspend window"
  expect editor.ended == [inner, outer] and editor.holdouts == "notes (objected: busy)"
}

test "once all that it affects have agreed, it doesn't wait for the rest of its close" {
  var editor = Editor()
  editor.request("app", :quit)
  editor.insist("window", :quit, 20s)
  editor.notices()
  editor.agree("window notes draft")
  expect editor.notices() == "forced: quit draft, quit notes, quit window" and editor.holdouts == ""
  editor.answer("terminal", :object("no"))
  expect editor.notices() == "terminal objected: no, so carry on app terminal"
}

test "it waits for a save inside another insisted request, at any depth" {
  var editor = Editor()
  editor.register("preview", "draft")
  for name in "app window draft".words() { editor.insist(name, :quit, 20s) }
  editor.notices()
  editor.agree("app window notes draft")
  editor.answer("terminal", :object("busy"))
  editor.answer("preview", :saving)
  expect editor.notices() == ""
  editor.agree("preview")
  expect editor.notices()
    == "forced: quit preview, quit terminal, quit draft, quit notes, quit window, quit app"
}

test "an agreement to suspend settles a suspend, though it has since been asked to quit" {
  var editor = Editor()
  editor.insist("notes", :suspend, 20s)
  editor.notices()
  editor.agree("notes")
  editor.request("notes", :quit)
  expect editor.notices() == "forced: suspend notes; prepare notes to quit"
    and editor.holdouts == ""
}

test "one that keeps changing cancels nothing, and is a holdout once it has answered" {
  var editor = Editor(Limits { reconsults: 1 })
  editor.insist("notes", :quit, 20s)
  editor.notices()
  editor.change("notes")
  editor.agree("notes")
  expect editor.notices() == "reconsult notes to quit"
  editor.change("notes")
  editor.answer("notes", :saving)
  expect editor.notices() == ""
  editor.agree("notes")
  expect editor.notices() == "forced: quit notes" and editor.holdouts == "notes (outdated)"
}

test "one that isn't bound and keeps changing cancels first" {
  has_agreed = each(false, true)
  var editor = Editor(Limits { reconsults: 0 })
  editor.request("window", :quit)
  editor.insist("notes", :quit, 20s)
  editor.notices()
  editor.agree("window draft")
  editor.change("draft")
  expect editor.notices() == ""
  editor.answer("notes", if has_agreed { :agree } else { :object("busy") })
  expect editor.next() == "draft kept changing, so carry on window draft"
  expect editor.notices() == if has_agreed { "quit notes" } else { "forced: quit notes" }
}

test "it cancels before a forced request too, if that's behind an insisted one that's ready" {
  var editor = Editor(Limits { reconsults: 0 })
  editor.request("window", :quit)
  editor.insist("terminal", :quit, 20s)
  editor.notices()
  editor.agree("window notes draft")
  editor.change("notes")
  editor.force("notes", :quit)
  editor.answer("terminal", :object("busy"))
  expect editor.notices()
    == "notes kept changing, so carry on window notes draft; forced: quit terminal; forced: quit notes"
}

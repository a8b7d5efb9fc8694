// An objection to suspending doesn't answer for a quit that's insisted on.
import closing { Limits }
import ./editor { Editor, time_at }

// Returns an editor at 1 s, whose notes objected to suspending and has just been polled to quit.
fn reconsulted_to_quit() -> Editor {
  var editor = Editor.with_two_documents(Limits { reconsults: 0 })
  editor.insist("window", :suspend, 20s)
  editor.notices()
  editor.agree("window")
  editor.answer("notes", :object("busy"))
  editor.answer("draft", :saving)
  expect editor.notices() == ""
  editor.now = time_at(1s)
  editor.insist("notes", :quit, 60s)
  expect editor.notices() == "reconsult notes to quit"
  editor
}

test "one that objected to suspending gets its chance to save before it quits" {
  var editor = reconsulted_to_quit()
  expect editor.answer("notes", :saving) and editor.notices() == ""
  editor.now = time_at(4s)
  editor.agree("notes")
  expect editor.notices() == "forced: quit notes" and editor.holdouts == ""
  expect editor.coordinator.deadline() == time_at(20s)
}

test "its objection to the new poll is final" {
  var editor = reconsulted_to_quit()
  editor.answer("notes", :object("busy"))
  expect editor.notices() == "forced: quit notes" and editor.holdouts == "notes (objected: busy)"
}

test "it's the same if the objection comes later, and no reconsultation is used up" {
  var editor = Editor(Limits { reconsults: 1 })
  editor.request("notes", :suspend)
  editor.notices()
  editor.change("notes")
  editor.insist("notes", :quit, 20s)
  expect editor.answer("notes", :object("busy")) and not editor.answer("notes", :agree)
  expect editor.notices() == "reconsult notes to quit"
  editor.change("notes")
  editor.agree("notes")
  expect editor.notices() == "reconsult notes to quit"
  editor.agree("notes")
  expect editor.notices() == "quit notes"
}

test "it still answers for the suspend, which may go first" {
  var editor = Editor()
  editor.insist("notes", :suspend, 20s)
  editor.notices()
  editor.answer("notes", :object("busy"))
  editor.insist("notes", :quit, 60s)
  expect editor.notices() == "forced: suspend notes; prepare notes to quit"
  expect editor.holdouts == "notes (objected: busy)"
}

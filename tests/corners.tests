// Corners where several rules meet. README.md lists some of them among its limits.
import closing { Limits }
import ./editor { Editor, time_at }

test "one that kept changing cancels nothing while another is still due to be reconsulted" {
  var editor = Editor.with_two_documents(Limits { reconsults: 1 })
  editor.register("terminal", none)
  editor.request("window", :quit)
  editor.notices()
  editor.agree("window notes draft")
  editor.change("window")
  expect editor.notices() == "reconsult window to quit"
  editor.change("notes")
  editor.change("draft")
  editor.agree("window")
  expect editor.next() == "reconsult draft to quit"
  editor.agree("draft")
  editor.change("window")
  editor.insist("terminal", :quit, 0s)
  expect editor.notices() == "forced: quit terminal; reconsult notes to quit"
  expect editor.holdouts == "terminal (silent)"
  editor.agree("notes")
  expect editor.notices() == "window kept changing, so carry on window notes draft"
}

test "one whose question about suspending is on the screen isn't polled to quit" {
  var editor = Editor.with_one_document()
  suspend = editor.request("window", :suspend)
  editor.notices()
  editor.agree("window")
  editor.ask("notes", "Save?")
  expect editor.notices() == "show notes: Save?"
  editor.now = time_at(1s)
  quit = editor.insist("window", :quit, 20s)
  expect editor.notices() == "reconsult window to quit"
  editor.agree("window")
  expect editor.notices() == "" and editor.coordinator.deadline() == time_at(20s)
  editor.now = time_at(20s - 1us)
  expect editor.notices() == ""
  editor.now = time_at(20s)
  expect editor.notices() == "dismiss notes; forced: quit notes, quit window"
  expect editor.ended == [suspend, quit] and editor.holdouts == "notes (asking)"
}

test "an agreement to quit doesn't outlive a forced suspend with the same cutoff" {
  var editor = Editor.with_one_document()
  editor.insist("window", :suspend, 20s)
  editor.insist("window", :quit, 20s)
  expect editor.notices() == "prepare notes to quit; prepare window to quit"
  editor.agree("window")
  editor.answer("notes", :saving)
  expect editor.notices() == ""
  editor.now = time_at(20s)
  expect editor.next() == "forced: suspend notes, suspend window"
  expect editor.holdouts == "notes (saving)"
  expect editor.notices() == "forced: quit notes, quit window"
  expect editor.holdouts == "notes (silent), window (silent)"
}

test "a cutoff for suspending shuts out an objection to quitting" {
  var editor = Editor.with_one_document()
  quit = editor.request("window", :quit)
  editor.notices()
  editor.agree("notes")
  expect editor.notices() == ""
  suspend = editor.insist("notes", :suspend, 1s)
  editor.now = time_at(1s)
  expect not editor.answer("notes", :object("busy"))
  editor.agree("window")
  expect editor.notices() == "quit notes, quit window"
  expect editor.ended == [quit, suspend] and editor.holdouts == ""
}

test "an objection to an insisted suspend cancels a later request to quit" {
  var editor = Editor.with_two_documents()
  editor.insist("window", :suspend, 20s)
  editor.notices()
  editor.agree("window")
  editor.answer("notes", :object("busy"))
  editor.answer("draft", :saving)
  expect editor.notices() == ""
  editor.now = time_at(1s)
  quit = editor.request("window", :quit)
  expect editor.next() == "notes objected: busy, so carry on window notes draft"
  expect editor.notices()
    == "prepare draft to suspend; prepare notes to suspend; prepare window to suspend"
  expect editor.ended == [quit] and editor.coordinator.deadline() == time_at(20s)
}

test "a last reconsultation waits for a question, and may then ask its own again" {
  var editor = Editor.with_two_documents(Limits { reconsults: 1 })
  editor.insist("window", :quit, 20s)
  editor.notices()
  editor.agree("window")
  editor.ask("draft", "Keep?")
  expect editor.notices() == "show draft: Keep?"
  editor.ask("notes", "Save?")
  expect editor.notices() == ""
  editor.now = time_at(1s)
  editor.change("notes")
  expect editor.notices() == ""
  editor.now = time_at(6s)
  expect editor.choose("draft")
  editor.agree("draft")
  expect editor.notices() == "dismiss draft; reconsult notes to quit"
  editor.ask("notes", "Save?")
  expect editor.notices() == "show notes: Save?"
  expect editor.choose("notes")
  editor.agree("notes")
  expect editor.notices() == "dismiss notes; quit draft, quit notes, quit window"
}

test "a last reconsultation waits for all of its own close, and for no other" {
  var editor = Editor.with_one_document(Limits { reconsults: 1 })
  editor.register("terminal", none)
  editor.request("terminal", :quit)
  editor.request("window", :quit)
  editor.insist("notes", :quit, 20s)
  expect editor.notices()
    == "prepare notes to quit; prepare terminal to quit; prepare window to quit"
  editor.agree("notes")
  editor.change("notes")
  expect editor.notices() == ""
  editor.now = time_at(2s)
  editor.agree("window")
  expect editor.notices() == "reconsult notes to quit"
  editor.agree("notes")
  expect editor.notices() == "quit notes, quit window"
  expect editor.coordinator.deadline() == time_at(5s)
}

test "an extension can leave nothing for a top-up" {
  var editor = Editor()
  editor.request("notes", :quit)
  editor.notices()
  expect editor.extend("notes", 30s) == 30s
  editor.now = time_at(34.9s)
  editor.change("notes")
  editor.agree("notes")
  expect editor.notices() == "reconsult notes to quit"
  editor.now = time_at(35s)
  expect editor.notices() == "notes didn't answer in time, so carry on notes"
}

test "top-ups that nobody uses can leave nothing for a save" {
  var editor = Editor.with_one_document(Limits { min_reconsult_time: 8s })
  others = List.filled_by(10, number => "document{number}")
  for name in others { editor.register(name, "window") }
  editor.request("window", :quit)
  editor.run((edit polled, name, is_first) => {
    if is_first and others.has(name) { polled.change(name) }
    if is_first or name != "document0" { polled.agree(name) }
  })

  expect editor.answer("notes", :saving) and editor.extend("notes", 10s) == 0s
}

test "an unanswered question holds up another close, which gets none of its allowance" {
  var editor = Editor()
  editor.request("notes", :quit)
  editor.notices()
  expect editor.extend("notes", 30s) == 30s
  editor.ask("notes", "Save?")
  editor.request("terminal", :quit)
  expect editor.notices() == "prepare terminal to quit; show notes: Save?"
  expect editor.extend("terminal", 1s) == 0s
  editor.ask("terminal", "Stop the build?")
  expect editor.notices() == "" and editor.coordinator.deadline() is none
}

test "a late choice for one question counts for the next on the same poll" {
  var editor = Editor()
  editor.request("notes", :quit)
  editor.notices()
  editor.ask("notes", "Save?")
  expect editor.notices() == "show notes: Save?"
  editor.ask("notes", "Overwrite?")
  expect editor.notices() == "dismiss notes; show notes: Overwrite?"
  expect editor.choose("notes") and editor.notices() == "dismiss notes"
}

test "one that's suspended during a quit is blamed unless the caller wakes it" {
  var editor = Editor.with_one_document()
  editor.request("window", :quit)
  editor.notices()
  editor.agree("window")
  editor.ask("notes", "Save?")
  editor.insist("window", :suspend, 2s)
  expect editor.notices() == "show notes: Save?"
  editor.now = time_at(2s)
  expect editor.notices()
    == "dismiss notes; forced: suspend notes, suspend window; prepare notes to quit; prepare window to quit"
  editor.now = time_at(7s)
  expect editor.notices() == "notes didn't answer in time, so carry on window notes"
}

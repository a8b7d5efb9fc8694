// The minimum time to answer a reconsultation.
import closing { Limits }
import ./editor { Editor, time_at }

// Asks the window to quit. It agrees, and notes is saving.
fn saving_notes(limits: Limits = Limits {}) -> Editor {
  var editor = Editor.with_one_document(limits)
  editor.request("window", :quit)
  expect editor.notices() == "prepare notes to quit; prepare window to quit"
  editor.agree("window")
  expect editor.answer("notes", :saving) and editor.notices() == ""
  editor
}

// Has notes report a change and agree at this time, and returns the deadline once it's reconsulted.
fn reconsult_notes(edit editor: Editor, at: Duration) -> ignorable MonotonicTime? {
  editor.now = time_at(at)
  editor.change("notes")
  editor.agree("notes")
  expect editor.notices() == "reconsult notes to quit"
  editor.coordinator.deadline()
}

test "one that's reconsulted over its own slow save has a second to answer" {
  var editor = saving_notes()
  expect reconsult_notes(edit editor, 4.9s) == time_at(5.9s)
  editor.now = time_at(each(5.5s, 5.9s - 1us))
  editor.agree("notes")
  expect editor.notices() == "quit notes, quit window"
}

test "an answer at the topped-up deadline is too late" {
  var editor = saving_notes()
  reconsult_notes(edit editor, 4.9s)
  editor.now = time_at(5.8s)
  expect editor.notices() == ""
  editor.now = time_at(5.9s)
  expect not editor.answer("notes", :agree)
  expect editor.notices() == "notes didn't answer in time, so carry on window notes"
}

test "one that has the minimum or more keeps what it has" {
  var editor = saving_notes()
  expect reconsult_notes(edit editor, each(2s, 4s)) == time_at(5s)
  expect editor.coordinator.allowance_left() == 30s
}

test "each reconsultation tops up, and an extension adds to that" {
  var editor = saving_notes()
  reconsult_notes(edit editor, 4.9s)
  expect reconsult_notes(edit editor, 5.6s) == time_at(6.6s)
  expect editor.extend("notes", 2s) == 2s and editor.coordinator.deadline() == time_at(8.6s)
}

test "a suspend that becomes a quit tops up too, counting from the reconsultation" {
  var editor = Editor.with_one_document()
  editor.request("window", :suspend)
  editor.notices()
  editor.ask("window", "Stop syncing?")
  expect editor.notices() == "show window: Stop syncing?"
  editor.now = time_at(4.5s)
  editor.agree("notes")
  expect editor.notices() == ""
  editor.now = time_at(6s)
  editor.request("window", :quit)
  expect editor.notices() == ""

  editor.now = time_at(10s)
  expect editor.choose("window")
  editor.agree("window")
  expect editor.notices() == "dismiss window; reconsult notes to quit; reconsult window to quit"
  expect editor.coordinator.deadline() == time_at(11s)
  editor.now = time_at(10.5s)
  editor.agree("notes")
  expect editor.notices() == "" and editor.coordinator.deadline() == time_at(15s)
}

test "the caller sets the minimum, which has no bearing on being told to prepare" {
  (min_reconsult_time, deadline) = each((0s, 5s), (8s, 12.9s))
  var editor = saving_notes(Limits { min_reconsult_time })
  expect editor.coordinator.deadline() == time_at(5s)
  expect reconsult_notes(edit editor, 4.9s) == time_at(deadline)
}

test "a bound participant isn't topped up" {
  var editor = Editor.with_one_document(Limits { min_reconsult_time: each(1s, 8s) })
  editor.insist("window", :quit, 5s)
  editor.notices()
  editor.agree("window")
  expect reconsult_notes(edit editor, 4.9s) == time_at(5s)
  expect editor.coordinator.allowance_left() == 30s
  editor.now = time_at(5s)
  expect editor.notices() == "forced: quit notes, quit window"
  expect editor.holdouts == "notes (silent)"
}

test "the user's choice tops nobody up" {
  var editor = Editor.with_one_document()
  editor.request("window", :quit)
  editor.notices()
  editor.agree("window")
  editor.now = time_at(4.9s)
  editor.ask("notes", "Save?")
  expect editor.notices() == "show notes: Save?"
  editor.now = time_at(60s)
  expect editor.choose("notes") and editor.notices() == "dismiss notes"
  expect editor.coordinator.deadline() == time_at(60.1s)
}

test "a top-up stops while its participant waits for the user" {
  var editor = saving_notes()
  reconsult_notes(edit editor, 4.9s)
  editor.now = time_at(5.3s)
  editor.ask("notes", "Save?")
  expect editor.notices() == "show notes: Save?" and editor.coordinator.deadline() is none
  editor.now = time_at(60s)
  expect editor.choose("notes") and editor.coordinator.deadline() == time_at(60.6s)
}

test "a top-up is lost on starting over, and stays charged until its close ends" {
  var editor = saving_notes(Limits { min_reconsult_time: 8s })
  reconsult_notes(edit editor, 4.9s)
  editor.force("notes", :suspend)
  expect editor.notices() == "forced: suspend notes; prepare notes to quit"
  expect editor.coordinator.deadline() == time_at(9.9s)
  expect editor.coordinator.allowance_left() == 22.1s
  editor.agree("notes")
  expect editor.notices() == "quit notes, quit window"
  expect editor.coordinator.allowance_left() == 30s
}

test "a top-up is cut down to what's left of the allowance" {
  (allowance, deadline) = each((0s, 5s), (0.4s, 5.4s), (0.9s, 5.9s))
  var editor = saving_notes(Limits { allowance })
  expect reconsult_notes(edit editor, 4.9s) == time_at(deadline)
  expect editor.coordinator.allowance_left() == 0s
}

test "top-ups and extensions share the allowance, whichever comes first" {
  var editor = saving_notes()
  reconsult_notes(edit editor, 4.9s)
  expect editor.extend("window", 30s) == 29.1s
  expect reconsult_notes(edit editor, 5.6s) == time_at(5.9s)
}

test "one that keeps changing can't stretch a close beyond the allowance" {
  var editor = saving_notes()
  for round in 0..60 { reconsult_notes(edit editor, 4.5s + round * 0.5s) }
  expect reconsult_notes(edit editor, 34.5s) == time_at(35s)
  editor.now = time_at(35s)
  expect editor.notices() == "notes didn't answer in time, so carry on window notes"
}

test "a minimum that's as good as forever doesn't wrap around" {
  forever = Duration.from_seconds(Int.max_value())
  var editor = saving_notes(Limits { allowance: forever, min_reconsult_time: forever })
  expect reconsult_notes(edit editor, 4.9s) == MonotonicTime.distant_future()
  editor.now += 1_000_000h
  editor.agree("notes")
  expect editor.notices() == "quit notes, quit window"
}

test "one that has time left isn't topped up just because the clock is about to run out" {
  var editor = saving_notes()
  editor.agree("notes")
  editor.change("notes")
  editor.now = MonotonicTime.distant_future() - 0.5s
  expect editor.notices() == "reconsult notes to quit"
  expect editor.coordinator.deadline() == MonotonicTime.distant_future()
  expect editor.coordinator.allowance_left() == 30s
}

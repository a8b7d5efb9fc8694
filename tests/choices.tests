// What happens once the caller reports that the user has chosen.
import ./editor { Editor }

// Asks to quit notes, which takes 2s to ask the question that's now on the screen.
fn asking_about_notes() -> Editor {
  var editor = Editor()
  editor.request("notes", :quit)
  editor.notices()
  editor.now += 2s
  editor.ask("notes", "Save?")
  expect editor.notices() == "show notes: Save?"
  editor
}

test "a participant that hangs on the user's choice times out, and holds up no other question" {
  var editor = Editor()
  start = editor.now
  notes = editor.request("notes", :quit)
  editor.request("draft", :quit)
  editor.notices()
  editor.now = start + 2s
  editor.ask("notes", "Save?")
  editor.ask("draft", "Discard?")
  expect editor.notices() == "show notes: Save?"

  editor.now = start + 60s
  expect not editor.choose("draft")
  expect editor.choose("notes")
  expect not editor.choose("notes")
  expect editor.notices() == "dismiss notes; show draft: Discard?"
  expect editor.coordinator.deadline() == start + 63s

  editor.now = start + 63s
  expect editor.notices() == "notes didn't answer in time, so carry on notes"
  expect editor.ended == [notes] and editor.choose("draft")
}

test "a choice isn't agreement" {
  var editor = asking_about_notes()
  expect editor.choose("notes") and editor.notices() == "dismiss notes"
  editor.agree("notes")
  expect editor.notices() == "quit notes"
}

test "a participant may ask again after a choice, and each choice leaves it what it had" {
  var editor = asking_about_notes()
  expect editor.choose("notes")
  editor.now += 1s
  editor.ask("notes", "Under what name?")
  expect not editor.choose("notes")
  expect editor.notices() == "dismiss notes; show notes: Under what name?"
  editor.now += 1h
  expect editor.extend("notes", 10s) == 10s and editor.choose("notes")
  expect editor.coordinator.deadline() == editor.now + 12s
}

test "a choice doesn't count once its question has been answered" {
  var editor = asking_about_notes()
  editor.agree("notes")
  expect not editor.choose("notes") and editor.notices() == "dismiss notes; quit notes"
}

test "a choice doesn't count once its question has been dismissed" {
  var editor = asking_about_notes()
  editor.force("notes", :suspend)
  expect editor.next() == "dismiss notes"
  expect not editor.choose("notes") and editor.coordinator.deadline() is none
}

test "a choice for an earlier poll doesn't take the latest question down" {
  var editor = asking_about_notes()
  earlier = editor.polls["notes"]
  editor.change("notes")
  expect editor.choose("notes")
  editor.agree("notes")
  expect editor.notices() == "dismiss notes; reconsult notes to quit"
  editor.ask("notes", "Save again?")
  expect editor.notices() == "show notes: Save again?"
  expect not editor.coordinator.note_choice(earlier, editor.now) and editor.notices() == ""
}

test "a choice that doesn't count still gives the time" {
  var editor = Editor()
  editor.request("notes", :quit)
  editor.notices()
  expect not editor.coordinator.note_choice(editor.polls["notes"], editor.now + 5s)
  expect editor.notices() == "notes didn't answer in time, so carry on notes"
}

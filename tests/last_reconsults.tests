// A bound participant's last reconsultation waits for the rest of its close.
import closing { Limits }
import random
import ./editor { Editor, time_at }

test "a window that each of 101 saves changes is asked about its last change" {
  var editor = Editor.with_one_document()
  others = List.filled_by(100, number => "document{number}")
  for name in others { editor.register(name, "window") }
  editor.insist("window", :quit, 20s)
  editor.notices()
  editor.agree("window")
  for name in others + ["notes"] { editor.answer(name, :saving) }
  for at, name in others + ["notes"] {
    editor.now += 10ms
    editor.change("window")
    editor.agree(name)
    expect editor.notices() == if at + 1 == 100 { "" } else { "reconsult window to quit" }
    if at + 1 != 100 { editor.agree("window") }
  }

  teardown = editor.notices()
  expect teardown.starts_with("quit document99, ") and teardown.count("quit ") == 102
  expect editor.now == time_at(1.01s) and editor.holdouts == ""
}

// Returns an editor at 2 s, whose notes has one reconsultation left, and whose draft is saving.
fn waiting_for_draft() -> Editor {
  var editor = Editor.with_two_documents(Limits { reconsults: 2 })
  editor.insist("window", :quit, 20s)
  editor.notices()
  editor.answer("window", :object("busy"))
  editor.answer("draft", :saving)
  editor.agree("notes")
  editor.now = time_at(1s)
  editor.change("notes")
  expect editor.notices() == "reconsult notes to quit"
  editor.agree("notes")
  editor.now = time_at(2s)
  editor.change("notes")
  expect editor.notices() == ""
  editor
}

test "it's sent once the rest have answered or objected, and the request waits for it" {
  var editor = waiting_for_draft()
  editor.now = time_at(6s)
  editor.agree("draft")
  expect editor.notices() == "reconsult notes to quit"
  editor.agree("notes")
  expect editor.notices() == "forced: quit draft, quit notes, quit window"
  expect editor.holdouts == "window (objected: busy)"
}

test "it's never sent if someone never answers" {
  var editor = waiting_for_draft()
  expect editor.coordinator.deadline() == time_at(20s)
  editor.now = time_at(20s - 1us)
  expect editor.notices() == ""
  editor.now = time_at(20s)
  expect editor.notices() == "forced: quit draft, quit notes, quit window"
  expect editor.holdouts == "draft (saving), notes (outdated), window (objected: busy)"
}

// Each participant makes one save, which changes any of them. It agrees to any later poll at once.
test "saves that end in time never make anyone a holdout, whoever they change" (seed: u32) {
  var rng = random.new(seed), names: List<Text> = ["window", "notes"]
  var editor = Editor.with_one_document(Limits { reconsults: 1 + rng.below(4) })
  names += editor.register_at_random(edit rng, rng.below(10))
  shutdown = editor.insist("window", :quit, 20s)
  editor.notices()
  for name in names { editor.answer(name, :saving) }
  rng.shuffle(edit names)
  for name in names {
    editor.now += 1s
    for changed in names.filter(_ => rng.below(2) == 0) { editor.change(changed) }
    editor.agree(name)
    editor.run((edit polled, reconsulted, is_first) => {
      expect not is_first
      polled.agree(reconsulted)
    })
  }

  expect editor.ended == [shutdown] and editor.holdouts == ""
}

test "two that wait take turns, and a poll to quit after one to suspend doesn't wait" {
  var editor = Editor(Limits { reconsults: 1 })
  editor.insist("window", :suspend, 20s)
  editor.notices()
  editor.agree("notes draft")
  for name in "notes draft".words() { editor.change(name) }
  expect editor.notices() == ""
  editor.agree("window")
  expect editor.notices() == "reconsult draft to suspend"
  if each(false, true) {
    editor.insist("notes", :quit, 20s)
    expect editor.notices() == "reconsult notes to quit"
  } else {
    editor.agree("draft")
    expect editor.notices() == "reconsult notes to suspend"
  }
}

test "those who are bound just before their last reconsultations wait, but not for each other" {
  var editor = Editor(Limits { reconsults: 1 })
  editor.request("window", :quit)
  editor.notices()
  editor.agree("window notes draft")
  for name in "window notes draft".words() { editor.change(name) }
  expect editor.next() == "reconsult draft to quit"
  editor.insist("window", :quit, 20s)
  expect editor.notices() == ""
  editor.agree("draft")
  expect editor.notices() == "reconsult notes to quit"
}

import closing { Gone }
import ./editor { Editor }

test "those who changed after agreeing are reconsulted together, once the rest have answered" {
  var editor = Editor()
  editor.request("window", :quit)
  editor.notices()
  editor.agree("notes draft")
  editor.change("notes")
  editor.change("draft")
  expect editor.notices() == ""
  editor.agree("window")
  expect editor.notices() == "reconsult draft to quit; reconsult notes to quit"
  editor.agree("notes draft")
  expect editor.notices() == "quit draft, quit notes, quit window"
}

test "an agreement that crossed with a change doesn't count, however often it's repeated" {
  var editor = Editor()
  editor.request("notes", :quit)
  editor.notices()
  first = editor.polls["notes"]
  editor.change("notes")
  editor.agree("notes notes")
  expect editor.notices() == "reconsult notes to quit"
  expect not editor.coordinator.answer(first, :agree, editor.now)
  expect editor.notices() == ""
}

test "an objection that crossed with a change still cancels" {
  var editor = Editor()
  editor.request("notes", :quit)
  editor.notices()
  editor.change("notes")
  editor.answer("notes", :object("no"))
  expect editor.notices() == "notes objected: no, so carry on notes"
}

test "a change counts right up to the teardown, and is refused after it" {
  var editor = Editor()
  editor.request("notes", :quit)
  editor.notices()
  editor.agree("notes")
  editor.change("notes")
  expect editor.notices() == "reconsult notes to quit"
  editor.agree("notes")
  expect editor.notices() == "quit notes"
  expect editor.change("notes") fails Gone { participant: editor.id("notes") }
}

test "a change before the poll, or outside the close, doesn't cause another poll" {
  var editor = Editor()
  editor.request("notes", :quit)
  editor.change("notes")
  expect editor.notices() == "prepare notes to quit"
  editor.change("window")
  editor.agree("notes")
  expect editor.notices() == "quit notes"
}

test "reconsulting in one close doesn't hurry it in another" {
  var editor = Editor()
  editor.request("window", :quit)
  editor.request("terminal", :quit)
  editor.notices()
  editor.agree("notes terminal")
  editor.change("notes")
  editor.change("terminal")
  expect editor.notices() == "reconsult terminal to quit"
  editor.agree("draft window")
  expect editor.notices() == "reconsult notes to quit"
}

test "one whose every save is a change doesn't hang a caller that reads the clock just once" {
  var editor = Editor()
  request = editor.request("notes", :quit)
  for _ in 0..1000 {
    if editor.notices().ends_with("notes to quit") {
      editor.change("notes")
      editor.agree("notes")
    }
  }

  expect editor.ended == [request]
  expect editor.coordinator.name(editor.id("notes")) == "notes"
}

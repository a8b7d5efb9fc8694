import ./editor { Editor }

test "a repeated request polls nobody again, and ends with the first" {
  var editor = Editor()
  first = editor.request("notes", :quit)
  editor.notices()
  second = editor.request("notes", :quit)
  expect editor.notices() == ""
  editor.agree("notes")
  expect editor.notices() == "quit notes"
  expect editor.ended == [first, second]
}

test "an outer request takes in the closes inside it, and keeps their answers" {
  var editor = Editor()
  notes = editor.request("notes", :quit)
  draft = editor.request("draft", :quit)
  editor.notices()
  editor.agree("notes")
  window = editor.request("window", :quit)
  expect editor.notices() == "prepare window to quit"
  editor.agree("draft window")
  expect editor.notices() == "quit draft, quit notes, quit window"
  expect editor.ended == [notes, draft, window]
}

test "merged requests are canceled together" {
  var editor = Editor()
  window = editor.request("window", :quit)
  editor.notices()
  notes = editor.request("notes", :quit)
  editor.agree("notes")
  expect editor.notices() == ""
  editor.answer("draft", :object("no"))
  expect editor.notices() == "draft objected: no, so carry on window notes draft"
  expect editor.ended == [window, notes]
}

test "an agreement to suspend isn't one to quit, and only those asked to quit do" {
  var editor = Editor()
  editor.request("window", :suspend)
  editor.notices()
  editor.agree("notes draft window")
  editor.request("notes", :quit)
  expect editor.notices() == "reconsult notes to quit"
  editor.agree("notes")
  expect editor.notices() == "suspend draft, quit notes, suspend window"
}

test "a request to suspend doesn't weaken one to quit" {
  var editor = Editor()
  editor.request("notes", :quit)
  editor.notices()
  editor.agree("notes")
  editor.request("window", :suspend)
  editor.register("preview", "notes")
  expect editor.notices()
    == "prepare draft to suspend; prepare window to suspend; prepare preview to quit"
  editor.agree("draft window preview")
  expect editor.notices() == "quit preview, suspend draft, quit notes, suspend window"
}

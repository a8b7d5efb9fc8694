// Shutdowns whose caller handles each notice before it takes the next, so that a save spends
// everyone's time.
import ./editor { Editor, time_at }

// Takes notices until there are none, and returns them. Each poll is answered as it comes.
fn run(edit editor: Editor, respond: fn(edit Editor, Str, Bool)) -> List<Text> {
  var lines = List<Text>()
  while editor.next() is some(line) {
    if line.words().list() is [verb, name, ..] and verb is "prepare" | "reconsult" {
      respond(edit editor, name, verb == "prepare")
    }

    lines.push(line)
  }

  lines
}

fn save_and_change(edit editor: Editor, name: Str) {
  editor.now += 250ms
  editor.change(name)
}

test "one that saves on every poll doesn't keep the rest from being asked" {
  var editor = Editor.with_one_document()
  editor.register("log", "window")
  editor.insist("window", :quit, 20s)
  lines = run(edit editor, (edit polled, name, is_first) => {
    if name == "log" { save_and_change(edit polled, name) }
    if name == "notes" and is_first { polled.change(name) }
    polled.answer(name, :agree)
  })

  expect lines[..5].join("; ")
    == "prepare log to quit; prepare notes to quit; prepare window to quit; reconsult log to quit; reconsult notes to quit"
  expect lines.size == 84 and lines[5..83].all(line => line == "reconsult log to quit")
  expect lines[83] == "forced: quit log, quit notes, quit window"
  expect editor.now == time_at(20s) and editor.holdouts == "log (silent)"
}

test "those who are bound are told to prepare first, earliest cutoff first" {
  var editor = Editor()
  editor.request("app", :quit)
  editor.insist("window", :quit, 20s)
  editor.insist("notes", :quit, 10s)
  expect editor.notices()
    == "prepare notes to quit; prepare draft to quit; prepare window to quit; prepare terminal to quit; prepare app to quit"
}

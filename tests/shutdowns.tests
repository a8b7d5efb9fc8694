// Shutdowns whose caller handles each notice before it takes the next, so that a save spends
// everyone's time.
import random
import ./editor { Editor, time_at }

fn save_and_change(edit editor: Editor, name: Str) {
  editor.now += 250ms
  editor.change(name)
}

test "one that saves on every poll doesn't keep the rest from being asked" {
  var editor = Editor.with_one_document()
  editor.register("log", "window")
  editor.insist("window", :quit, 20s)
  lines = editor.run((edit polled, name, is_first) => {
    if name == "log" { save_and_change(edit polled, name) }
    if name == "notes" and is_first { polled.change(name) }
    polled.answer(name, :agree)
  })

  expect lines[..5].join("; ")
    == "prepare log to quit; prepare notes to quit; prepare window to quit; reconsult log to quit; reconsult notes to quit"
  expect lines.size == 84 and lines[5..83].all(line => line == "reconsult log to quit")
  expect lines[83] == "forced: quit log, quit notes, quit window"
  expect editor.now == time_at(20s) and editor.holdouts == "log (silent)"
}

test "those who are bound are told to prepare first, earliest cutoff first" {
  var editor = Editor()
  editor.request("app", :quit)
  editor.insist("window", :quit, 20s)
  editor.insist("notes", :quit, 10s)
  expect editor.notices()
    == "prepare notes to quit; prepare draft to quit; prepare window to quit; prepare terminal to quit; prepare app to quit"
}

type Project = requested_first | requested_last | insisted_first

test "a shutdown that everyone has agreed to doesn't wait for another close's saves" {
  project = each(Project.all)
  var editor = Editor.with_one_document()
  editor.register("project", none)
  for number in 0..100 { editor.register("document{number}", "project") }
  if project == :requested_first { editor.request("project", :quit) }
  if project == :insisted_first { editor.insist("project", :quit, 60s) }
  editor.insist("window", :quit, 5s)
  if project == :requested_last { editor.request("project", :quit) }
  lines = editor.run((edit polled, name, _) => {
    if name.starts_with("document") { polled.now += 100ms }
    polled.agree(name)
  })

  // Only a document's poll takes any time, so these three come at 0 s.
  expect lines[..3].join("; ")
    == "prepare notes to quit; prepare window to quit; quit notes, quit window"
  expect lines.size == 105 and editor.now == time_at(10s)
  expect lines[104].starts_with("quit document99, ") and lines[104].ends_with(", quit project")
}

test "closes with an insisted request are torn down before others, in the order of joining" {
  var editor = Editor()
  editor.request("terminal", :quit)
  editor.insist("notes", :quit, 20s)
  editor.insist("draft", :quit, 10s)
  editor.notices()
  editor.agree("terminal notes draft")
  expect editor.notices() == "quit notes; quit draft; quit terminal"
}

test "another close that keeps saving doesn't hide a shutdown's question" {
  is_log_first = each(false, true)
  var editor = Editor.with_one_document()
  editor.register("log", none)
  if is_log_first { editor.request("log", :quit) }
  editor.insist("window", :quit, 20s)
  if not is_log_first { editor.request("log", :quit) }
  lines = editor.run((edit polled, name, _) => {
    if name == "log" { save_and_change(edit polled, name) }
    if name == "notes" { polled.ask(name, "Save where?") } else { polled.agree(name) }
  })

  // Only log's polls take any time, so all that's before them comes at 0 s.
  expect lines[..6].join("; ")
    == "prepare notes to quit; show notes: Save where?; dismiss notes; prepare window to quit; quit notes, quit window; prepare log to quit"
}

test "a bound participant's question goes first, but not in place of one on the screen" {
  var editor = Editor.with_two_documents()
  editor.register("terminal", none)
  editor.request("terminal", :quit)
  editor.insist("window", :quit, 20s)
  expect editor.notices()
    == "prepare draft to quit; prepare notes to quit; prepare window to quit; prepare terminal to quit"
  editor.ask("terminal", "Stop the build?")
  editor.ask("notes", "Save where?")
  expect editor.notices() == "show notes: Save where?"
  editor.agree("notes")
  expect editor.notices() == "dismiss notes; show terminal: Stop the build?"
  editor.ask("draft", "Keep it?")
  expect editor.notices() == ""
}

// What a participant does on each poll, before it agrees.
type Habit = prompt | asks | saves | keeps_saving

fn follow(edit editor: Editor, name: Str, habit: Habit) {
  match habit {
    :prompt => {}
    :asks => return editor.ask(name, "Save where?")
    :saves => editor.now += 250ms
    :keeps_saving => save_and_change(edit editor, name)
  }

  editor.answer(name, :agree)
}

// Insists that a random window quit by 5 s, which leaves time for each of its parts to save once.
// Other closes are requested before and after that. Returns the editor as the window quits.
fn shut_down(seed: u32, inside: [Habit], outside: [Habit]) -> (Editor, Map<Text, Habit>) {
  var rng = random.new(seed), editor = Editor.with_one_document()
  var habits = Map<Text, Habit>.of_pairs([("window", :prompt), ("notes", :prompt)])
  for name in editor.register_at_random(edit rng, rng.below(8)) {
    habits[name] = inside[rng.below(inside.size)]
  }

  others = List.filled_by(rng.below(40), number => "other{number}")
  for name in others {
    editor.register(name, none)
    habits[name] = outside[rng.below(outside.size)]
  }

  earlier = rng.below(others.size + 1)
  for name in others[..earlier] { editor.request(name, :quit) }
  shutdown = editor.insist("window", :quit, 5s)
  for name in others[earlier..] { editor.request(name, :quit) }
  while not editor.ended.has(shutdown) {
    expect editor.step((edit polled, name, _) => follow(edit polled, name, habits[name]))
      is not none
  }

  (editor, habits)
}

test "whoever else keeps saving, one that needs just one poll is never a holdout" (seed: u32) {
  (editor, habits) = shut_down(seed, Habit.all, Habit.all)
  for name, habit in habits {
    expect habit == :keeps_saving or not editor.holdouts.contains("{name} (")
  }
}

test "a shutdown that needs no saves takes no time, whatever other closes need" (seed: u32) {
  (editor, _) = shut_down(seed, [:prompt, :asks], Habit.all)
  expect editor.now == time_at(0s) and editor.holdouts == ""
}

import closing { Limits }
import ./editor { Editor }

test "those that a request affects get the caller's reply time" {
  reply_time = each(1us, 2s, 1h)
  var editor = Editor(Limits { reply_time })
  editor.request("notes", :quit)
  editor.notices()
  expect editor.coordinator.deadline() == editor.now + reply_time
  editor.now += reply_time - 1us
  expect editor.notices() == ""
  editor.now += 1us
  expect editor.notices() == "notes didn't answer in time, so carry on notes"
}

test "one that registers during a close gets the caller's reply time" {
  reply_time = each(2s, 1h)
  var editor = Editor(Limits { reply_time })
  editor.request("notes", :quit)
  editor.notices()
  editor.now += 1s
  editor.agree("notes")
  editor.register("preview", "notes")
  expect editor.notices() == "prepare preview to quit"
  expect editor.coordinator.deadline() == editor.now + reply_time
}

test "one that prepares again after a forced suspend gets the caller's reply time, and no more" {
  reply_time = each(2s, 1h)
  var editor = Editor(Limits { reply_time })
  editor.request("notes", :quit)
  editor.notices()
  editor.now += 1s
  expect editor.extend("notes", 10s) == 10s
  editor.force("notes", :suspend)
  expect editor.notices() == "forced: suspend notes; prepare notes to quit"
  expect editor.coordinator.deadline() == editor.now + reply_time
  expect editor.coordinator.allowance_left() == 20s
}

test "extensions stop at the caller's allowance" {
  allowance = each(0s, 1us, 1h)
  var editor = Editor(Limits { allowance })
  editor.request("notes", :quit)
  editor.notices()
  expect editor.extend("notes", 24h) == allowance and editor.extend("notes", 1us) == 0s
  expect editor.coordinator.deadline() == editor.now + 5s + allowance
}

test "limits that are as good as forever don't wrap around" {
  forever = Duration.from_seconds(Int.max_value())
  var editor = Editor(Limits { reply_time: forever, allowance: forever })
  editor.request("notes", :quit)
  editor.notices()
  expect editor.extend("notes", forever) == forever and editor.extend("notes", forever) == 0s
  editor.now += 1_000_000h
  expect editor.answer("notes", :saving) and editor.notices() == ""
  editor.agree("notes")
  expect editor.notices() == "quit notes"
  expect editor.coordinator.allowance_left() == forever
}

test "a participant is reconsulted as often as the caller allows, and is named if it changes again" {
  (reconsults, changes_again) = (each(0, 1, 100, 1000), each(false, true))
  var editor = Editor(Limits { reconsults })
  editor.request("window", :quit)
  editor.notices()
  editor.agree("notes draft window")
  for _ in 0..reconsults {
    editor.change("notes")
    expect editor.notices() == "reconsult notes to quit"
    editor.agree("notes")
  }

  if changes_again {
    editor.change("notes")
    expect editor.notices() == "notes kept changing, so carry on window notes draft"
  } else {
    expect editor.notices() == "quit draft, quit notes, quit window"
  }
}

test "by default, a participant is reconsulted 100 times, and no more" {
  changes_again = each(false, true)
  var editor = Editor()
  editor.request("notes", :quit)
  expect editor.notices() == "prepare notes to quit"
  for _ in 0..100 {
    editor.change("notes")
    editor.agree("notes")
    expect editor.notices() == "reconsult notes to quit"
  }

  if changes_again { editor.change("notes") }
  editor.agree("notes")
  expect editor.notices()
    == if changes_again { "notes kept changing, so carry on notes" } else { "quit notes" }
}

test "being asked to quit instead of suspend doesn't count as changing" {
  var editor = Editor(Limits { reconsults: 1 })
  editor.request("window", :suspend)
  editor.notices()
  editor.agree("notes draft window")
  editor.change("notes")
  expect editor.notices() == "reconsult notes to suspend"
  editor.agree("notes")
  editor.request("window", :quit)
  expect editor.notices()
    == "reconsult draft to quit; reconsult notes to quit; reconsult window to quit"
  editor.agree("notes draft window")
  editor.change("draft")
  expect editor.notices() == "reconsult draft to quit"
}

test "a window that's changed by each of a thousand saves is only reconsulted once" {
  var editor = Editor(Limits { reconsults: 1 })
  for number in 0..1000 { editor.register("{number}", "window") }
  editor.request("window", :quit)
  editor.notices()
  editor.agree("notes draft window")
  for number in 0..1000 {
    editor.change("window")
    editor.agree("{number}")
    expect editor.notices() == if number < 999 { "" } else { "reconsult window to quit" }
  }

  editor.agree("window")
  expect editor.notices().ends_with("quit window")
}

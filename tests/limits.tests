import closing { Limits }
import ./editor { Editor }

test "those that a request affects get the caller's reply time" {
  reply_time = each(1us, 2s, 1h)
  var editor = Editor(Limits { reply_time })
  editor.request("notes", :quit)
  editor.notices()
  expect editor.coordinator.deadline() == editor.now + reply_time
  editor.now += reply_time - 1us
  expect editor.notices() == ""
  editor.now += 1us
  expect editor.notices() == "notes didn't answer in time, so carry on notes"
}

test "one that registers during a close gets the caller's reply time" {
  reply_time = each(2s, 1h)
  var editor = Editor(Limits { reply_time })
  editor.request("notes", :quit)
  editor.notices()
  editor.now += 1s
  editor.agree("notes")
  editor.register("preview", "notes")
  expect editor.notices() == "prepare preview to quit"
  expect editor.coordinator.deadline() == editor.now + reply_time
}

test "one that prepares again after a forced suspend gets the caller's reply time, and no more" {
  reply_time = each(2s, 1h)
  var editor = Editor(Limits { reply_time })
  editor.request("notes", :quit)
  editor.notices()
  editor.now += 1s
  expect editor.extend("notes", 10s) == 10s
  editor.force("notes", :suspend)
  expect editor.notices() == "forced: suspend notes; prepare notes to quit"
  expect editor.coordinator.deadline() == editor.now + reply_time
  expect editor.coordinator.allowance_left() == 20s
}

test "extensions stop at the caller's allowance" {
  allowance = each(0s, 1us, 1h)
  var editor = Editor(Limits { allowance })
  editor.request("notes", :quit)
  editor.notices()
  expect editor.extend("notes", 24h) == allowance and editor.extend("notes", 1us) == 0s
  expect editor.coordinator.deadline() == editor.now + 5s + allowance
}

test "limits that are as good as forever don't wrap around" {
  forever = Duration.from_seconds(Int.max_value())
  var editor = Editor(Limits { reply_time: forever, allowance: forever })
  editor.request("notes", :quit)
  editor.notices()
  expect editor.extend("notes", forever) == forever and editor.extend("notes", forever) == 0s
  editor.now += 1_000_000h
  expect editor.answer("notes", :saving) and editor.notices() == ""
  editor.agree("notes")
  expect editor.notices() == "quit notes"
  expect editor.coordinator.allowance_left() == forever
}

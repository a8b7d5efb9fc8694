// Two coordinators that are made and used alike, and are then given each other's values.
import closing { Gone }
import ./editor { Editor }

test "another coordinator's poll isn't agreement, and gets no time" {
  var other = Editor(), editor = Editor()
  requests = (other.request("notes", :quit), editor.request("notes", :quit))
  expect other.notices() == "prepare notes to quit" and editor.notices() == "prepare notes to quit"
  stranger = other.polls["notes"]
  expect not editor.coordinator.answer(stranger, :agree, editor.now)
  expect editor.coordinator.extend(stranger, 10s, editor.now) == 0s
  expect editor.coordinator.allowance_left() == 30s and editor.notices() == ""
  expect other.id("notes") != editor.id("notes") and requests.0 != requests.1
  expect stranger != editor.polls["notes"]

  editor.ask("notes", "Save?")
  expect editor.notices() == "show notes: Save?"
  expect not editor.coordinator.note_choice(stranger, editor.now)
  editor.agree("notes")
  expect editor.notices() == "dismiss notes; quit notes"
}

test "another coordinator's poll gives the time, like any that's too late" {
  var other = Editor(), editor = Editor()
  other.request("notes", :quit)
  editor.request("notes", :quit)
  other.notices()
  editor.notices()
  expect not editor.coordinator.answer(other.polls["notes"], :agree, editor.now + 5s)
  expect editor.notices() == "notes didn't answer in time, so carry on notes"
}

test "another coordinator's participant has no name, and can't be used" {
  var editor = Editor()
  stranger = Editor().id("notes")
  expect editor.coordinator.request(stranger, :quit) fails Gone { participant: stranger }
  expect editor.coordinator.force(stranger, :quit) fails Gone { participant: stranger }
  expect editor.coordinator.insist(stranger, :quit, editor.now) fails Gone { participant: stranger }
  expect editor.coordinator.cutoff(stranger) is none
  expect editor.coordinator.note_change(stranger) fails Gone { participant: stranger }
  expect editor.coordinator.register("preview", stranger) fails Gone { participant: stranger }
  expect editor.coordinator.name(stranger) is none
  expect editor.notices() == "" and editor.coordinator.name(editor.id("notes")) == "notes"
}

test "Gone doesn't tell the caller that another coordinator's participant must have quit" {
  gone = Gone { participant: Editor().id("notes") }
  expect "{gone}" == "the participant has quit, or belongs to another coordinator"
}

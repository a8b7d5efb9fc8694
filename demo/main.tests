import system { FakeLog, FakeStdout }

test "the editor stays open when the user cancels, and closes when they save" {
  var stdout = FakeStdout.new()
  code = with Console = edit stdout, Log = FakeLog.new() { main() }
  expect code == 0
  expect stdout.out.utf8_lossy() == """
    terminal agrees
    window agrees
    "Save notes.txt?" [Save/Discard/Cancel] Cancel
    notes.txt objected: the user canceled
    window carries on
    notes.txt carries on
    terminal carries on

    terminal agrees
    window agrees
    "Save notes.txt?" [Save/Discard/Cancel] Save
    notes.txt starts saving, with 10s more to do it in
    notes.txt is saved, and agrees
    window has changed, and agrees again
    terminal closes
    notes.txt closes
    window closes

    """
}

import system { FakeLog, FakeStdout }

test "the inbox returns when the drafts fail, and the drafts outlive the window" {
  var stdout = FakeStdout.new()
  code = with Console = edit stdout, Log = FakeLog.new() { main() }
  printed = stdout.out.utf8_lossy()
  expect code == 0
  expect printed.contains("drafts: enter created failed\n   720 ms  inbox: enter active completed")
  expect printed.ends_with("window is gone\n") and not printed.contains("drafts: exit created")
}

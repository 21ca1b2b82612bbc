import system { FakeLog, FakeStdout }

test "the demo lists its instructions" {
  var stdout = FakeStdout.new()
  code = with Console = edit stdout, Log = FakeLog.new() { main() }
  expect code == 0
  expect stdout.out.utf8_lossy().lines()
    == ["000  add r1 r2 r3", "032  switch r1 @1000 @1080 ; jump table", "088  halt", "104 bytes"]
}

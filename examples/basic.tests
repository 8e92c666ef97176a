import system { FakeLog, FakeStdout }

test "the example shows each kind of answer" {
  var stdout = FakeStdout.new()
  code = with Console = edit stdout, Log = FakeLog.new() { main() }
  expect code == 0
  expect stdout.out.utf8_lossy().lines() == [
    `tmp{#1, #3} is the user's variable`,
    `tmp{#1, #2} is ambiguous: it could be tmp{#1} or tmp{#2}`,
    `tmp{#3} is unbound: tmp{#1} also needs {#1}; tmp{#2} also needs {#2}`,
    `(tmp{#2} tmp{#1})`,
  ]
}

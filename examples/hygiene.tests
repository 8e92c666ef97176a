import system { FakeLog, FakeStdout }

test "the macro's temporary doesn't capture the user's variable" {
  var stdout = FakeStdout.new()
  code = with Console = edit stdout, Log = FakeLog.new() { main() }
  expect code == 0
  expect stdout.out.utf8_lossy().lines() == [
    `(let tmp{#2} (+ tmp{#2} tmp{#1}))`,
    `tmp{#2, #3} is the macro's temporary`,
    `tmp{#1, #3} is the user's variable`,
  ]
}

import system { FakeLog, FakeStdout }

test "the imported macro finds its private helper" {
  var stdout = FakeStdout.new()
  code = with Console = edit stdout, Log = FakeLog.new() { main() }
  expect code == 0
  expect stdout.out.utf8_lossy().lines() == [
    `greet{#1} is an alias of greet{#2}, and expands to (helper{#2, #3})`,
    `helper{#2, #3} is the library's helper`,
    `helper{#1} is the user's helper`,
  ]
}

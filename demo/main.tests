import system { FakeStdout }

test "the group outlives the cut, and goes with the clipboard" {
  var stdout = FakeStdout.new()
  code = with Console = edit stdout { main() }
  expect code == 0
  expect stdout.out.utf8_lossy().lines() == [
    "After the cut: freed 0, leaving 5",
    "Counting alone leaves 5",
    "After emptying the clipboard: freed 4, leaving 1",
    "Can't bring Start back: the object has been freed",
  ]
}

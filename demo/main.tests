import system { FakeLog, FakeStdout }

test "the demo prints one night in order, and stops at the reset clock" {
  var stdout = FakeStdout.new()
  code = with Console = edit stdout, Log = FakeLog.new() { main() }
  expect code == 0
  expect stdout.out.utf8_lossy().lines() == [
    "00:12  ford       1 badger",
    "01:35  ford       4 red deer",
    "01:35  salt lick  2 badger",
    "02:20  salt lick  4 red deer",
    "04:20  ford       1 lynx",
    "",
    "The next night:",
    "00:30  ford       1 lynx",
    "stopped: camera 0 ran backwards at photo 2, from time 30 to 0",
  ]
}

test "a line that can't be read stops the merge" {
  expect print_timeline([MemoryCard { lines: ["5,yeti,1"] }]) fails BadLine { line: "5,yeti,1" }
}

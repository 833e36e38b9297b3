import system { FakeLog, FakeStdout }

test "each listing goes to the people whose searches it satisfies" {
  var stdout = FakeStdout.new()
  code = with Console = edit stdout, Log = FakeLog.new() { main() }
  expect code == 0
  expect stdout.out.utf8_lossy().lines() == [
    "2 bedrooms in York for 210,000: tell Ada, Dee",
    "4 bedrooms in Leeds for 450,000: tell Ben, Cy, Dee, Eve",
    "2 bedrooms in Hull for 120,000: tell Dee, Eve",
    "2 bedrooms in Leeds for 480,000: tell Dee",
    "Ada has found a home.",
    "2 bedrooms in York for 210,000: tell Dee",
  ]
}

import system { FakeStdout }

test "the answers agree on thousands of points" with Console = FakeStdout.new() {
  set_time_limit(120s)
  expect measure(each(Layout.all), 3000)
}

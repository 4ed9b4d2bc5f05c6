import system { FakeLog, FakeStdout }

test "the retries come and go, and the other humps keep their identifiers" {
  var stdout = FakeStdout.new()
  code = with Console = edit stdout, Log = FakeLog.new() { main() }
  expect code == 0
  expect stdout.out.utf8_lossy().trim() == """
    Healthy, after 2000 readings
      hump 2: 11.9 ± 2.0 ms, 82% of readings
      hump 1: 90.7 ± 14.2 ms, 18% of readings
      2 gives way to 1 at 22.7 ms
    Retrying, after 4000 readings
      hump 2: 12.0 ± 2.0 ms, 72% of readings
      hump 1: 89.7 ± 15.4 ms, 19% of readings
      hump 3: 401.0 ± 33.2 ms, 9% of readings
      2 gives way to 1 at 22.1 ms
      1 gives way to 3 at 190.9 ms
    Fixed, after 6000 readings
      hump 2: 12.0 ± 2.0 ms, 82% of readings
      hump 1: 91.3 ± 14.7 ms, 18% of readings
      2 gives way to 1 at 22.7 ms
    A response of 22 ms is 89% likely to be hump 2's
    A response of 22 ms is 11% likely to be hump 1's
    """
}

import system { FakeLog, FakeStdout }

test "forbidden moves make the belt longer, and then rule it out, and so do homes and a room" {
  var stdout = FakeStdout.new()
  code = with Console = edit stdout, Log = FakeLog.new() { main() }
  expect code == 0
  expect stdout.out.utf8_lossy() == """
    Sturdy plugs
      arriving    up, right, down, left
      low_fence   up, right, left
      paddle      up
      No layout has fewer stations.
    If the paddle would bend pins that point up
      arriving    up, right, down, left
      low_fence   up, right, left
      tall_fence  up, right, down
      tall_fence  right, down, left
      low_fence   right, left
      paddle      up
      No layout has fewer stations.
    If that belt only holds 4 stations
      No layout fits. Order a belt that holds 5 stations.
    If the fences would snap pins that point down
      These can never be lined up: up, down.
    If the gripper needs the pins to one side
      arriving    up, right, down, left
      low_fence   up, right, left
      paddle      up
      tall_fence  right
      No layout has fewer stations.
    If it needs them down, and a tall fence would jam on pins that point right
      This can never be turned for the gripper: up.

    """
}

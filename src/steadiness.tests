// Each check-in gives when its connection was made, and when it arrives.
fn is_unsteady_after(check_ins: [(Duration, Duration)]) -> Bool {
  var steadiness = Steadiness(lease_time: 5s)
  for (connected_at, now) in check_ins {
    steadiness.hear(0, connected_at, now)
    steadiness.hear(1, 0s, now)
  }

  expect not steadiness.unsteady.has(1)
  steadiness.unsteady.has(0)
}

test is_unsteady_after {
  [(0s, 1s), (2s, 2s), (2s, 3s)]              => false  // It came back just once.
  [(2s, 2s), (0s, 2s), (2s, 3s)]              => false  // A late check-in isn't a comeback.
  [(2s, 2s), (4s, 5s)]                        => true
  [(2s, 2s), (1h, 1h)]                        => true   // Staying down doesn't settle it.
  [(2s, 2s), (2s, 22s), (23s, 23s)]           => false  // It settled in between.
  [(2s, 2s), (4s, 5s), (4s, 24999ms)]         => true
  [(2s, 2s), (4s, 5s), (4s, 25s)]             => false
  [(2s, 2s), (4s, 5s), (2s, 25s)]             => true  // Nor does a late check-in settle it.
  [(2s, 2s), (4s, 5s), (9s, 9s), (9s, 25s)]   => true  // Each comeback begins the wait again.
  [(2s, 2s), (4s, 5s), (4s, 25s), (26s, 26s)] => false
}

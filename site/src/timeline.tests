import ./samples { square_flight }

test "the balloon climbs on the spot, rides each leg, and comes down at the landing" {
  // It flies 200 m east in 1 second, and 400 m south in 1.6, with 0.7 for each change of height.
  flight = square_flight(1, [2, 4])
  steps = [
    (0.0, 400.0, 300.0, 0.0, 0.0),
    (0.35, 400.0, 300.0, 0.5, 0.0),
    (1.2, 410.0, 300.0, 1.0, 1.0),
    (2.05, 420.0, 300.0, 1.5, 2.0),
    (3.2, 420.0, 320.0, 2.0, 4.0),
    (4.35, 420.0, 340.0, 1.0, 6.0),
  ]

  for (seconds, x, y, height, minute) in steps {
    pose = pose_after(flight, seconds)
    expect (pose.place - Point { x, y }).length() < 0.001
    expect pose.height.is_near(height, 0.001) and pose.minute.is_near(minute, 0.001)
  }

  expect duration(flight).is_near(4.7, 0.001)
  expect pose_after(flight, 4.71) == at_landing(flight)
}

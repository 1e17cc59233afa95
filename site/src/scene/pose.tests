// A square whose top has slid 50 to the right.
fn leaning_square() -> Pose {
  Pose {
    homes: [vec2(0.0, 100.0), vec2(100.0, 100.0), vec2(100.0, 0.0), vec2(0.0, 0.0)],
    spots: [vec2(0.0, 100.0), vec2(100.0, 100.0), vec2(150.0, 0.0), vec2(50.0, 0.0)],
  }
}

test "a window leans with its wall" {
  warp = leaning_square().warp([0, 1, 2, 3], vec2(30.0, 20.0))
  expect coordinates(warp.origin) == "70.0,20.0"
  expect (warp.across - vec2(1.0, 0.0)).length() < 1e-9
  expect (warp.down - vec2(-0.5, 1.0)).length() < 1e-9
}

test "a wall surrounds what's inside it at home" {
  spots = [vec2(10.0, 10.0), vec2(-10.0, 50.0), vec2(120.0, 10.0), vec2(50.0, 110.0)]
  expect spots.map(spot => leaning_square().surrounds([0, 1, 2, 3], spot))
    == [true, false, false, false]
}

test "the pointer finds the nearest gumdrop or bar where it's drawn, if that's within reach" {
  pose = leaning_square()
  expect pose.gumdrop_near(vec2(90.0, 0.0), 70.0) == 3
  expect pose.gumdrop_near(vec2(90.0, 0.0), 30.0) is none
  expect pose.bar_near([Bar(0, 1), Bar(2, 3)], vec2(100.0, 10.0), 20.0) == Bar(2, 3)
  expect pose.bar_near([Bar(0, 1), Bar(2, 3)], vec2(20.0, 0.0), 20.0) is none
}

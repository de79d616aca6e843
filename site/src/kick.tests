const straight = Kick {
  setup: Setup { slant: :steep, width: :wide, roof: :plain, curl: :straight },
  heading: 30,
  radius: 3000,
  offset: -100,
  run_up: 1000,
}

// It's 300 cm from the ridge to the wall, and 300 × tan 50° is 357.5.
expect straight.exit_spot() == 258

test "a curling kick comes out where its circle meets the far wall" {
  // On a square barn, the ball moves 3000 − √(3000² − 300²) = 15.04 cm to one side.
  square = Setup { ..straight.setup, slant: :square }
  expect Kick { ..straight, setup: Setup { ..square, curl: :right } }.exit_spot() == -85
  expect Kick { ..straight, setup: Setup { ..square, curl: :left } }.exit_spot() == -115
}

test "the ball enters at the near wall and leaves at the far one" (kick: Kick) {
  half_width = F64(kick.setup.width.centimeters) / 2.0
  expect kick.start() < kick.entry() < kick.exit() < kick.rest()
  expect kick.point(kick.entry()).y.is_near(half_width, 1e-6)
  expect kick.point(kick.exit()).y.is_near(-half_width, 1e-6)
  expect kick.point(kick.exit()).x.is_near(F64(kick.exit_spot()), 0.5)
}

// The curvature of the circle through three points, which is positive if they turn to the right.
fn curvature_through(a: Point, b: Point, c: Point) -> F64 {
  2.0 * (b - a).cross(c - b) / ((b - a).length() * (c - b).length() * (c - a).length())
}

test "the ball curls on the field just as much under the roof as before and after" (kick: Kick) {
  expected = match kick.setup.curl {
    :left => -1.0 / F64(kick.radius)
    :straight => 0.0
    :right => 1.0 / F64(kick.radius)
  }

  points = kick.arc().points(kick.start(), kick.rest()).map(point => kick.on_field(point))
  for i in 2..points.size {
    expect curvature_through(points[i - 2], points[i - 1], points[i]).is_near(expected, 1e-12)
  }
}

test "on the field, the ball passes the ridge at the kick's heading" (kick: Kick) {
  step = kick.on_field(kick.point(1.0)) - kick.on_field(kick.point(-1.0))
  expect step.x.atan2(-step.y).to_degrees().is_near(F64(kick.heading), 1e-6)
}

test "a point beyond the far wall picks the spot that's next to it" (kick: Kick, spot: Spot) {
  expect kick.spot_near(kick.on_field(Point { x: F64(spot), y: -700.0 })) == spot
}

expect straight.spot_near(Point { x: 5000.0, y: 0.0 }) == half_length

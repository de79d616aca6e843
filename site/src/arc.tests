// A circle of radius 1000 about (1000, 0).
const right_curl = Arc { anchor_x: 0.0, sine: 0.0, cosine: 1.0, curvature: 0.001 }

// A line that moves 3 to the right for each 4 up.
const straight = Arc { anchor_x: 50.0, sine: 0.6, cosine: 0.8, curvature: 0.0 }

fn is_at(point: Point, x: F64, y: F64) -> Bool { (point - Point { x, y }).length() < 1e-6 }

test "a straight kick keeps its heading" {
  expect is_at(straight.at(500.0), 350.0, -400.0)
  expect is_at(straight.at(-500.0), -250.0, 400.0)
  expect straight.drift(-500.0).is_near(0.75, 1e-9)
}

test "a curl to the right follows its circle, before the anchor and after it" {
  expect is_at(right_curl.at(1000.0), 400.0, -800.0)
  expect is_at(right_curl.at(-1000.0), 400.0, 800.0)
  expect right_curl.drift(1000.0).is_near(4.0 / 3.0, 1e-9)
}

test "a crossing is on the line that was asked for" {
  arc = Arc { ..straight, curvature: each(-0.0004, 0.0, 0.0004) }
  y = each(-300.0, 0.0, 150.0)
  progress = arc.crossing(y) else panic("there's no crossing")
  expect arc.at(progress).y.is_near(y, 1e-9)
}

expect right_curl.crossing(-1001.0) is none

test "a stretch runs from its start to its end" {
  points = straight.points(-500.0, 500.0)
  expect is_at(points[0], -250.0, 400.0) and is_at(points[points.size - 1], 350.0, -400.0)
}

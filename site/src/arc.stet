// The path of a ball that curls steadily. Lengths are in centimeters, and y points down.
import vectors { Vec2 }

pub type Point = Vec2<F64>

// One over the radius. It's positive for a curl to the right, and zero for a straight kick.
pub type Curvature = F64 where -0.001 <= it <= 0.001

// How far along an arc a point is. It's negative before the arc's anchor, and near the anchor it's
// the distance rolled.
pub type Progress = F64 where -3000.0 <= it <= 3000.0

// An arc knows nothing of barns, and has one curvature from end to end. At its anchor, which is at
// (anchor_x, 0), it heads up the screen and to the right by the angle that has this sine and
// cosine.
pub data Arc { anchor_x: F64, sine: F64, cosine: F64, curvature: Curvature }
  where anchor_x.abs() <= 1000.0
    and 0.0 <= sine <= 1.0
    and 0.0 <= cosine <= 1.0
    and (sine * sine + cosine * cosine - 1.0).abs() <= 1e-14

// This is zero on the arc's circle, or on its line if it's straight. Close by, it's the distance
// from there.
pub spec fn stray(arc: Arc, point: Point) -> F64 {
  (x, y) = (point.x - arc.anchor_x, point.y)
  arc.curvature * (x * x + y * y) / 2.0 - (x * arc.cosine + y * arc.sine)
}

// How far a point is in front of the anchor, in the direction that the arc heads there.
spec fn distance_ahead(arc: Arc, point: Point) -> F64 {
  (point.x - arc.anchor_x) * arc.sine - point.y * arc.cosine
}

// This traces a circle by the tangent of half the turn, so that a straight kick is no special case.
pub fn Arc.at(self, progress: Progress) -> Point {
  // Wherever the ball is, seen or hidden, it's on one and the same circle.
  claim stray(self, result).abs() <= 1e-6
  claim (result.x - @anchor_x).abs() <= 7500.0 and result.y.abs() <= 7500.0

  // This says where on that circle it is, so the ball can't stand still or roll backward.
  spec tangent = @curvature * progress / 2.0
  claim (distance_ahead(self, result) * (1.0 + tangent * tangent) - progress).abs() <= 1e-6

  half_turn = @curvature * progress / 2.0
  ahead = progress / (1.0 + half_turn * half_turn)
  aside = ahead * half_turn
  Point { x: @anchor_x + ahead * @sine + aside * @cosine, y: aside * @sine - ahead * @cosine }
}

// This takes in every kick's arc: it heads within 50° of straight up, on a radius of 24 m or more.
pub spec fn is_gentle(arc: Arc) -> Bool {
  arc.cosine >= 0.64 and arc.sine <= 0.77 and arc.curvature.abs() <= 0.00042
}

// Where the arc first meets the level line at y, going out from its anchor. It's none if the arc
// curls away before it gets there.
pub fn Arc.crossing(self, y: F64) -> Progress? {
  claim if is_gentle(self) and y.abs() <= 300.0 {
    result is some(progress)
      and (@at(progress).y - y).abs() <= 1e-6
      and (@at(progress).x - @anchor_x).abs() <= 600.0
      and progress.abs() <= 600.0
      and (if y >= 150.0 { progress <= -100.0 })
      and (if y <= -150.0 { progress >= 100.0 })
  }

  // Setting `at(progress).y` to y gives a quadratic, and this form of its root allows a zero curve.
  bend = @curvature * y
  discriminant = @cosine * @cosine + 2.0 * bend * @sine - bend * bend
  if discriminant <= 0.0 { return none }
  Progress.of(-2.0 * y / (@cosine + discriminant.sqrt()))
}

// How far the ball moves to the right for each centimeter that it moves up, at this point.
pub fn Arc.drift(self, progress: Progress) -> F64 {
  // Near the anchor, a step that way is square to the radius, so it's along the arc.
  claim if is_gentle(self) and progress.abs() <= 600.0 {
    point = @at(progress)
    (radius_x, radius_y) =
      (@curvature * (point.x - @anchor_x) - @cosine, @curvature * point.y - @sine)
    result.abs() <= 4.0 and (result * radius_x - radius_y).abs() <= 1e-9
  }

  half_turn = @curvature * progress / 2.0
  (ahead, aside) = (1.0 - half_turn * half_turn, 2.0 * half_turn)
  (ahead * @sine + aside * @cosine) / (ahead * @cosine - aside * @sine)
}

// Points along a stretch of the arc, close enough together to be drawn as a smooth line.
pub fn Arc.points(self, from: Progress, to: Progress) -> List<Point> {
  claim every point in result { stray(self, point).abs() <= 1e-6 }

  // They're evenly spaced, from one end of the stretch to the other.
  claim result.size == 25
  claim every i, point in result { identical(point, @at(from + (to - from) * F64(i) / 24.0)) }

  steps = 24
  List.filled_by(steps + 1, i => @at(from + (to - from) * F64(i) / F64(steps)))
}

// Up to 20 m from its anchor, a gentle arc doesn't come back to a level that it had near there.
pub proof fn keeps_climbing(arc: Arc, near: Progress, other: Progress) {
  require is_gentle(arc), near.abs() <= 600.0, other.abs() <= 2000.0
  claim if other <= near { arc.at(other).y >= arc.at(near).y - 1e-6 }
  claim if other >= near { arc.at(other).y <= arc.at(near).y + 1e-6 }

  (a, b) = (arc.curvature * near / 2.0, arc.curvature * other / 2.0)
  rate = (arc.cosine * (1.0 - a * b) - arc.sine * (a + b)) / ((1.0 + a * a) * (1.0 + b * b))
  prove 0.1 <= rate <= 2.0
  prove (arc.at(other).y - arc.at(near).y - (near - other) * rate).abs() <= 1e-7
}

// Two points that are close along a gentle arc are close on the ground.
pub proof fn moves_smoothly(arc: Arc, one: Progress, other: Progress) {
  require is_gentle(arc), one.abs() <= 2000.0, other.abs() <= 2000.0, (one - other).abs() <= 28.0
  claim arc.at(one).x.abs() <= 1e4 and arc.at(one).y.abs() <= 1e4
  claim (arc.at(one).x - arc.at(other).x).abs() <= 56.0
  claim (arc.at(one).y - arc.at(other).y).abs() <= 56.0

  (a, b) = (arc.curvature * one / 2.0, arc.curvature * other / 2.0)
  right = (arc.sine * (1.0 - a * b) + arc.cosine * (a + b)) / ((1.0 + a * a) * (1.0 + b * b))
  up = (arc.cosine * (1.0 - a * b) - arc.sine * (a + b)) / ((1.0 + a * a) * (1.0 + b * b))
  prove right.abs() <= 1.9 and up.abs() <= 1.9
  prove (arc.at(one).x - arc.at(other).x - (one - other) * right).abs() <= 1e-6
  prove (arc.at(other).y - arc.at(one).y - (one - other) * up).abs() <= 1e-6
}

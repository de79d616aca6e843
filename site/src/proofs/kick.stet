// The steps behind the claims in kick.stet.
part of kick

spec fn is_direction_of(degrees: Int, direction: Point) -> Bool {
  angle = F64(degrees).to_radians()
  (sine, cosine) = (angle.sin(), angle.cos())
  0.0 <= sine <= 1.0
    and 0.0 <= cosine <= 1.0
    and (sine * sine + cosine * cosine - 1.0).abs() <= 1e-14
    and (sine - direction.x).abs() <= 1e-15
    and (cosine + direction.y).abs() <= 1e-15
}

proof fn slants_are_as_written(kick: Kick) {
  claim is_direction_of(kick.setup.slant.degrees, ridge_direction(kick))

  // The prover can't follow a sine, but it can work one out for a constant.
  prove is_direction_of(0, Point { x: 0.0, y: -1.0 })
  prove is_direction_of(25, Point { x: 0.42261826174069944, y: -0.9063077870366499 })
  prove is_direction_of(50, Point { x: 0.766044443118978, y: -0.6427876096865394 })
}

proof fn curvature_is_one_over_radius(sign: Int, radius: Radius) {
  require -1 <= sign <= 1

  curvature = F64(sign) / F64(radius)
  claim curvature.abs() <= 0.00042 and (curvature * F64(radius) - F64(sign)).abs() <= 1e-15
}

proof fn a_kicks_arc_is_gentle(kick: Kick, arc: Arc) {
  require is_arc_of(kick, arc)
  claim is_gentle(arc) by { cases kick.setup.slant }

  prove (arc.curvature * F64(kick.radius)).abs() <= 1.001
  prove arc.curvature.abs() <= 0.00042
}

proof fn root_is_near(square: F64, radius: F64) {
  require 2400.0 <= radius <= 3600.0, (square - radius * radius).abs() <= 0.1
  claim (square.sqrt() - radius).abs() <= 0.001
}

proof fn stray_times_diameter(curvature: F64, to_center: F64, square: F64, right: F64) {
  require curvature.abs() <= 0.001,
    to_center.abs() <= 3600.0,
    square.abs() <= 2e8,
    right.abs() <= 2e4
  require (curvature * to_center - 1.0).abs() <= 1e-14
  require (curvature * square / 2.0 - right).abs() <= 1e-6
  claim (square - 2.0 * to_center * right).abs() <= 0.01

  (strayed, rounded) = (curvature * square / 2.0 - right, curvature * to_center - 1.0)
  prove (to_center * strayed).abs() <= 0.004 and (square * rounded).abs() <= 1e-5
}

proof fn square_from_center(x: F64, y: F64, forward: Point, to_center: F64, right: F64) {
  require x.abs() <= 7500.0, y.abs() <= 7500.0, to_center.abs() <= 3600.0, right.abs() <= 2e4
  require forward.x.abs() <= 1.0, forward.y.abs() <= 1.0
  require (forward.x * forward.x + forward.y * forward.y - 1.0).abs() <= 1e-14
  require (right - (y * forward.x - x * forward.y)).abs() <= 1e-9
  require (x * x + y * y - 2.0 * to_center * right).abs() <= 0.01

  (across, down) = (x + to_center * forward.y, y - to_center * forward.x)
  claim (across * across + down * down - to_center * to_center).abs() <= 0.05
}

// A point on the circle of a kick's arc is on the path that the kick's settings describe.
proof fn stray_is_distance(kick: Kick, arc: Arc, point: Point) {
  require is_arc_of(kick, arc)
  require stray(arc, point).abs() <= 1e-6
  require (point.x - F64(kick.offset)).abs() <= 7500.0, point.y.abs() <= 7500.0
  claim distance_from_path(kick, point) <= 0.001

  forward = ridge_direction(kick)
  (x, y) = (point.x - F64(kick.offset), point.y)
  radius = F64(kick.radius)
  if kick.setup.curl != :straight {
    to_center = radius * if kick.setup.curl == :right { 1.0 } else { -1.0 }
    (across, down) = (x + to_center * forward.y, y - to_center * forward.x)
    (square, right) = (x * x + y * y, x * arc.cosine + y * arc.sine)
    prove (arc.curvature * to_center - 1.0).abs() <= 1e-14
    stray_times_diameter(arc.curvature, to_center, square, right)
    prove (right - (y * forward.x - x * forward.y)).abs() <= 1e-9
    prove (forward.x * forward.x + forward.y * forward.y - 1.0).abs() <= 1e-14
    square_from_center(x, y, forward, to_center, right)
    prove (to_center * to_center - radius * radius).abs() <= 1e-6
    root_is_near(across * across + down * down, radius)
  }
}

proof fn meets_the_wall(arc: Arc, y: F64) {
  require is_gentle(arc), arc.anchor_x.abs() <= 150.0, y.abs() <= 300.0
  claim arc.crossing(y) is some(progress) and is_on_wall(arc.at(progress), y)
}

proof fn passes_each_wall_once(
  arc: Arc,
  entry: Progress,
  exit: Progress,
  wall: F64,
  progress: Progress,
) {
  require is_gentle(arc), entry.abs() <= 600.0, exit.abs() <= 600.0, progress.abs() <= 2000.0
  require 150.0 <= wall <= 300.0, is_on_wall(arc.at(entry), wall), is_on_wall(arc.at(exit), -wall)

  y = arc.at(progress).y
  claim if progress <= entry { y >= wall - 1e-5 }
  claim if entry <= progress <= exit { y.abs() <= wall + 1e-5 }
  claim if exit <= progress { y <= -wall + 1e-5 }

  keeps_climbing(arc, entry, progress)
  keeps_climbing(arc, exit, progress)
  prove if entry <= progress { y <= wall + 1e-5 }
  prove if progress <= exit { y >= -wall - 1e-5 }
}

fn is_a_turn(degrees: Int) -> Bool {
  angle = F64(degrees).to_radians()
  angle.cos().abs() <= 1.0 and angle.sin().abs() <= 1.0
}

fn are_turns(from: Int, to: Int) -> Bool {
  claim result == every degrees in from..to { is_a_turn(degrees) }

  for degrees in from..to {
    if not is_a_turn(degrees) { return false }
  }

  true
}

proof fn tilt_is_a_turn(kick: Kick) {
  claim is_a_turn(kick.tilt())

  // The prover works this out for each tilt that a barn can have.
  prove are_turns(-30, 41)
}

proof fn rotates_smoothly(turn: Point, a: Point, b: Point) {
  require turn.x.abs() <= 1.0, turn.y.abs() <= 1.0
  require a.x.abs() <= 1e4, a.y.abs() <= 1e4, (a.x - b.x).abs() <= 56.0, (a.y - b.y).abs() <= 56.0
  claim (a.rotate(turn).x - b.rotate(turn).x).abs() <= 113.0
  claim (a.rotate(turn).y - b.rotate(turn).y).abs() <= 113.0
}

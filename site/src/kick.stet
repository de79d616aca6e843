// One kick at one barn. Its points are in the barn's own frame: the origin is the barn's middle, x
// runs to the right along the ridge, and the ball goes in at the bottom and comes out at the top.
import json { Json }

import ./arc { Arc, Point, Progress, is_gentle, keeps_climbing, stray }
import ./setup { Setup }

part proofs/kick

pub const half_length = 900  // The barn reaches this far on each side of its middle.
pub const ball_radius = 24.0

const run_out = 560.0  // The ball rolls this far past the far wall.
const reach = 300.0    // A point counts as near the far wall from this far away.

// A place on the far wall, in centimeters to the right of its middle.
pub type Spot = Int where -half_length <= it <= half_length

pub type Heading = Int where 20 <= it <= 40
pub type Radius = Int where 2400 <= it <= 3600
pub type Offset = Int where -150 <= it <= 150
pub type RunUp = Int where 600 <= it <= 1300

pub data Kick {
  setup: Setup,
  // Where the ball is heading as it passes under the ridge, in degrees to the right of straight up.
  heading: Heading,
  // The radius of its curl, which a straight kick ignores.
  radius: Radius,
  // Where it passes under the ridge.
  offset: Offset,
  // How far it rolls before it reaches the near wall.
  run_up: RunUp,
}

pub Kick is Json

// The way that the ball heads as it passes under the ridge. These are the sines and cosines of 0°,
// 25° and 50°, written out so that the claims don't take them from the code.
spec fn ridge_direction(kick: Kick) -> Point {
  match kick.setup.slant {
    :square => Point { x: 0.0, y: -1.0 }
    :gentle => Point { x: 0.42261826174069944, y: -0.9063077870366499 }
    :steep => Point { x: 0.766044443118978, y: -0.6427876096865394 }
  }
}

// How far a point is from the path that a kick's settings describe. That's a line through its place
// on the ridge, or a circle of its radius that touches the line there, on the side that it curls
// to.
pub spec fn distance_from_path(kick: Kick, point: Point) -> F64 {
  forward = ridge_direction(kick)
  (x, y) = (point.x - F64(kick.offset), point.y)
  if kick.setup.curl == :straight { return (y * forward.x - x * forward.y).abs() }

  to_center = F64(kick.radius) * if kick.setup.curl == :right { 1.0 } else { -1.0 }
  (across, down) = (x + to_center * forward.y, y - to_center * forward.x)
  ((across * across + down * down).sqrt() - F64(kick.radius)).abs()
}

spec fn is_arc_of(kick: Kick, arc: Arc) -> Bool {
  forward = ridge_direction(kick)
  arc.anchor_x == F64(kick.offset)
    and (arc.sine - forward.x).abs() <= 1e-15
    and (arc.cosine + forward.y).abs() <= 1e-15
    and (arc.curvature * F64(kick.radius) - F64(kick.setup.curl.sign)).abs() <= 1e-15
}

pub fn Kick.arc(self) -> Arc {
  claim is_arc_of(self, result)
  claim is_gentle(result) by { a_kicks_arc_is_gentle(self, result) }
  claim never panics

  proof slants_are_as_written(self)
  slant = F64(@setup.slant.degrees).to_radians()
  curvature = F64(@setup.curl.sign) / F64(@radius)
  prove (slant.sin() * slant.sin() + slant.cos() * slant.cos() - 1.0).abs() <= 1e-14
  proof curvature_is_one_over_radius(@setup.curl.sign, @radius)
  Arc { anchor_x: F64(@offset), sine: slant.sin(), cosine: slant.cos(), curvature }
}

// How far the barn is turned clockwise on the field, in degrees.
pub fn Kick.tilt(self) -> Int { @heading - @setup.slant.degrees }

pub fn Kick.half_width(self) -> F64 {
  claim result == match @setup.width {
    :narrow => 150.0
    :middling => 225.0
    :wide => 300.0
  }

  F64(@setup.width.centimeters) / 2.0
}

// The ball passes these four places in turn. It's kicked, goes in at the near wall, comes out at
// the far one, and stops.
pub fn Kick.start(self) -> Progress {
  claim -1900.0 <= result < @entry() and (@entry() - result - F64(@run_up)).abs() <= 1e-6

  @entry() - F64(@run_up)
}

pub fn Kick.entry(self) -> Progress {
  claim is_on_wall(@point(result), @half_width()) and -600.0 <= result <= -100.0

  @crossing(@half_width())
}

pub fn Kick.exit(self) -> Progress {
  claim is_on_wall(@point(result), -@half_width()) and 100.0 <= result <= 600.0

  @crossing(-@half_width())
}

pub fn Kick.rest(self) -> Progress {
  claim result <= 1200.0 and (result - @exit() - 560.0).abs() <= 1e-6

  @exit() + run_out
}

// It's on the long wall at y, and well short of either corner.
spec fn is_on_wall(point: Point, y: F64) -> Bool {
  (point.y - y).abs() <= 1e-6 and point.x.abs() <= 751.0
}

fn Kick.crossing(self, y: F64) -> Progress {
  proved require 150.0 <= y.abs() <= 300.0
  claim is_on_wall(@point(result), y)
  claim if y > 0.0 { -600.0 <= result <= -100.0 } else { 100.0 <= result <= 600.0 }
  claim never panics

  proof meets_the_wall(@arc(), y)
  @arc().crossing(y) else panic("no curl is tight enough to miss a wall")
}

pub fn Kick.point(self, progress: Progress) -> Point {
  // Seen or hidden, the ball is on the path of the kick's own slant, curl and radius.
  claim distance_from_path(self, result) <= 0.001 by { stray_is_distance(self, @arc(), result) }

  @arc().at(progress)
}

// No part of the approach is under the roof, and nor is any of the path that follows the exit.
pub proof fn the_ball_is_between_the_walls_just_once(kick: Kick, progress: Progress) {
  require kick.start() <= progress <= kick.rest()

  (y, wall) = (kick.point(progress).y, kick.half_width())
  claim if progress <= kick.entry() { y >= wall - 1e-5 }
  claim if kick.entry() <= progress <= kick.exit() { y.abs() <= wall + 1e-5 }
  claim if kick.exit() <= progress { y <= -wall + 1e-5 }

  passes_each_wall_once(kick.arc(), kick.entry(), kick.exit(), wall, progress)
}

// Where the ball really comes out.
pub fn Kick.exit_spot(self) -> Spot {
  claim (F64(result) - @point(@exit()).x).abs() <= 0.501

  nearest_spot(@point(@exit()).x)
}

pub fn nearest_spot(x: F64) -> Spot {
  claim if x.abs() <= 900.0 { (F64(result) - x).abs() <= 0.5001 }
  claim if x >= 900.0 { result == 900 }
  claim if x <= -900.0 { result == -900 }

  x.round().to_int_clamped(-half_length, half_length)
}

// A point of the barn's frame as it lies on the field, whose origin is the barn's middle too.
pub fn Kick.on_field(self, point: Point) -> Point { turned(point, @tilt()) }

// Points that are close in the barn's frame are close on the field too.
pub proof fn turns_smoothly(kick: Kick, a: Point, b: Point) {
  require a.x.abs() <= 1e4, a.y.abs() <= 1e4, (a.x - b.x).abs() <= 56.0, (a.y - b.y).abs() <= 56.0
  claim (kick.on_field(a).x - kick.on_field(b).x).abs() <= 113.0
  claim (kick.on_field(a).y - kick.on_field(b).y).abs() <= 113.0

  tilt_is_a_turn(kick)
  angle = F64(kick.tilt()).to_radians()
  rotates_smoothly(Point { x: angle.cos(), y: angle.sin() }, a, b)
}

// The place on the far wall that's nearest to a point on the field.
pub fn Kick.spot_near(self, point: Point) -> Spot { nearest_spot(turned(point, -@tilt()).x) }

pub fn Kick.is_near_wall(self, point: Point) -> Bool {
  place = turned(point, -@tilt())
  (place.y + @half_width()).abs() <= reach and place.x.abs() <= F64(half_length) + reach
}

fn turned(point: Point, degrees: Int) -> Point {
  angle = F64(degrees).to_radians()
  point.rotate(Point { x: angle.cos(), y: angle.sin() })
}

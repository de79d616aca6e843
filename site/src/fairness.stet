// Which kicks show enough of themselves to be judged.
import ./arc { Point, Progress, moves_smoothly }
import ./kick { Kick, ball_radius, half_length, turns_smoothly }

part proofs/fairness

// The part of the field that's drawn. It's as wide on the left as on the right, so a mirror image
// shows just as much as its original.
pub const field_half_width = 1500.0
pub const field_top = -1050.0
pub const field_bottom = 1550.0

const shortest_approach = 900.0
const least_bow = 2.0 * ball_radius
const border = 140.0  // This leaves room for the farmhand at the field's edge.
const least_wall_to_spare = 250

// Everything that's played or shown has this type.
pub type FairKick = Kick where is_fair(it)

pub fn is_fair(kick: Kick) -> Bool {
  is_approach_in_view(kick)
    and is_approach_long_enough(kick)
    and is_curl_plain(kick)
    and has_room_to_miss(kick)
}

// These give the limits as a player would, and don't take them from the code that applies them.
pub proof fn the_whole_approach_is_on_the_field(kick: FairKick, progress: Progress) {
  require kick.start() <= progress <= kick.entry()
  claim is_ball_in_picture(kick.on_field(kick.point(progress)))

  is_near_a_checked_point(kick, progress)
}

// The picture is 30 m by 26 m, and all of a 48 cm ball is inside it, mirrored or not.
spec fn is_ball_in_picture(place: Point) -> Bool {
  place.x.abs() <= 1500.0 - 24.0 and -1050.0 + 24.0 <= place.y <= 1550.0 - 24.0
}

pub proof fn a_curl_bows_by_a_balls_width(kick: FairKick) {
  require kick.setup.curl != :straight

  start = kick.point(kick.start())
  chord = kick.point(kick.entry()) - start
  halfway = kick.point((kick.start() + kick.entry()) / 2.0) - start

  // The cross product is the chord's length times the halfway point's distance from it.
  claim chord.length() >= 900.0 and chord.cross(halfway).abs() >= 48.0 * chord.length()
}

pub proof fn a_mark_can_miss_on_either_side(kick: FairKick) {
  claim -900 <= kick.exit_spot() - 250 and kick.exit_spot() + 250 <= 900
}

fn is_approach_in_view(kick: Kick) -> Bool {
  approach = kick.arc().points(kick.start(), kick.entry() - ball_radius)
  approach.all(point => point.y > kick.half_width() and is_on_field(kick.on_field(point)))
}

fn is_on_field(point: Point) -> Bool {
  point.x.abs() <= field_half_width - border
    and field_top + border <= point.y <= field_bottom - border
}

// The player sees at least as much of the path as they're asked to imagine.
fn is_approach_long_enough(kick: Kick) -> Bool {
  entry = kick.point(kick.entry())
  seen = (entry - kick.point(kick.start())).length()
  hidden = (kick.point(kick.exit()) - entry).length()
  seen >= shortest_approach and seen >= hidden
}

// A curling approach has to bow out from the straight line between its ends by a ball's width, or
// it could be taken for a straight one.
fn is_curl_plain(kick: Kick) -> Bool {
  if kick.setup.curl == :straight { return true }
  start = kick.point(kick.start())
  chord = kick.point(kick.entry()) - start
  halfway = kick.point((kick.start() + kick.entry()) / 2.0) - start
  chord.cross(halfway).abs() >= least_bow * chord.length()
}

// Near a corner of the barn, a mark could only be wrong in one direction.
fn has_room_to_miss(kick: Kick) -> Bool {
  kick.exit_spot().abs() <= half_length - least_wall_to_spare
    and is_on_field(kick.on_field(kick.point(kick.rest())))
}

// A kick as the player sees it, which is either the right way round or in mirror image.
import json { Json }

import ./arc { Point }
import ./fairness { FairKick }
import ./kick { Spot }

pub data Shot { kick: FairKick, is_mirrored: Bool = false }
pub Shot is Json

pub fn Shot.mirror(self) -> Shot { Shot { kick: @kick, is_mirrored: not @is_mirrored } }

// Takes a spot from the kick's own left and right to the player's, or back again.
pub fn Shot.flip(self, spot: Spot) -> Spot {
  if @is_mirrored { -spot } else { spot }
}

pub fn Shot.exit_spot(self) -> Spot { @flip(@kick.exit_spot()) }

// How far a mark is to the player's right of where the ball comes out.
pub fn Shot.miss(self, mark: Spot) -> Int { mark - @exit_spot() }

// These two take a point in the player's view of the field, such as the one under the pointer.
pub fn Shot.spot_near(self, point: Point) -> Spot { @flip(@kick.spot_near(@unmirrored(point))) }
pub fn Shot.is_near_wall(self, point: Point) -> Bool { @kick.is_near_wall(@unmirrored(point)) }

fn Shot.unmirrored(self, point: Point) -> Point {
  if @is_mirrored { Point { x: -point.x, y: point.y } } else { point }
}

pub proof fn a_mirror_image_comes_out_opposite(shot: Shot) {
  claim shot.mirror().exit_spot() == -shot.exit_spot()
}

pub proof fn a_mirror_image_is_the_same_kick(shot: Shot) {
  claim shot.mirror().kick == shot.kick and shot.mirror().is_mirrored != shot.is_mirrored
}

// Pointing at the same place in a mirror image misses by just as much, on the other side.
pub proof fn a_mirrored_aim_gets_the_mirrored_miss(kick: FairKick, point: Point) {
  (plain, mirrored) = (Shot { kick }, Shot { kick, is_mirrored: true })
  reflected = Point { x: -point.x, y: point.y }
  claim mirrored.miss(mirrored.spot_near(point)) == -plain.miss(plain.spot_near(reflected))
  claim mirrored.is_near_wall(point) == plain.is_near_wall(reflected)
}

// This gives the limits as a player would, and doesn't take them from the code that applies them.
pub proof fn every_shot_shows_more_than_it_hides(shot: Shot) {
  kick = shot.kick
  seen = (kick.point(kick.entry()) - kick.point(kick.start())).length()
  hidden = (kick.point(kick.exit()) - kick.point(kick.entry())).length()
  claim seen >= 900.0 and seen >= hidden
}

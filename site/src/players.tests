// Made-up players, whose habits and illusions are known.
import ./deal { deal }
import ./kick { Kick, nearest_spot }
import ./round { Round, shot_count }

// Plays a whole round, aiming `habit` to the right, and pulled the short way across by `pull`.
pub fn play_round(seed: Int, habit: Int, pull: fn(Kick) -> F64) -> Round {
  var played = deal(seed)
  for turn in 0..shot_count {
    shot = played.shot(turn)
    seen = F64(shot.kick.exit_spot()) - pull(shot.kick)
    played.mark(turn, nearest_spot((if shot.is_mirrored { -seen } else { seen }) + F64(habit)))
  }

  played
}

// The pull on a player who misses this share of the distance that the ball would run along the barn
// if it went straight on. The direction comes from two points of the trail, as it would by eye.
pub fn cutting_corners(kick: Kick, share: F64) -> F64 {
  step = kick.point(kick.entry() + 0.01) - kick.point(kick.entry() - 0.01)
  share * F64(kick.setup.width.centimeters) * step.x / -step.y
}

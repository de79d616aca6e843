// Made-up players, whose habits and illusions are known.
import ./deal { deal }
import ./kick { Kick, nearest_spot }
import ./round { Round, shot_count }

// Plays a whole round, aiming `habit` to the right, and pulled the short way across by `pull`.
pub fn play_round(seed: Int, habit: Int, pull: fn(Kick) -> F64) -> Round {
  var played = deal(seed)
  for turn in 0..shot_count {
    shot = played.shot(turn)
    seen = F64(shot.kick.exit_spot()) - pull(shot.kick)
    played.mark(turn, nearest_spot((if shot.is_mirrored { -seen } else { seen }) + F64(habit)))
  }

  played
}
